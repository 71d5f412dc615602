import ./gaps { Reason }
import ./samples { corridor_through, edition, editions, tile }

// The route needs tiles 0 to 2, and the drone's copies of these sizes are all outdated.
fn drone_with(capacity: Size, held: [(i32, u32)]) -> Inventory {
  copies = Map.of(held, ((x, size)) => (tile(x), edition(size, revision: 0)))
  Inventory(corridor_through([0, 2]), capacity, copies)
}

fn gap(x: i32, reason: Reason) -> Gap { Gap { leg: 0, spot: 255, tile: tile(x), reason } }

test "spares that go before a later tile shrinks are counted, though there's room at the end" {
  drone = drone_with(8, [(2, 5), (7, 1), (8, 1), (9, 1)])
  expect report(drone, editions([1, 1, 1]), Tries(), true)
    == Report { loads: 3, bytes: 3, discards: 2, gaps: [] }
}

test "the room that a smaller revision frees goes to the earliest tile" {
  expect report(drone_with(4, [(1, 4)]), editions([3, 1, 3]), Tries(), true)
    == Report { loads: 2, bytes: 4, discards: 0, gaps: [gap(2, :no_room)] }
}

test "a reason is the first that's true at the end, and not at the tile's turn" {
  (capacity, reason) = each((4, Reason.given_up), (3, Reason.no_room))
  var tries = Tries()
  for _ in 0..3 { tries.add(tile(0), edition(2)) }
  expect report(drone_with(capacity, []), editions([2, 2]), tries, true)
    == Report { loads: 1, bytes: 2, discards: 0, gaps: [gap(0, reason), gap(2, :no_copy)] }
}

test "once the time is up, nothing is loaded, discarded or replaced to make room" {
  expect report(drone_with(5, [(1, 4), (9, 1)]), editions([2, 1]), Tries(), false) == Report {
    loads: 0,
    bytes: 0,
    discards: 0,
    gaps: [gap(0, :no_room), gap(1, :no_time), gap(2, :no_copy)],
  }
}

// A drone can say so, if its storage made a copy longer.
test "a drone that holds more than its capacity gets a second round" {
  expect report(drone_with(5, [(1, 3), (2, 9)]), editions([3, 1, 1]), Tries(), true)
    == Report { loads: 3, bytes: 5, discards: 0, gaps: [] }
}
