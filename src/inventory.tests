import ./samples { corridor_through, edition, editions, tile }

// The route needs tiles 0 and 1. The drone holds an old tile 0, and the spare tiles 7, 8 and 9.
fn drone_with(capacity: Size) -> Inventory {
  held = Map.of_pairs([7, 0, 8, 9].map(x => (tile(i32(x)), edition(10))))
  Inventory(corridor_through([0, 1]), capacity, held)
}

fn discards(capacity: Size, x: i32, size: u32) -> List<i32>? {
  var inventory = drone_with(capacity)
  if not inventory.could_fit(tile(x), size) { return none }
  inventory.remove_next_spares(tile(x), size).map(gone => gone.x)
}

test "spare tiles go in the drone's order, and only as many as it takes" {
  expect discards(50, 1, 10) == []
  expect discards(50, 1, 11) == [7]
  expect discards(50, 1, 21) == [7, 8]
  expect discards(50, 1, 40) == [7, 8, 9]
  expect discards(50, 1, 41) is none
}

test "a new copy takes the place of the old one" {
  expect discards(40, 0, 10) == []
  expect discards(40, 0, 40) == [7, 8, 9]
}

test "room follows what the drone says that it stored" {
  var inventory = drone_with(40)
  inventory.record(tile(0), none)
  expect inventory.could_fit(tile(1), 40)
  inventory.record(tile(0), edition(30))
  expect inventory.could_fit(tile(1), 10) and not inventory.could_fit(tile(1), 11)
}

test "spares are removed in the drone's order, and a needed tile never is" {
  var inventory = drone_with(50)
  expect inventory.remove_spares(Set.of([tile(9), tile(0), tile(7)])) == [tile(7), tile(9)]
  expect inventory.spare.map(spare => spare.tile) == [tile(8)]
  expect inventory.needed.get(tile(0)) == edition(10)
}

test "a removed spare's room is free, and the other spares still go in the drone's order" {
  var inventory = drone_with(40)
  expect inventory.remove_spares(Set.of([tile(8)])) == [tile(8)]
  expect inventory.remove_next_spares(tile(1), 10).is_empty()
  expect inventory.remove_next_spares(tile(1), 30) == [tile(7), tile(9)]
}
