// What --discard-outdated changes, through the real main.
import tasks
import server/scenarios { checkpoint, run_command, wait, write_file }
import ./drone { Drone, Report, Xy }
import ./scene {
  Order, answer_to, contents, drone_through, finish, let_files_settle, orders_for, page, path,
  run_until, send_plan, with_tiles,
}

with scenarios

// A tile, and the drone's copy of it.
type ListedTile = (Xy, List<u8>)

fn current(x: Int, y: Int) -> ListedTile { ((x, y), contents(1000)) }

fn outdated(x: Int, y: Int) -> ListedTile { ((x, y), contents(1000, "old")) }

fn revise(tile: Xy) { write_file(path(tile), contents(1000, "lake")) }

fn with_depot(discard_outdated: Bool = true, scene: fn()) {
  with_tiles([], discard_outdated, () => {
    for tile in [(0, 0), (1, 0), (5, 5), (6, 5), (7, 5)] { write_file(path(tile), contents(1000)) }
    scene()
  })
}

// Its route needs (0, 0) and (1, 0).
fn drone_holding(held: [ListedTile], capacity: Size = 10_000) -> Drone {
  Drone { ..drone_through([0, 1]), pad_seconds: 300, capacity, tiles: Map.of_pairs(held) }
}

fn drone_with_two_outdated() -> Drone {
  drone_holding([outdated(7, 5), current(6, 5), outdated(5, 5), current(0, 0), current(1, 0)])
}

// It holds 200 outdated spares, whose files this writes.
fn drone_with_many_outdated() -> Drone {
  for x in 0..200 { write_file(path((x, 9)), contents(1000)) }
  drone_holding(List.filled_by(200, x => outdated(x, 9)) + [current(0, 0), current(1, 0)], 300_000)
}

test "outdated copies go in the drone's order though there's room, and a lost order is repeated" {
  with_depot(() => {
    var drone = drone_with_two_outdated()
    send_plan(edit drone)
    first = drone.datagram(0x83, [1, 7, 5, 5, 5].flat_map(number => u32(number).be_bytes()))
    for _ in 0..2 { expect answer_to("drone", drone.request()) == first }
    expect drone.hear(first)
    expect answer_to("drone", drone.request()) == drone.datagram(0x87, [0, 0, 0, 1])
  })
}

test "without the option, outdated spares stay, and their files aren't read" {
  with_depot(discard_outdated: false, () => {
    var drone = drone_with_two_outdated()
    let_files_settle()
    opened = Disk.open.calls.size
    send_plan(edit drone)
    expect page(drone, 1) == Report {}
    expect orders_for(edit drone) == [] and drone.outcome == :ready
    expect Disk.open.calls.size - opened == 2
  })
}

test "the option takes no value" {
  with_tiles([], () => {
    options = "--listen 127.0.0.1:8091 --tiles tiles --tile-size 100 --margin 0"
    expect run_command("{options} --discard-outdated yes").exit_code == 2
  })
}

test "the room that an outdated copy frees saves a current one" {
  (is_on, gone, kept) = each((true, (5, 5), (6, 5)), (false, (6, 5), (5, 5)))
  with_depot(is_on, () => {
    var drone = drone_holding([current(6, 5), outdated(5, 5), current(0, 0)], capacity: 3000)
    expect orders_for(edit drone) == [:discard([gone]), :load((1, 0))]
    expect drone.outcome == :ready and drone.tiles.has(kept)
  })
}

test "current copies still make way once that room is used up" {
  with_depot(() => {
    var drone = drone_holding([current(6, 5), current(7, 5), outdated(5, 5)], capacity: 3000)
    send_plan(edit drone)
    expect page(drone, 1) == Report { loads: 2, bytes: 2000, discards: 2 }
    expect orders_for(edit drone)
      == [:discard([(5, 5)]), :load((0, 0)), :discard([(6, 5)]), :load((1, 0))]
    expect drone.outcome == :ready
  })
}

test "a copy isn't outdated if the server's file is missing or empty" {
  with_depot(() => {
    write_file(path((9, 5)), "")
    var drone = drone_holding([outdated(8, 5), outdated(9, 5), current(0, 0), current(1, 0)])
    send_plan(edit drone)
    since = checkpoint()
    expect page(drone, 1) == Report {}
    expect orders_for(edit drone) == [] and drone.outcome == :ready
    expect not since.was_logged("_5.tile")
  })
}

test "many outdated copies go in orders of 128, even if the time runs out between two" {
  with_depot(() => {
    var drone = Drone { ..drone_with_many_outdated(), pad_seconds: 10 }
    send_plan(edit drone)
    expect page(drone, 1) == Report { discards: 200 }
    run_until(edit drone, it => it.order == 1)
    expect drone.discards == List.filled_by(128, x => (x, 9))
    wait(each(0s, 10s))
    expect orders_for(edit drone) == [:discard(List.filled_by(72, at => (128 + at, 9)))]
    expect drone.outcome == :ready and drone.order == 2
  })
}

test "the look comes at the first DONE 0, and a later revision stays" {
  with_depot(() => {
    var drone = drone_holding([current(5, 5), current(6, 5), current(0, 0), current(1, 0)])
    send_plan(edit drone)
    expect page(drone, 1) == Report {}
    revise((5, 5))
    expect orders_for(edit drone) == [:discard([(5, 5)])] and drone.outcome == :ready

    revise((6, 5))
    expect page(drone, 2) == Report {}
    expect answer_to("drone", drone.request()) == drone.datagram(0x87, [0, 0, 0, 1])
  })
}

test "each check makes a look of its own, and DONE 0 goes by the files as they then are" {
  with_tiles(["a"], discard_outdated: true, () => {
    for tile in [(5, 5), (6, 5)] { write_file(path(tile), "a") }
    var drone = Drone { ..drone_through([0, 0], holding: [(0, "a")]), pad_seconds: 300 }
    drone.tiles[(5, 5)] = ['b']
    drone.tiles[(6, 5)] = ['a']
    send_plan(edit drone)
    expect page(drone, 1) == Report { discards: 1 }
    write_file(path((6, 5)), "c")
    expect page(drone, 2) == Report { discards: 2 }
    write_file(path((5, 5)), "b")
    expect page(drone, 3) == Report { discards: 1 }
    expect orders_for(edit drone) == [:discard([(6, 5)])] and drone.outcome == :ready
  })
}

test "a look that found nothing isn't made again when DONE 0 is repeated" {
  with_depot(() => {
    var drone = drone_holding([current(5, 5), current(0, 0), current(1, 0)])
    expect orders_for(edit drone) == [] and drone.outcome == :ready

    revise((5, 5))
    expect page(drone, 1) == Report {}
    expect answer_to("drone", drone.request()) == drone.datagram(0x87, [0, 0, 0, 0])
  })
}

test "once the pad time is up, nothing is discarded" {
  with_depot(() => {
    var drone = Drone { ..drone_with_two_outdated(), pad_seconds: 1 }
    send_plan(edit drone)
    wait(2s)
    expect page(drone, 1) == Report {}
    expect orders_for(edit drone) == [] and drone.outcome == :ready
  })
}

test "if the pad time runs out during the look, it stops, and nothing is discarded" {
  with_depot(() => {
    var drone = Drone { ..drone_with_many_outdated(), pad_seconds: 1 }
    send_plan(edit drone)
    wait(800ms)
    opened = Disk.open.calls.size
    expect orders_for(edit drone) == [] and drone.outcome == :ready
    expect 10 < Disk.open.calls.size - opened < 200
  })
}

test "if the pad time runs out during a check's look, its report has no discards" {
  with_depot(() => {
    var drone = Drone { ..drone_with_many_outdated(), pad_seconds: 1 }
    send_plan(edit drone)
    wait(800ms)
    expect page(drone, 1) == Report {}
  })
}

test "an outdated copy of a needed tile is replaced, and stays if it can't be" {
  with_depot(() => {
    var drone = drone_holding([outdated(0, 0), outdated(5, 5), outdated(1, 0)])
    write_file(path((1, 0)), contents(9001))
    send_plan(edit drone)
    expect page(drone, 1)
      == Report { loads: 1, bytes: 1000, discards: 1, gap_count: 1, gaps: [(0, 255, (1, 0), 2)] }
    expect orders_for(edit drone) == [:discard([(5, 5)]), :load((0, 0))]
    expect drone.outcome == :uncovered([0]) and drone.tiles.get((1, 0)) == outdated(1, 0).1
  })
}

test "drones that arrive at once each lose just their own outdated spares" {
  with_depot(() => {
    _ = simulate(only: [], () => tasks.map_index(3, i => {
      spares =
        List.filled_by(3, at => if at == i { outdated(5 + at, 5) } else { current(5 + at, 5) })
      var drone = drone_holding(spares + [current(0, 0)])
      expect orders_for(edit drone, "drone-{i}") == [:discard([(5 + i, 5)]), :load((1, 0))]
      expect drone.outcome == :ready
    }))
  })
}

test "whatever the disk does, a current copy stays while there's room" {
  with_depot(() => {
    var drone = drone_with_two_outdated()
    _ = simulate(only: [:error], () => finish(edit drone))
    expect drone.discards.all(tile => tile == (7, 5) or tile == (5, 5))
  })
}

// ## Against a plain model

type Small = Int where 1 <= it <= 3
type Free = Int where 0 <= it <= 4

// A file or a copy, which is its size in bytes of one letter.
data Version { size: Small, is_revised: Bool }

// One tile's file, and the drone's copy of it. A drone lists its copies by `rank`.
data Versions { file: Version?, held: Version?, rank: u8 }

fn Version.bytes(self) -> List<u8> {
  List.filled(@size, if @is_revised { u8('b') } else { 'a' })
}

fn Versions.is_outdated(self) -> Bool { @file is not none and @held is not none and @file != @held }

// The route needs columns 0 and 1.
test "after its outdated spares, a drone gets just the orders of one that never had them" (
  world: [Versions; 8],
  free: Free,
) {
  listed = List.filled_by(8, x => x).sorted_by(x => world[x].rank)
  var drone = drone_holding(listed.filter_map(x => world[x].held.map(it => ((x, 0), it.bytes()))))
  drone.capacity = drone.used_bytes() + free
  stale: List<Xy> = listed.filter(x => x > 1 and world[x].is_outdated()).map(x => (x, 0))
  var twin = copy drone
  twin.tiles.retain((tile, _) => not stale.has(tile))

  var expected: List<Order> = if stale.is_empty() { [] } else { [:discard(stale)] }
  with_world(world, discard_outdated: false, () => expected.append(orders_for(edit twin)))
  with_world(world, discard_outdated: true, () => { expect orders_for(edit drone) == expected })

  expect drone.outcome == twin.outcome and drone.tiles == twin.tiles
  for x, versions in world {
    if drone.outcome == :ready and versions.file is some(file) {
      expect drone.tiles.get((x, 0)) is none or drone.tiles[(x, 0)] == file.bytes()
    }
  }
}

fn with_world(world: [Versions], discard_outdated: Bool, scene: fn()) {
  with_tiles([], discard_outdated, () => {
    for x, versions in world {
      if versions.file is some(file) { write_file(path((x, 0)), file.bytes()) }
    }

    scene()
  })
}
