// What a check is told, and when, through the real main.
import tasks
import server/scenarios { checkpoint, remove_file, wait, write_file }
import ./drone { Drone, Gap, Leg, Outcome, Report, Xy }
import ./scene {
  Order, answer_to, ask, columns, contents, drone_through, finish, next_verdict, orders_for, page,
  path, publish, run_until, send_plan, terrain, with_tiles,
}

with scenarios

// The tiles that `five_tile_drone` needs.
const five: List<Xy> = [(0, 0), (1, 0), (2, 0), (1, 1), (2, 1)]

fn five_tile_drone() -> Drone {
  Drone {
    pad_seconds: 300,
    capacity: 5000,
    start: (50, 50),
    legs: [
      Leg { to: (150, 50), spots: [(150, 50)] },
      Leg { to: (250, 50), spots: [(250, 50), (250, 150)] },
    ],
  }
}

fn with_five_tiles(scene: fn()) {
  with_tiles([], () => {
    for tile in five { write_file(path(tile), contents(1000)) }
    scene()
  })
}

fn is_ignored(drone: Drone, number: u32) -> Bool {
  answer_to("drone", drone.check(number)).is_empty()
}

fn only_gap(gap: Gap) -> Report { Report { gap_count: 1, gaps: [gap] } }

test "missing tiles are reported before anything is discarded" {
  with_five_tiles(() => {
    for tile in [(1, 0), (2, 1)] { remove_file(path(tile)) }
    var drone = five_tile_drone()
    for x in 0..5 { drone.tiles[(x, 9)] = contents(1000) }
    send_plan(edit drone)

    since = checkpoint()
    gaps: List<Gap> = [(0, 255, (1, 0), 1), (1, 1, (2, 1), 1), (1, 255, (1, 0), 1)]
    expect page(drone, 1) == Report { loads: 3, bytes: 3000, discards: 3, gap_count: 3, gaps }
    expect ask("drone", []).is_empty() and not since.was_logged("uncovered")

    if each(true, false) {
      expect ask("drone", drone.bye()).is_empty() and finish(edit drone) == :refused(1)
      expect drone.order == 0
    } else {
      expect finish(edit drone) == :uncovered([0, 1])
      expect drone.loads.size == 3 and drone.discards.size == 3
      expect since.was_logged("no current copy: 2 tiles")
    }
  })
}

test "a report counts the spares that then go, up to 128 to a DISCARD" {
  (size, bounds) =
    each((128, [0, 128].list()), (129, [0, 128, 129].list()), (256, [0, 128, 256].list()))
  with_tiles([terrain(size)], () => {
    spares: List<Xy> = List.filled_by(300, x => (x, 9))
    var drone = Drone { ..drone_through([0, 0]), pad_seconds: 300, capacity: 300 }
    for tile in spares { drone.tiles[tile] = [1] }
    send_plan(edit drone)
    expect page(drone, 1) == Report { loads: 1, bytes: size, discards: size }

    discards =
      List.filled_by(bounds.size - 1, at => Order.discard(copy spares[bounds[at]..bounds[at + 1]]))
    expect orders_for(edit drone) == discards + [:load((0, 0))] and drone.outcome == :ready
  })
}

test "a report counts on the room that an outdated copy will free" {
  with_five_tiles(() => {
    var drone = five_tile_drone()
    drone.tiles[(2, 1)] = contents(4500, "old")
    send_plan(edit drone)
    expect page(drone, 1) == Report { loads: 5, bytes: 5000 }
    expect finish(edit drone) == :ready
  })
}

test "once the pad time is up, a report still looks at the tiles that the drone lacks" {
  with_five_tiles(() => {
    var drone = Drone { ..five_tile_drone(), pad_seconds: 1 }
    for tile in five.filter(tile => tile != (1, 1)) { drone.tiles[tile] = contents(1000) }
    send_plan(edit drone)
    wait(2s)
    expect page(drone, 1) == only_gap((1, 1, (1, 1), 4))
    remove_file(path((1, 1)))
    expect page(drone, 2) == only_gap((1, 1, (1, 1), 1))
  })
}

test "every page with one number is of one report, whatever has changed" {
  with_tiles([], () => {
    var drone = Drone { ..drone_through([0, 199]), capacity: 5000 }
    send_plan(edit drone)
    gaps: List<Gap> = List.filled_by(200, x => (0, 255, (x, 0), 1))
    expect page(drone, 1) == Report { gap_count: 200, gaps: gaps[..95] }

    for x in 0..200 { publish(x, terrain(10)) }
    expect page(drone, 1, first: 95) == Report { gap_count: 200, gaps: gaps[95..190] }
    expect page(drone, 1, first: 190) == Report { gap_count: 200, gaps: gaps[190..] }
    for first in [200, 201, 0xffff_ffff] {
      expect page(drone, 1, u32(first)) == Report { gap_count: 200 }
    }

    expect page(drone, 2) == Report { loads: 200, bytes: 2000 }
    expect is_ignored(drone, 1)
  })
}

test "numbers start at 1, and may skip but not go back" {
  with_five_tiles(() => {
    var drone = five_tile_drone()
    send_plan(edit drone)
    expect is_ignored(drone, 0)
    expect page(drone, 7).loads == 5 and is_ignored(drone, 6)
    expect page(drone, 0xffff_ffff).loads == 5 and is_ignored(drone, 7) and is_ignored(drone, 0)
  })
}

test "a check is ignored halfway through the plan, and during an order" {
  with_five_tiles(() => {
    var drone = five_tile_drone()
    for x in 0..50 { drone.tiles[(x, 9)] = contents(100) }
    run_until(edit drone, it => it.stage is :sending_plan(_, sent) and sent > 0)
    expect is_ignored(drone, 1)
    run_until(edit drone, it => it.discards.size > 0)
    expect is_ignored(drone, 1)
    run_until(edit drone, it => it.loads.size > 0)
    expect is_ignored(drone, 1)
    expect finish(edit drone) == :ready
  })
}

test "a check gets the refusal that DONE 0 would" {
  with_five_tiles(() => {
    var (drone, code) = each(
      (Drone { ..five_tile_drone(), pad_seconds: 0 }, u8(3)),
      (drone_through([0, 100_000]), u8(4)),
    )
    send_plan(edit drone)
    for number in [1, 1, 2] {
      expect ask("drone", drone.check(u32(number))) == drone.datagram(0x89, [code])
    }

    expect finish(edit drone) == :refused(code)
  })
}

test "after a check, a part of the plan gets the answer that it would have had" {
  with_five_tiles(() => {
    var drone = five_tile_drone()
    run_until(edit drone, it => it.stage is :sending_plan(_, _))
    part = drone.request()
    send_plan(edit drone)
    if each(true, false) { _ = page(drone, 1) }
    expect ask("drone", part) == drone.datagram(0x82, u32(drone.plan().size).be_bytes())

    (total, code) = each((u32(1), u8(3)), (u32(0xffff_ffff), u8(4)))
    expect ask("drone", drone.plan_part(total, 0, [])) == drone.datagram(0x89, [code])
  })
}

test "checks keep a session alive, even ignored ones, and the pad time runs on" {
  with_five_tiles(() => {
    var drone = Drone { ..five_tile_drone(), pad_seconds: 70 }
    send_plan(edit drone)
    wait(25s)
    expect page(drone, 2).loads == 5
    wait(25s)
    expect is_ignored(drone, 1)
    wait(25s)
    expect page(drone, 2).loads == 5 and page(drone, 3).loads == 0
    expect finish(edit drone) == :uncovered([0, 1]) and drone.order == 0
  })
}

test "a stranger's check, or a damaged one, doesn't replace the report" {
  with_five_tiles(() => {
    var drone = five_tile_drone()
    send_plan(edit drone)
    _ = page(drone, 1)
    expect ask("stranger", drone.check(2)) == drone.datagram(0x89, [1])
    for size in [4, 7, 9] {
      expect ask("drone", drone.datagram(0x06, List.filled(size, u8(1)))).is_empty()
    }

    expect page(drone, 1).loads == 5
  })
}

// ## After a verdict

test "a tile that's revised after READY is counted to load, and a repeated DONE loads it" {
  with_five_tiles(() => {
    var drone = five_tile_drone()
    send_plan(edit drone)
    expect page(drone, 1) == Report { loads: 5, bytes: 5000 }
    expect drone.hear(ask("drone", drone.request())) and drone.order == 1
    expect finish(edit drone) == :ready and drone.order == 5 and drone.loads.size == 5
    expect page(drone, 1) == Report { loads: 5, bytes: 5000 }

    since = checkpoint()
    expect page(drone, 2) == Report {}
    write_file(path((2, 0)), contents(700))
    expect page(drone, 2) == Report {}
    expect page(drone, 3) == Report { loads: 1, bytes: 700 }
    expect since.log_lines().is_empty()

    drone.outcome = none
    expect drone.hear(ask("drone", drone.request())) and drone.loads[5..] == [(2, 0)]
    expect is_ignored(drone, 3) and is_ignored(drone, 4)
    expect finish(edit drone) == :ready and page(drone, 3) == Report { loads: 1, bytes: 700 }
  })
}

test "a tile that won't fit is the same gap before and after loading" {
  with_five_tiles(() => {
    write_file(path((2, 1)), contents(3000))
    var drone = Drone { ..five_tile_drone(), capacity: 4000 }
    send_plan(edit drone)
    no_room = only_gap((1, 1, (2, 1), 2))
    expect page(drone, 1) == Report { ..no_room, loads: 4, bytes: 4000 }
    expect finish(edit drone) == :uncovered([1])
    expect page(drone, 2) == no_room
  })
}

test "a tile that's been tried three times is a gap until it's revised" {
  with_five_tiles(() => {
    var drone = five_tile_drone()
    run_until(edit drone, it => it.loads.last() == (2, 0))
    drone.bad_writes = 3
    expect finish(edit drone) == :uncovered([1])
    expect page(drone, 1) == only_gap((1, 255, (2, 0), 3))
    write_file(path((2, 0)), contents(1000, "lake"))
    expect page(drone, 2) == Report { loads: 1, bytes: 1000 }
  })
}

test "tries start again whenever a file's contents change, and only then" {
  with_tiles(["a"], () => {
    var drone = Drone { ..drone_through([0, 0]), pad_seconds: 300, bad_writes: 99 }
    expect next_verdict(edit drone) == :uncovered([0]) and drone.loads.size == 3

    publish(0, "a")
    expect page(drone, 1) == only_gap((0, 255, (0, 0), 3))
    expect next_verdict(edit drone) == :uncovered([0]) and drone.loads.size == 3

    for (text, number, loads) in [("b", 2, 6), ("a", 3, 9)] {
      publish(0, text)
      expect page(drone, u32(number)) == Report { loads: 1, bytes: 1 }
      expect next_verdict(edit drone) == :uncovered([0]) and drone.loads.size == loads
    }
  })
}

test "checks use none of a tile's three tries" {
  with_five_tiles(() => {
    var drone = Drone { ..five_tile_drone(), bad_writes: 2 }
    send_plan(edit drone)
    for number in 1..=4 { expect page(drone, u32(number)).loads == 5 }
    expect finish(edit drone) == :ready and drone.loads.size == 7
  })
}

test "sessions that check at once each have their own numbers and reports" {
  with_five_tiles(() => {
    _ = simulate(only: [], () => tasks.map_index(3, i => {
      name = "drone-{i}"
      var drone = Drone { ..five_tile_drone(), capacity: 5000 - i * 1000 }
      send_plan(edit drone, name)
      report = page(drone, u32(9 - i), name: name)
      expect report.loads == 5 - i and report.gap_count == i
      _ = finish(edit drone, name)
      expect drone.loads.size == 5 - i and page(drone, u32(9 - i), name: name) == report
    }))
  })
}

// ## A report is true

type Small = Int where 1 <= it <= 5
type Free = Int where 0 <= it <= 12
type Spares = List<Spare> where it.size <= 8
type FirstCopy = absent | current | outdated(Small)
type Change = kept | removed | revised(Small)

// `file` is the size of the server's copy, which is the same as the drone's if the sizes agree.
data Spare { size: Small, file: Small? }

// `changes` are to its file, and each comes after a verdict. If it `is_failing`, it never arrives
// before the first verdict.
data Story { size: Small?, held: FirstCopy, is_failing: Bool, changes: [Change; 2] }

// Checks, loads, and compares the two. `files` is what the server has.
fn expect_true_report(edit drone: Drone, number: u32, pace: Duration, files: Map<Xy, List<u8>>) {
  report = page(drone, number)
  (loads, discards) = (drone.loads.size, drone.discards.size)
  outcome = next_verdict(edit drone, pace: pace)
  expect report.loads == drone.loads.size - loads
  expect report.bytes == drone.loads[loads..].sum(tile => files[tile].size)
  expect report.discards == drone.discards.size - discards

  legs = Set.of(report.gaps.map(gap => gap.0)).keys()
  expect outcome == if legs.is_empty() { :ready } else { :uncovered(legs) }
  expect Set.of(report.gaps.map(gap => gap.2))
    == Set.of(five.filter(tile => not files.has(tile) or drone.tiles.get(tile) != files[tile]))

  kept = five.sum(tile => drone.tiles.get(tile)?.size else 0)
  for (_, _, tile, reason) in report.gaps {
    expect reason == match files.get(tile) {
      none => 1
      some(file) if kept - (drone.tiles.get(tile)?.size else 0) + file.size > drone.capacity => 2
      some(_) => 3
    }
  }
}

fn change(edit files: Map<Xy, List<u8>>, tile: Xy, how: Change, letter: u8) {
  match how {
    :kept => {}
    :removed => if files.swap_remove(tile) is not none { remove_file(path(tile)) }
    :revised(size) => {
      files[tile] = List.filled(size, letter)
      write_file(path(tile), files[tile])
    }
  }
}

// Publishes the first files, and returns them with a drone that has the first copies.
fn begin(stories: [Story; 5], spares: Spares, free: Free) -> (Drone, Map<Xy, List<u8>>) {
  var drone = Drone { ..five_tile_drone(), pad_seconds: 3600 }, files = Map<Xy, List<u8>>()
  for x, spare in spares {
    drone.tiles[(x, 9)] = List.filled(spare.size, u8('s'))
    if spare.file is some(size) { change(edit files, (x, 9), :revised(size), 's') }
  }

  for at, tile in five {
    if stories[at].size is some(size) { change(edit files, tile, :revised(size), 'a') }
    match stories[at].held {
      :absent => {}
      :current => drone.tiles[tile] = copy files.get(tile) else ['w']
      :outdated(size) => drone.tiles[tile] = List.filled(size, u8('o'))
    }
  }

  drone.capacity = drone.used_bytes() + free
  (drone, files)
}

fn failing_tiles(stories: [Story; 5]) -> List<Xy> {
  five.filter(tile => stories[five.find(tile) else never].is_failing)
}

test "loading does just what the report said, at any pace and after any verdict" (
  stories: [Story; 5],
  spares: Spares,
  free: Free,
  has_failures: Bool,
  is_slow: Bool,
) {
  pace = if is_slow { 11s } else { 0s }
  with_tiles([], discard_outdated: each(false, true), () => {
    var (drone, files) = begin(stories, spares, free)
    send_plan(edit drone)
    if has_failures {
      _ = next_verdict(edit drone, pace: pace, failing: failing_tiles(stories))
    } else {
      expect_true_report(edit drone, 1, pace, files)
    }

    for round in 0..2 {
      for at, tile in five {
        change(edit files, tile, stories[at].changes[round], u8(round))
      }

      expect_true_report(edit drone, u32(round + 2), pace, files)
    }
  })
}

test "a drone that checks gets the same orders and verdicts as one that doesn't" (
  stories: [Story; 5],
  spares: Spares,
  free: Free,
) {
  with_tiles([], discard_outdated: each(false, true), () => {
    var (drone, files) = begin(stories, spares, free)
    var twin = copy drone
    send_plan(edit drone)
    for round in 0..=2 {
      _ = page(drone, u32(round + 1))
      if round > 0 {
        for at, tile in five {
          change(edit files, tile, stories[at].changes[round - 1], u8(round))
        }
      }

      failing: List<Xy> = if round == 0 { failing_tiles(stories) } else { [] }
      expect next_verdict(edit drone, failing: failing)
        == next_verdict(edit twin, "twin", failing: failing)
      expect drone == Drone { ..twin, token: drone.token }
    }
  })
}

// Once tile 1 is loaded, tile 0 no longer fits. If looking back at it replaced tile 3 early, a slow
// drone would discard less than a quick one, and no report could be true of both.
test "a look back at a tile that's been given up on doesn't change how many spares go" {
  pace = each(0s, 11s)
  with_tiles(["aaaa", "", "", "ddd"], () => {
    held = [(3, "ddd"), (8, "s"), (9, "s")]
    var drone = Drone { ..drone_through([0, 3], holding: held), capacity: 9 }
    expect next_verdict(edit drone, failing: [(0, 0)]) == :uncovered([0])

    for (x, text) in [(1, "bbb"), (2, "ccc"), (3, "d")] { publish(x, text) }
    expect page(drone, 1)
      == Report { ..only_gap((0, 255, (0, 0), 2)), loads: 3, bytes: 7, discards: 2 }
    expect next_verdict(edit drone, pace: pace) == :uncovered([0])
    expect drone.loads.size == 6 and drone.discards.size == 2
  })
}

test "a look back still finds a new revision of a tile that's been given up on" {
  with_tiles(["a"], () => {
    var drone = drone_through([0, 4])
    expect next_verdict(edit drone, failing: [(0, 0)]) == :uncovered([0])

    for x in 1..=4 { publish(x, "b") }
    drone.outcome = none
    run_until(edit drone, it => it.loads.size == 4)
    publish(0, "c")
    expect next_verdict(edit drone, pace: 11s) == :ready
    expect columns(drone.loads[3..]) == [1, 2, 0, 3, 4]
  })
}

// ## An order that's lost after a verdict

// Does what PROTOCOL.md has a drone do to get a report after its verdict.
fn check_after_verdict(edit drone: Drone, number: u32) -> Report {
  for _ in 0..2 {
    deadline = Clock.monotonic() + 10s
    while Clock.monotonic() < deadline {
      if drone.read_report(answer_to("drone", drone.check(number)), number) is some(report) {
        return report
      }
    }

    _ = next_verdict(edit drone)  // This begins by sending the last DONE again.
  }

  panic("check {number} never got a report")
}

test "a drone gets its report though a late DONE earned a LOAD that was lost" {
  with_tiles(["a"], () => {
    var drone = drone_through([0, 1])
    expect finish(edit drone) == :uncovered([0]) and drone.order == 1
    publish(1, "b")
    expect answer_to("drone", drone.request())[3] == 0x84
    expect is_ignored(drone, 1)

    expect check_after_verdict(edit drone, 1) == Report {}
    expect drone.outcome == :ready and drone.order == 2 and drone.loads == [(0, 0), (1, 0)]
  })
}

// `late_dones` says whether a late DONE, whose answer is lost, follows each round of changes.
test "whatever is lost after a verdict, a drone that checks gets a true report" (
  stories: [Story; 5],
  spares: Spares,
  free: Free,
  late_dones: [Bool; 2],
) {
  with_tiles([], () => {
    var (drone, files) = begin(stories, spares, free)
    _ = next_verdict(edit drone, failing: failing_tiles(stories))
    for round, has_late_done in late_dones {
      for at, tile in five {
        change(edit files, tile, stories[at].changes[round], u8(round))
      }

      if has_late_done { _ = answer_to("drone", drone.request()) }
    }

    report = check_after_verdict(edit drone, 1)
    expect page(drone, 1) == report
    expect_true_report(edit drone, 1, 0s, files)
  })
}
