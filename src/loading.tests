// What a drone is sent, told to discard and told at the end, through the real main.
import tasks
import server/scenarios { checkpoint, kill, remove_file, start, wait, write_file }
import ./drone { Drone, Leg, Outcome }
import ./scene {
  ask, columns, drone_through, finish, let_files_settle, next_order, next_verdict, outcome_for,
  publish, run_until, send_plan, stall, terrain, text_of, with_tiles,
}

with scenarios

test "only missing and outdated tiles are sent" {
  with_tiles(["a", "b", "c", "d"], () => {
    var drone = drone_through([0, 2], holding: [(0, "a"), (1, "old"), (3, "old")])
    expect finish(edit drone) == :ready
    expect columns(drone.loads) == [1, 2] and drone.discards.is_empty()
    expect text_of(drone, 1) == "b" and text_of(drone, 2) == "c" and text_of(drone, 3) == "old"
  })
}

test "a tile of any size arrives whole" {
  text = terrain(each(1, 1023, 1024, 1025, 32 * 1024, 32 * 1024 + 1))
  with_tiles([text], () => {
    var drone = drone_through([0, 0])
    expect finish(edit drone) == :ready and text_of(drone, 0) == text
  })
}

test "an acknowledgment gets just the fragments that it lacks" {
  text = terrain(4000)
  with_tiles([text], () => {
    var drone = drone_through([0, 0])
    run_until(edit drone, it => it.order == 1)

    // It has fragment 0, which is before the window, and fragment 2.
    ack = drone.datagram(0x04, [0, 0, 0, 1, 0, 0, 0, 1, 0, 0, 0, 0b10])
    expect ask("drone", ack)
      == drone.datagram(0x85, concat([[0, 0, 0, 1, 0, 0, 0, 1], text[1024..2048]]))
    expect ask("drone", [])
      == drone.datagram(0x85, concat([[0, 0, 0, 1, 0, 0, 0, 3], text[3072..]]))
    expect ask("drone", []).is_empty()

    past_the_end = drone.datagram(0x04, [0, 0, 0, 1, 0xff, 0xff, 0xff, 0xff, 0, 0, 0, 0])
    expect ask("drone", past_the_end).is_empty()
  })
}

test "a drone that gives up on a tile isn't taken to hold it" {
  with_tiles(["a"], () => {
    var drone = drone_through([0, 0])
    run_until(edit drone, it => it.order == 1)
    drone.stage = :waiting([])
    expect finish(edit drone) == :ready and columns(drone.loads) == [0, 0]
  })
}

test "the tiles on the way to a landing spot are loaded, and never discarded" {
  with_tiles(["a", "b", "c"], () => {
    legs = [Leg { to: (50, 50), spots: [(250, 50)] }]
    var drone = Drone { ..drone_through([0, 0], holding: [(1, "b"), (9, "z")]), legs, capacity: 3 }
    expect finish(edit drone) == :ready
    expect columns(drone.loads) == [0, 2] and columns(drone.discards) == [9]
  })
}

test "a route that only grazes a corner needs that tile, south and west of the origin too" {
  with_tiles([], () => {
    // This is exactly the margin from the corner of tile (-1, -2).
    spot = (-106, -208)
    var drone = Drone { start: spot, legs: [Leg { to: spot, spots: [spot] }], capacity: 4 }
    drone.tiles[(-7, -9)] = [1]
    for name in ["-2_-3", "-2_-2", "-1_-3"] { write_file("tiles/{name}.tile", "a") }
    expect outcome_for(drone, "early") == :uncovered([0])

    write_file("tiles/-1_-2.tile", "b")
    expect finish(edit drone) == :ready and drone.discards == [(-7, -9)]
    expect drone.tiles.keys().sorted() == [(-2, -3), (-2, -2), (-1, -3), (-1, -2)]
  })
}

test "spare tiles make way, and needed ones don't" {
  with_tiles(["aa", "bb", "cc"], () => {
    held = [(2, "xx"), (7, "yy"), (0, "aa"), (8, "zz")]
    var drone = Drone { ..drone_through([0, 2], holding: held), capacity: 8 }
    expect finish(edit drone) == :ready and columns(drone.discards) == [7]
  })
}

test "a drone that's too small gets its earliest legs, and loses nothing in vain" {
  with_tiles(["aa", "bb", "cccc", "dd"], () => {
    var drone = Drone { ..drone_through([0, 1, 2, 3], holding: [(9, "z")]), capacity: 7 }
    expect finish(edit drone) == :uncovered([1, 2])
    expect columns(drone.loads) == [0, 1, 3] and drone.discards.is_empty()
  })
}

test "a copy that's stored badly is sent again, three times in all" {
  with_tiles(["a", "b"], () => {
    var lucky = Drone { ..drone_through([0, 0]), bad_writes: 2 }
    expect finish(edit lucky, "lucky") == :ready and lucky.loads.size == 3

    var broken = Drone { ..drone_through([0, 0]), bad_writes: 9 }
    expect finish(edit broken, "broken") == :uncovered([0]) and broken.loads.size == 3
  })
}

test "when the pad time is up, the drone hears which legs are left" {
  with_tiles(["a", "b", "c", "d"], () => {
    var drone = Drone { ..drone_through([0, 1, 2, 3], holding: [(2, "old")]), pad_seconds: 10 }
    run_until(edit drone, it => it.loads.size == 3)
    wait(10s)
    expect finish(edit drone) == :uncovered([1, 2])
    expect drone.loads.size == 3 and text_of(drone, 2) == "old"
  })
}

test "loading goes on to the end of the pad time, however long that is" {
  pad_seconds: u16 = each(10, 300, 3600)
  with_tiles(["a", "b", "c"], () => {
    var drone = Drone { ..drone_through([0, 1, 2]), pad_seconds }
    run_until(edit drone, it => it.order == 1)
    stall(drone, Duration.from_seconds(pad_seconds) - 3s)
    run_until(edit drone, it => it.order == 3)
    wait(3s)
    expect finish(edit drone) == :uncovered([1]) and columns(drone.tiles.keys()) == [0, 1]
  })
}

test "once the time is up, only the tiles that the drone holds are surveyed" {
  with_tiles(["a", "b"], () => {
    var drone = Drone { ..drone_through([0, 1, 2], holding: [(0, "a"), (1, "b")]), pad_seconds: 1 }
    send_plan(edit drone)
    wait(1s)
    since = checkpoint()
    expect finish(edit drone) == :uncovered([1]) and not since.was_logged("2_0.tile")
  })
}

test "whatever the disk does, a drone that's ready has the right tiles" {
  with_tiles(["a", "b"], () => {
    var drone = drone_through([0, 1], holding: [(1, "old")])
    outcome = simulate(only: [:error], () => finish(edit drone))
    expect outcome != :ready or (text_of(drone, 0) == "a" and text_of(drone, 1) == "b")
    expect drone.discards.is_empty()
  })
}

test "a tile that was hashed and then can't be opened is tried three times" {
  (failures, outcome) = each((2, Outcome.ready), (3, Outcome.uncovered([0])))
  with_tiles(["a"], () => {
    let_files_settle()
    expect outcome_for(drone_through([0, 0]), "first") == :ready

    for _ in 0..failures { Disk.open.answer_next(:failed(:other)) }
    expect outcome_for(drone_through([0, 0])) == outcome
  })
}

test "many spare tiles are discarded in several orders" {
  with_tiles([terrain(300)], () => {
    spare = List.filled_by(300, i => (i + 1, "z"))
    var drone = Drone { ..drone_through([0, 0], holding: spare), capacity: 300 }
    run_until(edit drone, it => it.order == 1)
    expect drone.discards.size == 128
    expect finish(edit drone) == :ready and drone.tiles.size == 1 and drone.order == 4
  })
}

test "a tile that only fits once a later one has shrunk is loaded" {
  with_tiles(["aaa", "b"], () => {
    var drone = Drone { ..drone_through([0, 1], holding: [(1, "bbbb")]), capacity: 4 }
    expect finish(edit drone) == :ready and columns(drone.loads) == [1, 0]
  })
}

// ## Reasons in the log

test "the log counts each uncovered tile once, under the first reason that's true of it" {
  holds_old_copies = each(false, true)
  with_tiles(["a", "", "too large", "d", "e", "f"], () => {
    held = [(0, "x"), (1, "x"), (2, "x"), (4, "x"), (6, "x")]
    var drone = drone_through([0, 6, 0], holding: if holds_old_copies { held } else { [] })
    drone = Drone { ..drone, capacity: 8, pad_seconds: 10 }
    for order in 1..=3 {
      run_until(edit drone, it => it.order == order)
      _ = drone.end_load()
    }

    run_until(edit drone, it => it.tiles.has((3, 0)))
    wait(10s)
    since = checkpoint()
    expect finish(edit drone) == :uncovered([0, 1])
    expect since.was_logged(
      "uncovered([0, 1]); no current copy: 2 tiles, such as (1, 0)"
        + "; no room: 1 tile, such as (2, 0); tried three times: 1 tile, such as (0, 0)"
        + "; pad time up: 2 tiles, such as (4, 0)"
    )
  })
}

test "the log gives no reason that doesn't apply, and gives them after the longest verdict" {
  with_tiles(["a"], () => {
    since = checkpoint()
    expect outcome_for(drone_through([0, 0]), "first") == :ready
    expect outcome_for(drone_through(List.filled(513, 1))) is :uncovered(_)
    lines = since.log_lines()
    expect lines.any(line => line.ends_with(": ready"))
    expect lines.any(line => line.ends_with("; no current copy: 1 tile, such as (1, 0)"))
  })
}

test "once the time is up, the tiles that the drone lacks aren't read to find their reasons" {
  with_tiles(["a", "b"], () => {
    var drone = Drone { ..drone_through([0, 1]), pad_seconds: 1 }
    send_plan(edit drone)
    wait(1s)
    since = checkpoint()
    expect finish(edit drone) == :uncovered([0]) and since.was_logged("pad time up: 2 tiles")
    expect Disk.read_at never called and Disk.read_at_yielding never called
  })
}

// ## The earliest legs first

test "a later leg doesn't take the room that a tile needs for its second try" {
  with_tiles(["aa", "bb", "cc"], () => {
    var drone = Drone { ..drone_through([0, 1, 2]), capacity: 4 }
    run_until(edit drone, it => it.order == 1)
    drone.stage = :waiting([])
    expect finish(edit drone) == :uncovered([1])
  })
}

test "the room that a smaller revision frees goes to the earliest leg" {
  with_tiles(["aaa", "b", "ccc"], () => {
    drone = Drone { ..drone_through([0, 1, 2], holding: [(1, "bbbb")]), capacity: 4 }
    expect outcome_for(drone) == :uncovered([1])
  })
}

test "a revision on the first leg doesn't wait for later legs to use up the pad time" {
  with_tiles(List.filled(12, "a"), () => {
    var drone = Drone { ..drone_through(List.filled_by(12, x => x)), pad_seconds: 60 }
    run_until(edit drone, it => it.order == 2)
    publish(0, "b")
    wait(8s)
    expect next_verdict(edit drone, pace: 8s) == :uncovered([6, 7, 8, 9, 10])
  })
}

type Failures = Int where 0 <= it <= 2
type Small = Int where 1 <= it <= 5
data Stop { size: Small, old_size: Small? }

// An outdated copy is never discarded, so a later leg keeps the smaller of it and its revision.
test "a drone that's short of room gets as many of its first legs as could fit" (
  stops: [Stop; 5],
  free: Small,
  bad_writes: Failures,
) {
  var drone = Drone { ..drone_through([0, 0, 1, 2, 3, 4]), bad_writes }
  for x, stop in stops {
    if stop.old_size is some(size) { drone.tiles[(x, 0)] = copy "o".repeat(size).bytes }
  }

  drone.capacity = drone.used_bytes() + free
  texts = stops.map(stop => "n".repeat(stop.size))
  gives_up_at = each(1..=3)
  with_tiles(texts.map(text => text[..]), () => {
    run_until(edit drone, it => it.order == gives_up_at or it.outcome is not none)
    if bad_writes < 2 { _ = drone.end_load() }
    _ = finish(edit drone)
  })

  for leg in 0..5 {
    kept = stops[leg + 1..].sum(stop => min(stop.size, stop.old_size else 0))
    if stops[..=leg].sum(stop => stop.size) + kept <= drone.capacity {
      expect text_of(drone, leg) == texts[leg]
    }
  }
}

// All the trouble is in the first 20 seconds, and 60 aren't enough for the whole route.
test "a drone that's short of time is only left without its last legs" (
  revised: Small,
  orders_given: Small,
  bad_writes: Failures,
) {
  pace = each(2s, 4s)
  with_tiles(List.filled(40, "a"), () => {
    var drone = Drone { ..drone_through(List.filled_by(40, x => x)), pad_seconds: 60, bad_writes }
    for _ in 0..orders_given {
      wait(pace)
      _ = next_order(edit drone)
    }

    publish(revised - 1, "b")
    wait(pace)
    :uncovered(legs) = next_verdict(edit drone, pace: pace) else panic("it had time for them all")
    expect legs[0] >= 5 and legs == List.filled_by(legs.size, at => 39 - legs.size + at)
  })
}

// ## Revisions

test "a tile that's revised at any point of the loading ends up current" {
  revised = each(0..3)
  orders_given = each(1..=2)
  with_tiles(["held", terrain(2000), "last"], () => {
    let_files_settle()
    var drone = drone_through([0, 2], holding: [(0, "held")])
    run_until(edit drone, it => it.order == orders_given)
    publish(revised, terrain(2000, "lake"))
    expect finish(edit drone) == :ready
    expect text_of(drone, revised) == terrain(2000, "lake")
  })
}

test "a tile that's revised again and again is never given up on" {
  with_tiles(["0"], () => {
    var drone = drone_through([0, 0])
    for revision in 1..=5 {
      run_until(edit drone, it => it.loads.size == revision)
      publish(0, "{revision}")
    }

    expect finish(edit drone) == :ready and text_of(drone, 0) == "5"
  })
}

test "a readiness notice that was lost isn't repeated after a revision" {
  with_tiles(["a"], () => {
    var drone = drone_through([0, 0], holding: [(0, "a")])
    send_plan(edit drone)
    expect ask("drone", drone.request()) == drone.datagram(0x87, [0, 0, 0, 0])
    publish(0, "b")
    expect finish(edit drone) == :ready and text_of(drone, 0) == "b"
  })
}

test "a tile that's withdrawn, or revised too late, leaves its leg uncovered" {
  with_tiles(["a", "b", "c"], () => {
    var drone = Drone { ..drone_through([0, 1, 2]), pad_seconds: 10 }
    run_until(edit drone, it => it.tiles.size == 3)
    if each(true, false) {
      remove_file("tiles/0_0.tile")
    } else {
      wait(10s)
      publish(0, "new")
    }

    expect finish(edit drone) == :uncovered([0]) and drone.discards.is_empty()
  })
}

// ## Several drones, and failures

test "drones that load at once each get their own route's tiles, through a revision" {
  with_tiles(["a", "b", "c", "d"], () => {
    drones = simulate(only: [], () => tasks.map_index(3, i => {
      var drone = drone_through([i, 2])
      run_until(edit drone, "drone-{i}", it => it.order == 1)
      publish(2, "new")
      expect finish(edit drone, "drone-{i}") == :ready
      drone
    }))

    for i, drone in drones {
      expect drone.tiles.size == 3 - i and text_of(drone, 2) == "new"
    }
  })
}

test "after a restart, a drone begins again and keeps what it had loaded" {
  with_tiles(["a", "b"], () => {
    var drone = drone_through([0, 1])
    run_until(edit drone, it => it.tiles.size == 1)
    kill()
    start([])
    expect finish(edit drone) == :refused(1)

    var again = Drone { ..drone_through([0, 1]), tiles: drone.tiles }
    expect finish(edit again) == :ready and columns(again.loads) == [1]
  })
}

// What becomes of each datagram, in either direction. A late one arrives after the next.
type Fate = arrives | lost | doubled | late
type Fates = List<Fate> where it.size <= 60

type Network { fates: List<Fate>, delayed: [List<List<u8>>; 2] = [[], []] }

fn Network.carry(edit self, direction: Int, datagrams: [List<u8>]) -> List<List<u8>> {
  var arriving = List<List<u8>>()
  overtaken = replace(edit @delayed[direction], [])
  for datagram in datagrams {
    match @fates.pop() else :arrives {
      :arrives => arriving.push(datagram)
      :lost => {}
      :doubled => {
        arriving.push(datagram)
        @delayed[direction].push(datagram)
      }
      :late => @delayed[direction].push(datagram)
    }
  }

  arriving + overtaken
}

// Sends the drone's request once, and gives it whichever answers get through.
fn Network.exchange(edit self, edit drone: Drone) {
  var answers = List<List<u8>>()
  for request in @carry(0, [drone.request()]) {
    var answer = ask("drone", request)
    while not answer.is_empty() {
      answers.push(answer)
      answer = ask("drone", [])
    }
  }

  for answer in @carry(1, answers) { _ = scene.hear(edit drone, answer) }
}

type Freshness = absent | outdated | current
type Length = Int where 1 <= it <= 3000
type Capacity = Int where 0 <= it <= 12_000
data TileSetup { size: Length, copy_size: Length, freshness: Freshness }

// The route needs columns 0 to 3, and not 4 or 5.
test "on a bad network, the verdict is true and nothing needed is lost" (
  world: [TileSetup; 6],
  free: Capacity,
  fates: Fates,
) {
  texts = List.filled_by(6, x => terrain(world[x].size, "{x}"))
  var drone = drone_through([0, 1, 3])
  for x, setup in world {
    match setup.freshness {
      :absent => {}
      :outdated => drone.tiles[(x, 0)] = copy terrain(setup.copy_size, "old").bytes
      :current => drone.tiles[(x, 0)] = copy texts[x].bytes
    }
  }

  drone.capacity = drone.used_bytes() + free
  with_tiles(texts.map(text => text[..]), () => {
    var network = Network { fates }
    while drone.outcome is none {
      network.exchange(edit drone)
      expect drone.used_bytes() <= drone.capacity
    }
  })

  expect columns(drone.discards).all(x => x > 3)
  expect drone.loads.size == Set.of(drone.loads).size
  legs: List<List<Int>> = [[0, 1], [1, 2, 3]]
  uncovered = [0, 1].filter(leg => legs[leg].any(x => text_of(drone, x) != texts[x]))
  expect drone.outcome == if uncovered.is_empty() { :ready } else { :uncovered(uncovered) }
  expect uncovered.is_empty() == (texts[..4].sum(text => text.size) <= drone.capacity)
}
