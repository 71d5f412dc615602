// Which orders are given once the pad time is up, through the real main.
import server/scenarios { wait, write_file }
import ./drone { Drone, Report }
import ./scene {
  answer_to, contents, drone_through, finish, let_files_settle, page, path, run_until, send_plan,
  with_tiles,
}

with scenarios

// It's full of spares, which all have to go for tile (0, 0) to fit. This writes the files.
fn full_drone(spares: Int, pad_seconds: u16, are_current: Bool = true) -> Drone {
  write_file(path((0, 0)), contents(spares * 1000))
  var drone = Drone { ..drone_through([0, 0]), pad_seconds, capacity: spares * 1000 }
  for x in 0..spares {
    write_file(path((x, 9)), contents(1000))
    drone.tiles[(x, 9)] = contents(1000, if are_current { "hill" } else { "old" })
  }

  drone
}

// Has the server hash the files, since at 2 ms each, 400 would use up most of a second of pad time.
fn warm_up(drone: Drone) {
  let_files_settle()
  var planner = Drone { ..drone, pad_seconds: 300 }
  send_plan(edit planner, "planner")
  _ = page(planner, 1, name: "planner")
}

test "once the time is up, a lost DISCARD is repeated, but no new one makes room" {
  with_tiles([], discard_outdated: each(false, true), () => {
    var drone = full_drone(400, pad_seconds: 1)
    warm_up(drone)
    send_plan(edit drone)
    first = answer_to("drone", drone.request())
    wait(2s)
    expect answer_to("drone", drone.request()) == first
    expect drone.hear(first) and drone.discards == List.filled_by(128, x => (x, 9))

    expect finish(edit drone) == :uncovered([0]) and drone.order == 1 and drone.tiles.size == 272
    expect page(drone, 1) == Report { gap_count: 1, gaps: [(0, 255, (0, 0), 4)] }
  })
}

test "with time enough, as many DISCARDs are given as it takes" {
  with_tiles([], () => {
    var drone = full_drone(400, pad_seconds: 300)
    for order, discarded in [128, 256, 384, 400] {
      run_until(edit drone, it => it.order == u32(order + 1))
      expect drone.discards.size == discarded
      wait(2s)
    }

    expect finish(edit drone) == :ready and drone.order == 5 and drone.loads == [(0, 0)]
  })
}

test "no LOAD follows a DISCARD that's done too late" {
  with_tiles([], () => {
    var drone = full_drone(100, pad_seconds: 1)
    run_until(edit drone, it => it.order == 1)
    expect drone.tiles.is_empty()
    wait(2s)
    expect finish(edit drone) == :uncovered([0]) and drone.order == 1
  })
}

test "outdated copies all go once they've begun to, and no LOAD follows them too late" {
  with_tiles([], discard_outdated: true, () => {
    var drone = full_drone(400, pad_seconds: 1, are_current: false)
    warm_up(drone)
    run_until(edit drone, it => it.order == 1)
    wait(2s)
    expect finish(edit drone) == :uncovered([0]) and drone.order == 4
    expect drone.tiles.is_empty() and drone.loads.is_empty()
  })
}

test "a LOAD that's lost is repeated once the time is up" {
  with_tiles(["a"], () => {
    var drone = Drone { ..drone_through([0, 0]), pad_seconds: 1 }
    send_plan(edit drone)
    expect not answer_to("drone", drone.request()).is_empty()
    wait(2s)
    expect finish(edit drone) == :uncovered([0]) and drone.loads == [(0, 0)]
  })
}

test "a LOAD that's never given uses no try" {
  with_tiles(["a"], () => {
    var drone = Drone { ..drone_through([0, 0], holding: [(9, "z")]), pad_seconds: 1, capacity: 1 }
    warm_up(drone)
    for _ in 0..2 { Disk.open.answer_next(:failed(:other)) }  // These use two of its three.
    run_until(edit drone, it => it.order == 1)
    wait(2s)
    expect finish(edit drone) == :uncovered([0])
    expect page(drone, 1) == Report { gap_count: 1, gaps: [(0, 255, (0, 0), 4)] }
  })
}
