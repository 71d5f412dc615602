// How the server starts and stops, and how it opens and ends sessions.
import runtime
import server/scenarios { checkpoint, run_command, send_sigterm, wait }
import ./drone { Drone, Outcome, add_checksum }
import ./scene { ask, drone_through, finish, outcome_for, run_until, send_plan, stall, with_tiles }

with scenarios

fn loaded_drone() -> Drone { drone_through([0, 1], holding: [(0, "a"), (1, "b")]) }

// Its plan has been received, and it hasn't yet asked for an order.
fn waiting_drone(name: Str) -> Drone {
  var drone = loaded_drone()
  send_plan(edit drone, name)
  drone
}

fn refusal(drone: Drone, code: u8) -> List<u8> { drone.datagram(0x89, [code]) }

fn damaged(take datagram: List<u8>, at: Int) -> List<u8> {
  datagram[at] ^= 1
  datagram
}

test "each hello gets a new token and the grid, in no more bytes than it had" {
  with_tiles([], () => {
    drone = loaded_drone()
    first = ask("drone", drone.request())
    token = first[20..36]
    expect first == drone.datagram(0x81, concat([token, [0, 0, 0, 100, 0, 0, 0, 10]]))
    expect first.size == drone.request().size
    expect ask("drone", drone.request()) != first
  })
}

test "a datagram that isn't a drone's gets no answer" {
  with_tiles([], () => {
    hello = loaded_drone().request()
    welcome = ask("drone", hello)
    expect ask("drone", welcome).is_empty()
    expect ask("drone", add_checksum(hello[..hello.size - 5])).is_empty()
    expect ask("drone", add_checksum(concat([hello[..hello.size - 4], "x"]))).is_empty()
    expect ask("drone", "GET / HTTP/1.1\r\n\r\n").is_empty()
  })
}

test "a damaged datagram counts as lost, in either direction" {
  with_tiles(["a"], () => {
    var drone = Drone { ..drone_through([0, 0], holding: [(1, "b")]), capacity: 1 }
    run_until(edit drone, it => it.stage is :sending_plan(_, _))
    for at in 0..drone.request().size {
      expect ask("drone", damaged(drone.request(), at)).is_empty()
    }

    send_plan(edit drone)
    discard = ask("drone", drone.request())
    for at in 0..discard.size { expect not drone.hear(damaged(discard, at)) }
    expect drone.hear(discard) and drone.discards == [(1, 0)]
  })
}

test "a token only works from the address that it was sent to" {
  with_tiles(["a", "b"], () => {
    var drone = loaded_drone()
    run_until(edit drone, it => it.stage is not :greeting)
    expect ask("stranger", drone.request()) == refusal(drone, 1)

    send_plan(edit drone)
    expect ask("stranger", drone.request()) == refusal(drone, 1)
    expect ask("stranger", drone.bye()).is_empty()
    expect finish(edit drone) == :ready
  })
}

test "only a plan opens a session" {
  with_tiles(["a", "b"], () => {
    var drone = loaded_drone()
    run_until(edit drone, it => it.stage is not :greeting)
    expect ask("drone", drone.datagram(0x03, [0, 0, 0, 0])) == refusal(drone, 1)
    expect ask("drone", drone.check(1)) == refusal(drone, 1)
    expect ask("drone", drone.bye()).is_empty()
    expect finish(edit drone) == :ready
  })
}

test "a session that has ended isn't reopened by a late copy of its plan" {
  with_tiles(["a", "b"], () => {
    var drone = loaded_drone()
    run_until(edit drone, it => it.stage is not :greeting)
    plan_part = drone.request()
    expect finish(edit drone) == :ready

    if each(true, false) { expect ask("drone", drone.bye()).is_empty() } else { wait(31s) }
    expect ask("drone", plan_part) == refusal(drone, 1)
  })
}

test "a session outlasts 29 seconds of silence, and not 31" {
  with_tiles(["a", "b"], () => {
    (silence, outcome) = each((29s, Outcome.ready), (31s, Outcome.refused(1)))
    var drone = waiting_drone("drone")
    wait(silence)
    expect finish(edit drone) == outcome
  })
}

test "a drone that keeps asking has a session for 61 minutes, and no longer" {
  with_tiles(["a", "b"], () => {
    var drone = waiting_drone("drone")
    stall(drone, 61m - 2s)
    expect ask("drone", drone.request()) == drone.datagram(0x87, [0, 0, 0, 0])
    wait(3s)
    expect finish(edit drone) == :refused(1)
  })
}

test "one address can't take every session" {
  with_tiles(["a", "b"], () => {
    drones = List.filled_by(64, i => waiting_drone("drone-{i}"))
    expect outcome_for(loaded_drone(), "late") == :refused(2)
    _ = ask("drone-0", drones[0].bye())
    expect outcome_for(loaded_drone(), "late") == :ready
  })
}

test "a plan in many parts is put together" {
  with_tiles(["a", "b"], () => {
    var drone = drone_through([0, 1])
    for x in 2..100 { drone.tiles[(x, 0)] = [1] }
    for tile, contents in loaded_drone().tiles { drone.tiles[tile] = contents }
    expect finish(edit drone) == :ready
  })
}

test "only the next part of a plan is taken, and the parts have to agree on its size" {
  with_tiles([], () => {
    var drone = loaded_drone()
    run_until(edit drone, it => it.stage is not :greeting)
    has_two = drone.datagram(0x82, [0, 0, 0, 2])
    expect ask("drone", drone.plan_part(6, 0, "ab")) == has_two
    expect ask("drone", drone.plan_part(6, 0, "ab")) == has_two
    expect ask("drone", drone.plan_part(6, 4, "ef")) == has_two
    expect ask("drone", drone.plan_part(6, 2, "too long")).is_empty()
    expect ask("drone", drone.datagram(0x03, [0, 0, 0, 0])).is_empty()
    expect ask("drone", drone.plan_part(7, 2, "cd")) == refusal(drone, 3)
  })
}

test "there's room for a plan with the most legs, spots and tiles, in the largest parts" {
  with_tiles([], () => {
    var drone = loaded_drone()
    run_until(edit drone, it => it.stage is not :greeting)
    size = u32(2 + 8 + 8 + 2 + 512 * (8 + 1 + 255 * 8) + 4 + 100_000 * (8 + 36))
    expect ask("drone", drone.plan_part(size, 0, "x".repeat(1169))).is_empty()
    expect ask("drone", drone.plan_part(size, 0, "x".repeat(1168)))
      == drone.datagram(0x82, u32(1168).be_bytes())
  })
}

test "a plan that's bad or too large is refused, as often as it's asked about" {
  with_tiles([], () => {
    var drone = Drone { ..loaded_drone(), pad_seconds: 0 }
    expect finish(edit drone) == :refused(3)
    expect ask("drone", drone.request()) == refusal(drone, 3)

    expect outcome_for(drone_through([0, 100_000])) == :refused(4)

    var greedy = loaded_drone()
    run_until(edit greedy, "greedy", it => it.stage is not :greeting)
    expect ask("greedy", greedy.datagram(0x02, [0xff, 0, 0, 0, 0, 0, 0, 0])) == refusal(greedy, 4)
  })
}

test "legs whose tiles the server lacks are uncovered, and the log says which file" {
  with_tiles(["a", "b"], () => {
    since = checkpoint()
    drone = drone_through([0, 1, 2, 1, 0], holding: [(0, "a"), (1, "b"), (2, "c")])
    expect outcome_for(drone) == :uncovered([1, 2])
    expect since.was_logged("2_0.tile") and since.was_logged("uncovered([1, 2])")
  })
}

test "the server won't start without its folder, or with a bad size" {
  with_tiles([], () => {
    options = "--listen 127.0.0.1:8091 --margin 0"
    expect run_command("{options} --tiles nowhere --tile-size 100").exit_code == 2
    expect run_command("{options} --tiles tiles --tile-size 0").exit_code == 2
  })
}

test "a shutdown doesn't wait for a session" {
  with_tiles([], () => {
    _ = waiting_drone("drone")
    since = checkpoint()
    send_sigterm()
    expect since.exit_codes() == [0] and checkpoint().at - since.at < 1000
  })
}

test "a server that has no memory for a new session exits with code 1, though a session is open" {
  with_tiles([], () => {
    _ = waiting_drone("drone")
    since = checkpoint()
    runtime.simulate_memory_shortage(true)
    _ = ask("late", loaded_drone().request())
    wait(1s)
    expect since.exit_codes() == [1] and since.was_logged("out of memory")
  })
}
