// Runs the built server on real sockets and files, with the largest inputs that it allows.
import io
import net
import settings
import tasks
import ../src/drone { Drone, Gap, Leg, Report }
import ./rig { Radio, center, drone_between, let_files_settle, publish, timed, with_server }

fn largest_tile(port: net.Port) {
  contents = List.filled_by(16 << 20, at => u8(at % 251))
  publish((0, -1), contents)
  var drone = drone_between((0, -1), (0, -1))
  Radio(port).load(edit drone, :ready)
  if drone.tiles.get((0, -1)) != contents { panic("the tile differs") }
}

// On a real disk too, a remembered hash doesn't hide a revision of the same size.
fn revision(port: net.Port) {
  publish((0, 7), "hills")
  publish((1, 7), "roads")
  let_files_settle()

  var drone = drone_between((0, 7), (1, 7))
  radio = Radio(port)
  radio.run_until(edit drone, it => it.tiles.size == 2)
  publish((0, 7), "lakes")
  radio.load(edit drone, :ready)
  if drone.tiles.get((0, 7)) != "lakes".bytes { panic("the revision wasn't loaded") }
}

// Each of its 100,000 tiles displaces one of the 100,000 that the drone holds.
fn largest_corridor(port: net.Port) {
  var drone = Drone { ..drone_between((0, 0), (99_999, 0)), capacity: 500_000 }
  for x in 0..100_000 {
    publish((x, 0), x.zero_pad(5))
    drone.tiles[(x, 9)] = copy "spare".bytes
  }

  radio = Radio(port)
  timed("checking the largest corridor", () => {
    radio.check(edit drone, 1, Report { loads: 100_000, bytes: 500_000, discards: 100_000 })
  })

  radio.load(edit drone, :ready)
  if not drone.tiles.all(((x, y), contents) => y == 0 and contents == x.zero_pad(5).bytes) {
    panic("a tile differs")
  }
}

fn most_legs(port: net.Port) {
  nowhere = center((0, 5))
  var drone = Drone {
    start: nowhere,
    legs: List.filled(512, Leg { to: nowhere, spots: List.filled(195, nowhere) }),
  }

  radio = Radio(port)
  gaps: List<Gap> = List.filled_by(512, leg => (leg, 255, (0, 5), 1))
  radio.check(edit drone, 1, Report { gap_count: 512, gaps })
  radio.load(edit drone, :uncovered(List.filled_by(512, leg => leg)))
}

// It comes too late for any of the largest corridor, and checks after its verdict.
fn most_gaps(port: net.Port) {
  var drone = Drone { ..drone_between((0, 0), (99_999, 0)), pad_seconds: 1 }
  radio = Radio(port)
  radio.send_plan(edit drone)
  _ = tasks.sleep(1s)
  radio.run_until(edit drone, it => it.outcome is not none)

  gaps: List<Gap> = List.filled_by(100_000, x => (0, 255, (x, 0), 4))
  radio.check(edit drone, 1, Report { gap_count: 100_000, gaps })
  radio.load(edit drone, :uncovered([0]))
}

// With 64 sessions from each of four addresses, a fifth is refused. Then they all check and load at
// once.
fn most_drones(port: net.Port) {
  for x in 0..5 { publish((x, 2), List.filled(100_000, u8(x))) }
  hosts: [Host; 4] = ["127.0.0.2", "127.0.0.3", "127.0.0.4", "127.0.0.5"]
  radios = List.filled_by(256, i => Radio(port, hosts[i % 4]))
  var drones = List.filled(256, drone_between((0, 2), (4, 2))), extra = copy drones[0]
  for i, radio in radios { radio.send_plan(edit drones[i]) }

  Radio(port).load(edit extra, :refused(2))
  tasks.each(edit drones, (i, drone) => {
    radios[i].check(edit drone, 1, Report { loads: 5, bytes: 500_000 })
    radios[i].load(edit drone, :ready)
  })
}

// A flood of hellos pushes out the oldest invitation, and doesn't stop the next drone.
fn flood(port: net.Port) {
  var early = drone_between((0, 0), (1, 0)), late = copy early
  radio = Radio(port)
  radio.run_until(edit early, it => it.stage is not :greeting)
  for _ in 0..70_000 {
    radio.send(late.request())
    _ = radio.receive()
  }

  radio.load(edit early, :refused(1))
  Radio(port).load(edit late, :ready)
}

// It holds an outdated copy of every tile of the largest corridor, and flies somewhere else.
fn most_outdated(port: net.Port) {
  var drone = drone_between((0, 7), (1, 7))
  for x in 0..100_000 { drone.tiles[(x, 0)] = copy "stale".bytes }
  listed = drone.tiles.keys()

  radio = Radio(port)
  timed("checking the most outdated copies", () => {
    radio.check(edit drone, 1, Report { loads: 2, bytes: 10, discards: 100_000 })
  })

  radio.load(edit drone, :ready)
  if drone.discards != listed or drone.order != listed.size.ceil_div(128) + 2 {
    panic("the discards differ")
  }
}

fn main() {
  port = settings.port("PORT") else panic("PORT isn't set")
  io.make_folders("tiles")
  with_server(port, [], () => {
    timed("the most drones", () => most_drones(port))
    timed("the largest tile", () => largest_tile(port))
    timed("a revision", () => revision(port))
    timed("the largest corridor", () => largest_corridor(port))
    timed("the most gaps", () => most_gaps(port))
    timed("the most legs", () => most_legs(port))
    timed("a flood of hellos", () => flood(port))
  })

  with_server(port, ["--discard-outdated"], () => {
    timed("the most outdated copies", () => most_outdated(port))
  })
}
