// Helpers for the tests that run the real main on a simulated network, disk and clock.
import server/scenarios { udp_connect_to, wait, write_bytes, write_file }
import ./drone { Drone, Leg, Outcome, Report, Xy }
import ./main
import ./samples { time_to_settle }

// Tile (x, 0) has the text at index x.
pub fn with_tiles(texts: [Str], discard_outdated: Bool = false, scene: fn()) {
  var settings: List<Str> = [
    "--listen", "127.0.0.1:8090", "--tiles", "tiles", "--tile-size", "100", "--margin", "10",
  ]
  if discard_outdated { settings.push("--discard-outdated") }
  scenarios.run(
    main.main,
    settings: settings,
    files: [("tiles/README", "Other files are ignored.")],
    () => {
      for x, text in texts { publish(x, text) }
      scene()
    },
  )
}

pub fn path(tile: Xy) -> Text { "tiles/{tile.0}_{tile.1}.tile" }

pub fn contents(size: Int, name: Str = "hill") -> List<u8> { terrain(size, name).into_bytes() }

pub fn publish(x: Int, text: Str) { write_file("tiles/{x}_0.tile", text) }

pub fn let_files_settle() { wait(time_to_settle) }

pub fn text_of(drone: Drone, x: Int) -> Text? {
  drone.tiles.get((x, 0)).map(bytes => bytes.utf8_lossy())
}

pub fn columns(tiles: [Xy]) -> List<Int> { tiles.map(tile => tile.0) }

// No two of its fragments are alike.
pub fn terrain(size: Int, name: Str = "hill") -> Text {
  List.filled_by(size / 4 + 1, i => "{name} {i}").join(",").first_bytes(size)
}

// Its route goes through the centers of these tiles, and each leg's only landing spot is its end.
pub fn drone_through(stops: [Int], holding: [(Int, Str)] = []) -> Drone {
  centers = stops.map(x => (x * 100 + 50, 50))
  Drone {
    start: centers[0],
    legs: centers[1..].map(to => Leg { to, spots: [to] }),
    tiles: Map.of_pairs(holding.map(((x, text)) => ((x, 0), copy text.bytes))),
  }
}

// Sends a datagram from the port with this name, unless it's empty, and returns the next one that
// arrives there, or nothing.
pub fn ask(name: Str, datagram: [u8]) -> List<u8> {
  udp_connect_to(name, 8090)
  write_bytes(name, datagram, 200ms).bytes()
}

// Gives the drone an answer. In every scene, a tile has to fit by the time that it's announced.
pub fn hear(edit drone: Drone, answer: [u8]) -> Bool {
  has_request = drone.hear(answer)
  if drone.stage is :receiving(transfer) {
    replaced = drone.tiles.get(transfer.tile)?.size else 0
    expect drone.used_bytes() - replaced + transfer.bytes.size <= drone.capacity
  }

  has_request
}

// Stops as soon as the condition holds, before the drone sends its next request.
pub fn run_until(edit drone: Drone, name: Str = "drone", condition: fn(Drone) -> Bool) {
  deadline = Clock.monotonic() + 1m
  var is_due = true
  while not condition(drone) {
    if Clock.monotonic() > deadline { panic("the drone is stuck at order {drone.order}") }
    expect drone.outcome is none
    answer = ask(name, if is_due { drone.request() } else { [] })
    is_due = answer.is_empty() or hear(edit drone, answer)
  }
}

// Passes exactly this much time, in which the drone keeps asking but hears none of the answers.
pub fn stall(drone: Drone, time: Duration) {
  end = Clock.monotonic() + time
  while Clock.monotonic() + 1s < end {
    expect not ask("drone", drone.request()).is_empty()
    wait(min(29s, end - Clock.monotonic()), jumps: 1)
  }

  wait(end - Clock.monotonic())
}

pub fn finish(edit drone: Drone, name: Str = "drone") -> Outcome {
  run_until(edit drone, name, it => it.outcome is not none)
  drone.outcome else never
}

pub fn outcome_for(take drone: Drone, name: Str = "drone") -> Outcome { finish(edit drone, name) }

pub type Order = discard(List<Xy>) | load(Xy)

// Finishes any order that the drone has, and returns its next one, or none at the verdict.
pub fn next_order(edit drone: Drone, name: Str = "drone") -> Order? {
  (order, discards) = (drone.order, drone.discards.size)
  run_until(edit drone, name, it => it.order > order or it.outcome is not none)
  if drone.outcome is not none { return none }
  match drone.stage {
    :receiving(transfer) => :load(transfer.tile)
    else => :discard(copy drone.discards[discards..])
  }
}

// Carries out every order up to the next verdict, so after one, it begins by sending its last DONE
// again. Each order takes the drone `pace`, and it gives up on the tiles in `failing`.
pub fn orders_for(
  edit drone: Drone,
  name: Str = "drone",
  pace: Duration = 0s,
  failing: [Xy] = [],
) -> List<Order> {
  var orders = List<Order>()
  drone.outcome = none
  while next_order(edit drone, name) is some(order) {
    if order is :load(tile) and failing.has(tile) { _ = drone.end_load() }
    orders.push(order)
    wait(pace)
  }

  orders
}

// The same, but returns the verdict.
pub fn next_verdict(
  edit drone: Drone,
  name: Str = "drone",
  pace: Duration = 0s,
  failing: [Xy] = [],
) -> Outcome {
  _ = orders_for(edit drone, name, pace, failing)
  drone.outcome else never
}

pub fn send_plan(edit drone: Drone, name: Str = "drone") {
  run_until(edit drone, name, it => it.stage is :waiting(_))
}

// Waits long enough for a survey, since each simulated read takes 2 ms.
pub fn answer_to(name: Str, datagram: [u8]) -> List<u8> {
  var answer = ask(name, datagram)
  for _ in 0..4 {
    if answer.is_empty() { answer = ask(name, []) }
  }

  answer
}

pub fn page(drone: Drone, number: u32, first: u32 = 0, name: Str = "drone") -> Report {
  drone.read_report(answer_to(name, drone.check(number, first)), number, first)
    else panic("check {number} got no report")
}
