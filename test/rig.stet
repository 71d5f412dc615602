// What the scripts and the example share: the built server, its folder of tiles, and a drone's
// radio.
import exec
import io
import net
import tasks
import ../src/drone { Drone, Leg, Outcome, Report, Xy }

pub fn path(tile: Xy) -> Path { "tiles/{tile.0}_{tile.1}.tile" }

pub fn publish(tile: Xy, contents: [u8]) { io.save(path(tile), contents, durable: false) }

// As in src/scene.tests.
pub fn let_files_settle() { _ = tasks.sleep(4s) }

pub fn center(tile: Xy) -> Xy { (tile.0 * 100 + 50, tile.1 * 100 + 50) }

pub fn drone_between(from: Xy, to: Xy) -> Drone {
  Drone { start: center(from), legs: [Leg { to: center(to), spots: [center(to)] }] }
}

pub type Radio { socket: net.Socket, server: net.Port }

pub fn Radio.new(server: net.Port, host: Host = "127.0.0.1") -> Radio {
  :ok(socket) = Udp.listen(host, 0) else panic("no socket")
  Radio { socket, server }
}

pub fn Radio.send(self, datagram: [u8]) { _ = Udp.send(@socket, "127.0.0.1", @server, datagram) }

// Returns none if nothing comes for a while.
pub fn Radio.receive(self) -> List<u8>? {
  var datagram = List<u8>()
  :ok(_, _) =
    tasks.limit_waits(200ms, () => Udp.receive(@socket, edit datagram, 2000)) else return none
  datagram
}

pub fn Radio.run_until(self, edit drone: Drone, condition: fn(Drone) -> Bool) {
  deadline = Clock.monotonic() + 3m
  var is_due = true
  while not condition(drone) {
    if Clock.monotonic() > deadline { panic("the drone is stuck") }
    if is_due { @send(drone.request()) }
    is_due = if @receive() is some(answer) { drone.hear(answer) } else { true }
  }
}

pub fn Radio.send_plan(self, edit drone: Drone) {
  @run_until(edit drone, it => it.stage is :waiting(_))
}

pub fn Radio.load(self, edit drone: Drone, expected: Outcome) {
  @run_until(edit drone, it => it.outcome is not none)
  @send(drone.bye())
  if drone.outcome is some(outcome) and outcome != expected { panic("the outcome was {outcome}") }
}

pub fn Radio.greet(self) {
  @send(drone_between((0, 0), (0, 0)).request())
  for _ in 0..25 {
    if @receive() is not none { return }
  }

  panic("a hello got no answer")
}

fn Radio.page(self, drone: Drone, number: u32, first: u32) -> Report {
  deadline = Clock.monotonic() + 1m
  while Clock.monotonic() < deadline {
    @send(drone.check(number, first))
    while @receive() is some(answer) {
      if drone.read_report(answer, number, first) is some(page) { return page }
    }
  }

  panic("the check got no answer")
}

// Sends the plan if it has to, and collects every page.
pub fn Radio.check(self, edit drone: Drone, number: u32, expected: Report) {
  @send_plan(edit drone)
  var report = @page(drone, number, 0)
  while report.gaps.size < report.gap_count {
    report.gaps.append(@page(drone, number, u32(report.gaps.size)).gaps)
  }

  if report != expected { panic("the report differs") }
}

pub fn timed<E>(name: Str, check: fn() fails E) fails E {
  began = Clock.monotonic()
  check()
  Console.print("{name}: {Clock.monotonic() - began}")
}

// `memory` is for STET_MEMORY, and `max_files` is the limit on open files, both soft and hard.
// `log` is a file for its standard error.
pub fn start_server(
  port: net.Port,
  more_options: [Text] = [],
  memory: Str? = none,
  max_files: Int? = none,
  log: Path? = none,
) -> exec.Child {
  program = Env.get("PROGRAM") else panic("PROGRAM isn't set")
  options: List<Text> = [
    "--listen",
    "127.0.0.1:{port}",
    "--tiles",
    "tiles",
    "--tile-size",
    "100",
    "--margin",
    "10",
  ]
  command = exec.any_program(program, options + more_options)
  var start = exec.Start { output: :pipe, error: :inherit }
  if log is some(file) { start.error = :file(file, :truncate) }
  if memory is some(value) { start.env.push(exec.Variable { name: "STET_MEMORY", value }) }
  if max_files is some(count) {
    start.limits.push(exec.ResourceLimit { resource: :files, soft: count, hard: count })
  }

  :started(server) = exec.start(command, start) else panic("the server didn't start")
  server
}

pub fn expect_exit(server: exec.Child, code: u8) {
  ending = tasks.limit_waits(10s, () => exec.wait_for_end(server))
  if ending != :exited(code) { panic("the server didn't exit with code {code}") }
}

pub fn with_server<E>(
  port: net.Port,
  more_options: [Text] = [],
  memory: Str? = none,
  max_files: Int? = none,
  log: Path? = none,
  checks: fn() fails E,
) {
  server = start_server(port, more_options, memory, max_files, log)
  if Exec.stream(server, :output)?.next() is none { panic("the server didn't start") }

  checks()
  if exec.stop(server, :term, 10s) is not :exited(0) { panic("the server didn't stop cleanly") }
}
