// Runs the built server with an operator's mistakes: files that aren't tiles, and a port in use.
import exec
import file_details
import io
import net
import settings
import tasks
import ../src/drone { Drone, Gap, Report }
import ./rig { Radio, drone_between, expect_exit, path, publish, start_server, with_server }

// Only the first of its six tiles has a sound file, and the drone comes too late to load that.
fn bad_files(port: net.Port) {
  publish((0, 0), List.filled(16 << 20, u8(1)))
  publish((1, 0), List.filled((16 << 20) + 1, u8(1)))
  publish((2, 0), "")
  file_details.make_symlink("3_0.tile", path((3, 0)))
  file_details.make_pipe(path((4, 0)), 0o600)
  io.save("tiles/05_0.tile", "hills")

  var drone = Drone { ..drone_between((0, 0), (5, 0)), pad_seconds: 1, capacity: 16 << 20 }
  radio = Radio(port)
  radio.send_plan(edit drone)
  _ = tasks.sleep(2s)
  radio.run_until(edit drone, it => it.outcome is not none)

  gaps: List<Gap> = List.filled_by(6, x => (0, 255, (x, 0), if x == 0 { 4 } else { 1 }))
  radio.check(edit drone, 1, Report { gap_count: 6, gaps })
  radio.load(edit drone, :uncovered([0]))
}

fn port_in_use(port: net.Port) {
  second = start_server(port)
  if Exec.stream(second, :output)?.next() is not none { panic("a second server started") }
  expect_exit(second, 1)
  Radio(port).greet()
}

fn main() {
  port = settings.port("PORT") else panic("PORT isn't set")
  io.make_folders("tiles")
  with_server(port, log: "log", () => {
    bad_files(port)
    port_in_use(port)
  })

  ending = "uncovered([0]); no current copy: 5 tiles, such as (1, 0)"
    + "; pad time up: 1 tile, such as (0, 0)"
  if not io.read_text("log").lines().any(line => line.ends_with(ending)) {
    panic("the log doesn't give the reasons")
  }
}
