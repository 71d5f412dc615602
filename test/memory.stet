// Runs the built server under a memory limit, with more tiles and hellos than it could remember.
import file_details
import io
import net
import settings
import ../src/drone { Drone }
import ./rig { Radio, drone_between, let_files_settle, path, publish, timed, with_server }

const rows = 500
const columns = 1000

fn publish_map() {
  io.make_folders("tiles")
  for y in 0..rows {
    publish((0, y), "a")
    for x in 1..columns { file_details.make_hard_link(path((0, y)), path((x, y))) }
  }

  let_files_settle()
}

// It flies along this row, and holds the first revision of each of its tiles.
fn drone_on(y: Int) -> Drone {
  tiles = Map.of_pairs(List.filled_by(columns, x => ((x, y), copy "a".bytes)))
  Drone { ..drone_between((0, y), (columns - 1, y)), pad_seconds: 300, tiles }
}

fn fly_row(port: net.Port, y: Int) {
  var drone = drone_on(y)
  Radio(port).load(edit drone, :ready)
  if drone.order != 0 { panic("the drone on row {y} was given an order") }
}

fn whole_map(port: net.Port) {
  for y in 0..rows { fly_row(port, y) }

  publish((0, 0), "b")
  var drone = drone_on(0)
  Radio(port).load(edit drone, :ready)
  if drone.loads != [(0, 0)] { panic("the loads differ") }
}

fn greet(radio: Radio) {
  radio.send(drone_between((0, 0), (0, 0)).request())
  for _ in 0..25 {
    if radio.receive() is not none { return }
  }

  panic("a hello got no answer")
}

// Tiles and hellos are all that the server remembers once a session has ended. It's given more of
// each than 16 MB could hold, and then has to load a tile that takes much of that.
fn crowd(port: net.Port) {
  radio = Radio(port)
  for y in 1..=128 {
    fly_row(port, y)
    for _ in 0..1000 { greet(radio) }
  }

  publish((0, -1), List.filled(6 << 20, u8(1)))
  var drone = drone_between((0, -1), (0, -1))
  Radio(port).load(edit drone, :ready)
}

fn main() {
  port = settings.port("PORT") else panic("PORT isn't set")
  timed("publishing the map", publish_map)
  with_server(port, memory: "16M", () => timed("the smallest limit", () => crowd(port)))
  with_server(port, memory: "64M", () => timed("the whole map", () => whole_map(port)))
}
