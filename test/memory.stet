// Runs the built server under a memory limit, with more tiles, hellos and drones than it could
// hold.
import file_details
import io
import net
import settings
import ../src/drone { Drone }
import ./rig { Radio, drone_between, let_files_settle, path, publish, timed, with_server }

const rows = 500
const columns = 1000

fn publish_map() {
  io.make_folders("tiles")
  for y in 0..rows {
    publish((0, y), "a")
    for x in 1..columns { file_details.make_hard_link(path((0, y)), path((x, y))) }
  }

  let_files_settle()
}

// It flies along this row, and holds the first revision of each of its tiles.
fn drone_on(y: Int) -> Drone {
  tiles = Map.of_pairs(List.filled_by(columns, x => ((x, y), copy "a".bytes)))
  Drone { ..drone_between((0, y), (columns - 1, y)), pad_seconds: 300, tiles }
}

fn fly_row(port: net.Port, y: Int) {
  var drone = drone_on(y)
  Radio(port).load(edit drone, :ready)
  if drone.order != 0 { panic("the drone on row {y} was given an order") }
}

fn whole_map(port: net.Port) {
  for y in 0..rows { fly_row(port, y) }

  publish((0, 0), "b")
  var drone = drone_on(0)
  Radio(port).load(edit drone, :ready)
  if drone.loads != [(0, 0)] { panic("the loads differ") }
}

// Tiles and hellos are all that the server remembers once a session has ended. It's given more of
// each than 16 MB could hold, and then has to load a tile that takes much of that.
fn crowd(port: net.Port) {
  radio = Radio(port)
  for y in 1..=128 {
    fly_row(port, y)
    for _ in 0..1000 { radio.greet() }
  }

  publish((0, -1), List.filled(6 << 20, u8(1)))
  var drone = drone_between((0, -1), (0, -1))
  Radio(port).load(edit drone, :ready)
}

// Eight drones each get as far as the LOAD of a 16 MiB tile, and there isn't memory for them all.
fn largest_tiles(port: net.Port) {
  for x in 0..8 { publish((x, 0), List.filled(16 << 20, u8(x))) }
  radios = List.filled_by(8, _ => Radio(port))
  var drones = List.filled_by(8, x => Drone { ..drone_between((x, 0), (x, 0)), pad_seconds: 300 })
  for x, radio in radios {
    radio.run_until(edit drones[x], it => it.order == 1 or it.outcome is not none)
  }

  refused = drones.count(drone => drone.outcome == :refused(1))
  loading = drones.count(drone => drone.loads.size == 1)
  if drones[0].loads.size != 1 or refused == 0 or refused + loading != 8 {
    panic("{loading} drones got a LOAD, and {refused} were refused")
  }

  for x, radio in radios { radio.send(drones[x].bye()) }
  var late = drone_between((7, 0), (7, 0))
  Radio(port).load(edit late, :ready)
  if late.loads != [(7, 0)] { panic("the loads differ") }
}

fn main() {
  port = settings.port("PORT") else panic("PORT isn't set")
  timed("publishing the map", publish_map)
  with_server(port, memory: "16M", () => timed("the smallest limit", () => crowd(port)))
  with_server(port, memory: "64M", () => timed("the whole map", () => whole_map(port)))
  with_server(port, memory: "64M", () => timed("the largest tiles", () => largest_tiles(port)))
}
