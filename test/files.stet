// Runs the built server with more drones at once than it may have open files.
import io
import net
import settings
import tasks
import ./rig { Radio, drone_between, expect_exit, publish, start_server, timed, with_server }

const count = 250

fn contents(x: Int) -> List<u8> { List.filled(2 << 20, u8(x)) }

// Each holds a current copy of a different tile, and they all send DONE 0 at once.
fn crowd(port: net.Port) {
  hosts: [Host; 5] = ["127.0.0.2", "127.0.0.3", "127.0.0.4", "127.0.0.5", "127.0.0.6"]
  radios = List.filled_by(count, x => Radio(port, hosts[x % 5]))
  var drones = List.filled_by(count, x => drone_between((x, 0), (x, 0)))
  for x, radio in radios {
    drones[x].tiles[(x, 0)] = contents(x)
    radio.send_plan(edit drones[x])
    drones[x].tiles.clear()
  }

  tasks.each(edit drones, (x, drone) => {
    radios[x].load(edit drone, :ready)
    if drone.order != 0 { panic("a drone with a current copy was given an order") }
  })
}

fn main() {
  port = settings.port("PORT") else panic("PORT isn't set")
  io.make_folders("tiles")
  for x in 0..count { publish((x, 0), contents(x)) }
  for max_files in [256, 64, 16] {
    with_server(port, max_files: max_files, () => timed("{max_files} files", () => crowd(port)))
  }

  expect_exit(start_server(port, max_files: 10), 1)
}
