// Runs the built server on tiles that are links, and revises them as it looks.
import file_details
import io
import net
import settings
import ../src/drone { Drone, Xy }
import ./rig { Radio, drone_between, path, publish, timed, with_server }

const terrain: List<u8> = List.filled(1000, u8(1))

fn drone_at(tile: Xy) -> Drone {
  Drone { ..drone_between(tile, tile), tiles: Map.of_pairs([(tile, terrain)]) }
}

// A look takes microseconds, so a revision that came at any time would seldom meet one. This one
// comes just after the drone's DONE 0. Either way, the drone has to end up ready.
fn race(port: net.Port, edit drone: Drone, revise: fn() fails io.Error) {
  radio = Radio(port)
  radio.run_until(edit drone, it => it.stage is :waiting(_))
  radio.send(drone.request())
  until = Clock.monotonic() + 1us * Random.below(100)
  while Clock.monotonic() < until {}
  revise()

  if radio.receive() is some(answer) { _ = drone.hear(answer) }
  radio.load(edit drone, :ready)
}

fn race_file_over_link(port: net.Port, edit drone: Drone, tile: Xy) {
  file_details.make_symlink("v/a", path(tile))
  io.save("tiles/next", terrain, durable: false)
  race(port, edit drone, () => io.rename("tiles/next", path(tile), durable: false))
}

fn needed_links(port: net.Port) {
  for x in 0..1000 {
    var drone = drone_at((x, 0))
    race_file_over_link(port, edit drone, (x, 0))
    if drone.order != 0 { panic("a drone with a current copy was given an order") }
  }
}

fn spare_links(port: net.Port) {
  publish((0, 9), terrain)
  for x in 0..1000 {
    var drone = drone_at((0, 9))
    drone.tiles[(x, 1)] = [2]
    race_file_over_link(port, edit drone, (x, 1))
    if drone.discards != [(x, 1)] { panic("an outdated spare was kept") }
  }
}

fn main() {
  port = settings.port("PORT") else panic("PORT isn't set")
  io.make_folders("tiles/v")
  io.save("tiles/v/a", terrain)
  with_server(port, () => timed("needed links", () => needed_links(port)))
  with_server(port, ["--discard-outdated"], () => timed("spare links", () => spare_links(port)))
}
