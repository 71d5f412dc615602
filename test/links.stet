// Runs the built server on tiles that are links, and revises them as it looks.
import file_details
import io
import net
import settings
import ../src/drone { Drone, Xy }
import ./rig { Radio, drone_between, path, publish, timed, with_server }

const terrain: List<u8> = List.filled(1000, u8(1))

fn drone_at(tile: Xy) -> Drone {
  Drone { ..drone_between(tile, tile), tiles: Map.of_pairs([(tile, terrain)]) }
}

// A look takes microseconds, so a revision that came at any time would seldom meet one. This one
// comes just after the drone's DONE 0. Either way, the drone has to end up ready.
fn race(port: net.Port, edit drone: Drone, revise: fn() fails io.Error) {
  radio = Radio(port)
  radio.send_plan(edit drone)
  radio.send(drone.request())
  until = Clock.monotonic() + 1us * Random.below(100)
  while Clock.monotonic() < until {}
  revise()

  if radio.receive() is some(answer) { _ = drone.hear(answer) }
  radio.load(edit drone, :ready)
}

fn race_current_copy(port: net.Port, tile: Xy, revise: fn() fails io.Error) {
  var drone = drone_at(tile)
  race(port, edit drone, revise)
  if drone.order != 0 { panic("a drone with a current copy was given an order") }
}

fn stage_file_over_link(tile: Xy) {
  file_details.make_symlink("v/a", path(tile))
  make(:file, "tiles/next")
}

fn needed_links(port: net.Port) {
  for x in 0..1000 {
    stage_file_over_link((x, 0))
    race_current_copy(port, (x, 0), () => io.rename("tiles/next", path((x, 0)), durable: false))
  }
}

fn spare_links(port: net.Port) {
  publish((0, 9), terrain)
  for x in 0..1000 {
    var drone = drone_at((0, 9))
    drone.tiles[(x, 1)] = [2]
    stage_file_over_link((x, 1))
    race(port, edit drone, () => io.rename("tiles/next", path((x, 1)), durable: false))
    if drone.discards != [(x, 1)] { panic("an outdated spare was kept") }
  }
}

// What a name can be. The two links are to files that are removed once they've been replaced.
type Form = file | link_to_old | link_to_new

fn make(form: Form, at: Path) {
  match form {
    :file => io.save(at, terrain, durable: false)
    :link_to_old => file_details.make_symlink("v/old", at)
    :link_to_new => file_details.make_symlink("v/new", at)
  }
}

// Each form is renamed over each, at the tile's own name or at one that it links to.
fn every_revision(port: net.Port) {
  make(:file, "tiles/v/new")
  for x in 0..4000 {
    var name = path((x, 2))
    if x % 2 == 1 {
      file_details.make_symlink("inner", name)
      name = "tiles/inner"
    }

    make(:file, "tiles/v/old")
    make(if Random.below(2) == 0 { :file } else { :link_to_old }, "tiles/next")
    io.rename("tiles/next", name, durable: false)
    make(if Random.below(2) == 0 { :file } else { :link_to_new }, "tiles/next")
    race_current_copy(port, (x, 2), () => {
      io.rename("tiles/next", name, durable: false)
      io.remove("tiles/v/old", durable: false)
    })
  }
}

// The last of these leaves the folder, though it comes back in.
fn unreadable_links(port: net.Port) {
  make(:file, "outside")
  file_details.make_symlink("v/nothing", path((0, 4)))
  file_details.make_symlink("../outside", path((1, 4)))
  file_details.make_symlink("../tiles/v/a", path((2, 4)))
  for x in 0..3 {
    var drone = drone_at((x, 4))
    Radio(port).load(edit drone, :uncovered([0]))
  }
}

fn main() {
  port = settings.port("PORT") else panic("PORT isn't set")
  io.make_folders("tiles/v")
  io.save("tiles/v/a", terrain)
  with_server(port, () => {
    timed("needed links", () => needed_links(port))
    timed("every revision", () => every_revision(port))
    timed("unreadable links", () => unreadable_links(port))
  })

  with_server(port, ["--discard-outdated"], () => timed("spare links", () => spare_links(port)))
}
