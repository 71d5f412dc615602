// Runs the example in README.md against the built server.
import io
import settings
import ../example/drone { visit }
import ./rig { publish, with_server }

fn main() {
  port = settings.port("PORT") else panic("PORT isn't set")
  io.make_folders("tiles")
  publish((0, 0), "hills\n")
  publish((1, 0), "lakes\n")
  with_server(port, () => {
    if visit(port) != ["loaded (0, 0): hills", "loaded (1, 0): lakes", "ready"] {
      panic("the example doesn't print what README.md shows")
    }
  })
}
