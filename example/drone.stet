// The example in README.md: a drone with no tiles has a server on this machine load it.
import net
import ../test/rig { Radio, drone_between }

// Its route goes from tile (0, 0) to tile (1, 0). Returns what it was sent, a line at a time.
pub fn visit(port: net.Port) -> List<Text> {
  var drone = drone_between((0, 0), (1, 0))
  radio = Radio(port)
  radio.run_until(edit drone, it => it.outcome is not none)
  radio.send(drone.bye())

  var lines = List<Text>()
  for (x, y), contents in drone.tiles {
    lines.push("loaded ({x}, {y}): {contents.utf8_lossy().trim()}")
  }

  if drone.outcome is some(verdict) { lines.push("{verdict}") }
  lines
}

fn main() {
  for line in visit(7400) { Console.print(line) }
}
