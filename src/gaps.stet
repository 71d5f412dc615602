// Says why a drone lacks the tiles that it does.
import ./geometry { Tile }
import ./inventory { Inventory }

pub table Reason | code: u8 {
  no_copy        | 1
  no_room        | 2
  given_up       | 3
  no_time        | 4
}

// The corridor's tiles of which a drone has no current copy, with the earlier legs' first.
pub type Lacking = Map<Tile, Reason>

// Why a tile is lacking once nothing more can be loaded. `size` is that of the server's copy.
pub fn reason_for(inventory: Inventory, tile: Tile, size: u32?, is_given_up: Bool) -> Reason {
  bytes = size else return :no_copy
  if not inventory.could_fit(tile, bytes) { return :no_room }
  if is_given_up { :given_up } else { :no_time }
}

// Adds how many tiles have each reason, and the first of them, to a verdict's line in the log.
pub fn with_reasons(take line: LogLine, lacking: Lacking) -> LogLine {
  for reason in Reason.all {
    tiles = lacking.keys().filter(tile => lacking[tile] == reason)
    first = tiles.first() else continue
    line.add("; {reason.words()}: {tiles.size} ")
    line.add(if tiles.size == 1 { "tile" } else { "tiles" })
    line.add(", such as ({first.x}, {first.y})")
  }

  line
}

table Reason.words(self) -> LogLine {
  :no_copy  => "no current copy"
  :no_room  => "no room"
  :given_up => "tried three times"
  :no_time  => "pad time up"
}
