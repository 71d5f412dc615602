// Counts one session's tries at loading each tile, and says which it has given up on.
import ./coverage { Edition }
import ./geometry { Tile }

// A tile that keeps failing is given up on, so that the drone hears of it before its time is up.
const max_tries = 3

// How often a tile's latest edition has been tried. A try at another edition starts again.
pub data Tally { edition: Edition, count: Int }

pub type Tries { pub readonly tallies: Map<Tile, Tally> }

pub fn Tries.new() -> Tries { Tries { tallies: Map() } }

pub fn Tries.add(edit self, tile: Tile, edition: Edition) {
  @tallies[tile] = Tally { edition, count: @count(tile, edition) + 1 }
}

// If it hasn't, there's no need to look at the tile's file to ask `has_given_up`.
pub fn Tries.has_tried(self, tile: Tile) -> Bool { @tallies.has(tile) }

pub fn Tries.has_given_up(self, tile: Tile, edition: Edition) -> Bool {
  @count(tile, edition) >= max_tries
}

// A copy with just the tiles that have been given up on so far.
pub fn Tries.only_given_up(self) -> Tries {
  Tries { tallies: @tallies.filter((tile, tally) => @has_given_up(tile, tally.edition)) }
}

fn Tries.count(self, tile: Tile, edition: Edition) -> Int {
  if @tallies.get(tile) is some(tally) and tally.edition == edition { tally.count } else { 0 }
}
