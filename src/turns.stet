// Decides which tiles are loaded, and in what order. Loading and its rehearsal both go by this, so
// that a report is true.
import ./coverage { Edition }
import ./geometry { Tile }
import ./inventory { Inventory }
import ./tries { Tries }

// What loads a drone, or rehearses that.
pub trait Loader { inventory_now(self) -> read Inventory }

// One pass along the corridor, in which each tile gets a turn.
pub type Round {
  may_shrink: List<Tile>,  // a stack of the drone's copies, with the first leg's on top
}

pub fn Round.new(inventory: Inventory) -> Round {
  Round { may_shrink: in_order(inventory).filter(tile => inventory.needed.has(tile)).reversed() }
}

// The earliest legs' tiles get the first turns.
pub fn in_order(inventory: Inventory) -> List<Tile> {
  claim every tile in result { inventory.corridor.tiles.has(tile) }

  inventory.corridor.tiles.keys()
}

// If the tile doesn't fit, copies with smaller revisions are replaced first, or a later leg would
// get that room. `look_at` finds a tile's current edition, and `load` loads it if it should.
pub fn Round.take_turn<L: Loader, E>(
  edit self,
  edit loader: L,
  tile: Tile,
  look_at: fn(L, Tile) -> Edition? fails E,
  load: fn(edit L, Tile, Edition) fails E,
) {
  edition = look_at(loader, tile) else return
  while not loader.inventory_now().could_fit(tile, edition.size)
      and @may_shrink.pop() is some(other) {
    revision = look_at(loader, other) else continue
    if revision.size < loader.inventory_now().size_of(other) { load(edit loader, other, revision) }
  }

  load(edit loader, tile, edition)
}

// Whether a tile's turn should load this edition, if there's time.
pub fn should_load(inventory: Inventory, tries: Tries, tile: Tile, edition: Edition) -> Bool {
  inventory.needed.get(tile) != edition
    and inventory.could_fit(tile, edition.size)
    and not tries.has_given_up(tile, edition)
}
