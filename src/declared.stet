// What a drone has told the server in one session. Only proofs use it: it's what the server's own
// record and its orders are judged by.
import ./corridor { Leg }
import ./coverage { Edition }
import ./geometry { Tile }
import ./plan { Plan }

// All the tiles in a drone's storage.
pub type Holdings = SpecMap<Tile, Edition>

pub spec data Declared { route: List<Leg>, capacity: Int, held: Holdings }

pub spec fn nothing_yet() -> Declared { Declared { route: [], capacity: 0, held: Holdings() } }

pub spec fn from_plan(given: Plan) -> Declared {
  Declared { route: given.route, capacity: given.capacity, held: SpecMap.of(given.held) }
}

pub spec fn Declared.with_discards(self, tiles: [Tile]) -> Declared {
  Declared { ..self, held: after_discards(@held, tiles) }
}

pub spec fn Declared.with_load(self, tile: Tile, stored: Edition?) -> Declared {
  Declared { ..self, held: after_load(@held, tile, stored) }
}

pub spec fn used_bytes(held: Holdings) -> Int { held.entry_list().sum(entry => entry.value.size) }

pub spec fn after_discards(held: Holdings, tiles: [Tile]) -> Holdings {
  last = tiles.last() else return held
  after_discards(held, tiles[..tiles.size - 1]).without(last)
}

// `stored` is what the drone has of this tile once a load is done.
pub spec fn after_load(held: Holdings, tile: Tile, stored: Edition?) -> Holdings {
  if stored is some(edition) { held.with_entry(tile, edition) } else { held.without(tile) }
}

pub proof fn discards_join(held: Holdings, first: [Tile], second: [Tile]) {
  claim identical(
    after_discards(after_discards(held, first), second),
    after_discards(held, first + second),
  )
}
