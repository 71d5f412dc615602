// Decides whether a drone is ready.
import ./corridor { Corridor, needs }
import ./geometry { Tile }

// Identifies a tile's contents. A damaged copy and an outdated one both differ from the current
// one.
pub data Edition { size: u32, sha256: [u8; 32] }

// What a drone holds, or what the server has. A tile that's missing has no entry.
pub type Editions = Map<Tile, Edition>

// Legs are numbered from 0.
pub type Verdict = ready | uncovered(legs: List<Int>)

pub spec fn holds_current(held: Editions, current: Editions, tile: Tile) -> Bool {
  held.has(tile) and current.has(tile) and held[tile] == current[tile]
}

// Whether the verdict names just the legs that lack a current copy of one of their tiles, in order.
pub spec fn is_exact(
  verdict: Verdict,
  corridor: Corridor,
  held: Editions,
  current: Editions,
) -> Bool {
  lacking = range_list(0, corridor.legs.size)
    .filter(at => any tile in corridor.legs[at] { not holds_current(held, current, tile) })

  match verdict {
    :ready => lacking.is_empty()
    :uncovered(legs) => legs == lacking and not legs.is_empty()
  }
}

pub fn judge(corridor: Corridor, held: Editions, current: Editions) -> Verdict {
  // **Readiness.** A drone that's ready has a current copy of every tile that its route needs.
  claim if result is :ready {
    every leg in corridor.route {
      every tile: Tile {
        if needs(leg, tile, corridor.grid) { holds_current(held, current, tile) }
      }
    }
  }

  // **Uncovered legs.** Otherwise it's told just the legs that lack one, in order.
  claim is_exact(result, corridor, held, current)

  var legs = List<Int>()
  for at, tiles in corridor.legs {
    if not tiles.all(tile => is_covered(held, current, tile)) { legs.push(at) }
  }

  if legs.is_empty() { :ready } else { :uncovered(legs) }
}

pub fn is_covered(held: Editions, current: Editions, tile: Tile) -> Bool {
  edition = current.get(tile) else return false
  held.get(tile) == edition
}
