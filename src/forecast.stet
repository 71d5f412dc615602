// Works out what loading would do, by rehearsing it on a copy of the drone's inventory.
import ./corridor { needs }
import ./coverage { Edition, Editions, holds_current }
import ./gaps { Gap, has_gap }
import ./geometry { Tile }
import ./inventory { Inventory }
import ./tries { Tries }
import ./turns { Loader, Round }

pub data Report { loads: Int, bytes: Int, discards: Int, gaps: List<Gap> }

type Rehearsal {
  inventory: Inventory,
  current: read Editions,
  tries: read Tries,
  loads: Int = 0,
  bytes: Int = 0,
  discards: Int = 0,
}
  claim every method {
    identical(@inventory.corridor, old @inventory.corridor)
      and identical(@current, old @current)
      and identical(@tries, old @tries)
      and @loads >= old @loads
      and (@loads > old @loads or identical(@inventory.needed, old @inventory.needed))
  }

Rehearsal is Loader {
  fn inventory_now(self) -> read Inventory { @inventory }
}

// `current` is from a survey of the whole corridor. `outdated` has the spares that would be
// discarded before any load.
pub fn report(
  inventory: Inventory,
  current: Editions,
  tries: Tries,
  has_time: Bool,
  outdated: Set<Tile> = Set(),
) -> Report {
  // **No bad news is hidden.** A needed tile is a gap on its leg if the server lacks it, or if the
  // drone does and there's nothing to load.
  claim every at, leg in inventory.corridor.route {
    every tile: Tile {
      if needs(leg, tile, inventory.corridor.grid) and not has_gap(result.gaps, at, tile) {
        current.has(tile) and (result.loads > 0 or holds_current(inventory.needed, current, tile))
      }
    }
  }

  // A gap only blames the server's copy, or the time, if that's at fault.
  claim every gap in result.gaps {
    (gap.reason is :no_copy) == not current.has(gap.tile)
      and not (has_time and gap.reason is :no_time)
  }

  claim if not has_time {
    result.loads == 0 and result.bytes == 0 and result.discards == 0
  }

  var rehearsal = Rehearsal { inventory, current, tries }
  if has_time and not outdated.is_empty() { rehearsal.discard_outdated(outdated) }
  while has_time and rehearsal.has_more_to_load() {
    invariant identical(rehearsal.inventory.corridor, inventory.corridor)
      and identical(rehearsal.current, current)
      and identical(rehearsal.tries, tries)
    invariant rehearsal.loads > 0
      or (rehearsal.loads == 0 and identical(rehearsal.inventory.needed, inventory.needed))

    rehearsal.load_in_order()
  }

  Report {
    loads: rehearsal.loads,
    bytes: rehearsal.bytes,
    discards: rehearsal.discards,
    gaps: gaps.locate(inventory.corridor, gaps.find_lacking(rehearsal.inventory, tries, current)),
  }
}

fn Rehearsal.discard_outdated(edit self, outdated: Set<Tile>) {
  @discards += @inventory.remove_spares(outdated).size
}

fn Rehearsal.has_more_to_load(self) -> Bool {
  @inventory.corridor.tiles.any(
    tile => @current.get(tile) is some(edition)
      and turns.should_load(@inventory, @tries, tile, edition)
  )
}

fn Rehearsal.load_in_order(edit self) {
  var round = Round(@inventory)
  for tile in turns.in_order(@inventory) {
    round.take_turn(
      edit self,
      tile,
      (rehearsal, next) => rehearsal.current.get(next),
      (edit rehearsal, next, edition) => rehearsal.load(next, edition),
    )
  }
}

fn Rehearsal.load(edit self, tile: Tile, edition: Edition) {
  proved require @inventory.corridor.tiles.has(tile)

  if not turns.should_load(@inventory, @tries, tile, edition) { return }
  @discards += @inventory.remove_next_spares(tile, edition.size).size
  @inventory.record(tile, edition)
  @loads += 1
  @bytes += edition.size
}
