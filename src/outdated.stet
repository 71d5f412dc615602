// What --discard-outdated does: finds the spares that differ from their files, and discards them.
import io
import ./coverage { Edition }
import ./declared
import ./geometry { Tile }
import ./library { Library }
import ./link { Ended, Link }
import ./loading { Loading }
import ./wire

// An outdated copy of a needed tile stays until loading replaces it, so this is only about spares.
pub fn discard(edit loading: Loading, edit link: Link, library: Library) fails Ended | NoAnswer {
  proved require loading.follows(link)
  claim if succeeds { loading.follows(link) }

  // **No current copy is discarded here.** The look found a file that differs from each one.
  claim before Link.send(_, answer) {
    answer is :discard(_, tiles) and every tile in tiles {
      any Library.edition(source, asked) returned ours {
        source == library
          and asked == tile
          and (old link.declared.held).get(tile) is some(its)
          and its != ours
      }
    }
  }

  // **No outdated spare is left,** unless the time ran out.
  claim if succeeds {
    loading.has_run_out_of_time() or every tile: Tile {
      if link.declared.held.get(tile) is some(its)
          and not loading.inventory.corridor.tiles.has(tile) {
        has_passed_look(library, tile, its)
      }
    }
  }

  outdated = find(loading, library)
  if not loading.has_time() { return }

  // Once these have begun, they all go, whatever the time.
  tiles = loading.inventory.remove_spares(outdated)
  spec var done = 0
  for batch in tiles.chunks(wire.max_discards) {
    invariant 0 <= done <= tiles.size
      and _rest.remaining() == tiles[done..].chunks(wire.max_discards).remaining()
    invariant identical(link.declared, (old link.declared).with_discards(tiles[..done]))

    link.discard(batch)
    proof declared.discards_join(old link.declared.held, tiles[..done], batch)
    spec done += batch.size
  }
}

// A spare of which the server has no current copy may have come from another depot, so it isn't
// outdated, and is nothing to log. Once the time is up, no more files are read.
pub fn find(loading: Loading, library: Library) -> Set<Tile> fails NoAnswer {
  claim if succeeds {
    every tile in result {
      any Library.edition(source, asked) returned ours {
        source == library
          and asked == tile
          and loading.inventory.held.get(tile) is some(its)
          and its != ours
      }
    }
  }

  claim if succeeds {
    loading.has_run_out_of_time() or every spare in loading.inventory.spare {
      result.has(spare.tile) or has_passed_look(library, spare.tile, spare.edition)
    }
  }

  var outdated = Set<Tile>()
  for at, spare in reverse loading.inventory.spare {  // That's the drone's order.
    invariant loading.has_run_out_of_time() or every seen in loading.inventory.spare[at..] {
      outdated.has(seen.tile) or has_passed_look(library, seen.tile, seen.edition)
    }

    if loading.look_at(library, spare.tile) is some(ours) and ours != spare.edition {
      outdated.add(spare.tile)
    }
  }

  outdated
}

// Whether a look found this same edition in the tile's file, or found no current copy.
spec fn has_passed_look(library: Library, tile: Tile, edition: Edition) -> Bool {
  Library.edition(library, tile) returned edition
    or Library.edition(library, tile) failed io.Error(_)
}
