// Gives a drone its verdict, and logs it with the reasons for any tiles that it lacks.
import io
import ./coverage { Edition, Editions, is_exact }
import ./gaps { Lacking, Reason }
import ./geometry { Tile }
import ./library { Library }
import ./link { Link }
import ./loading { Loading }

// Sends the verdict, or returns false if there's more to load. Any tile may have been revised since
// the last survey, so every verdict needs one of its own, even one that's repeated.
pub fn conclude(loading: Loading, link: Link, library: Library) -> Bool fails NoAnswer {
  proved require loading.follows(link)

  // The rule in main.stet rests on this.
  claim before Link.send(to, answer) {
    if answer is :verdict(_, verdict) {
      last Library.survey returned current and to.may_announce(verdict, current)
    }
  }

  // **Any verdict is exact for that survey,** which looked for every needed tile that the drone
  // has.
  claim before Link.send(_, answer) {
    if answer is :verdict(_, verdict) {
      last Library.survey(source, asked) returned current
        and source == library
        and loading.inventory.needed.all((tile, _) => asked.has(tile))
        and last coverage.judge returned verdict
        and is_exact(verdict, loading.inventory.corridor, loading.inventory.needed, current)
    }
  }

  // **A revised tile is loaded again.** There's no verdict while a tile that the drone lacks, or
  // has an older copy of, could still be loaded.
  claim before Link.send(_, _) {
    loading.has_run_out_of_time()
      or (last Library.survey(_, asked) returned current
        and asked == loading.inventory.corridor.tiles
        and every tile, edition in current { is_settled(loading, tile, edition) })
  }

  // Once the time is up, a tile that the drone lacks stays uncovered, whatever its file holds.
  tiles = if loading.has_time() {
    loading.inventory.corridor.tiles
  } else {
    Set.of(loading.inventory.needed.keys())
  }

  current = library.survey(tiles)
  for tile, edition in current {
    invariant loading.has_run_out_of_time()
      or every seen, its in current { _rest.has(seen) or is_settled(loading, seen, its) }

    if loading.should_load(tile, edition) { return false }
  }

  verdict = coverage.judge(loading.inventory.corridor, loading.inventory.needed, current)
  link.announce(verdict)
  if link.drone.endpoint() is some(drone) {
    // The verdict has been sent, so it's logged even if the server is stopped during this.
    lacking = find_reasons(loading, library, tiles, current) catch NoAnswer(_) { Map() }
    Log.line(gaps.with_reasons("{drone}: {verdict}", lacking))
  }

  true
}

// `current` is from a survey of just the tiles in `surveyed`, which include all that the drone has.
fn find_reasons(
  loading: Loading,
  library: Library,
  surveyed: Set<Tile>,
  current: Editions,
) -> Lacking fails NoAnswer {
  var lacking = gaps.find_lacking(loading.inventory, loading.tries, current)

  // A tile that the survey left out has been taken for missing, so it needs a look of its own.
  for tile in loading.inventory.corridor.tiles {
    if surveyed.has(tile) { continue }
    lacking[tile] = late_reason(loading, library, tile) catch io.Error(_) { :no_copy }
  }

  lacking
}

// Once the time is up, hashing the rest of a corridor could hold up the session for minutes. So
// this goes by the file's size, unless the tile has been tried.
fn late_reason(loading: Loading, library: Library, tile: Tile) -> Reason fails io.Error | NoAnswer {
  is_given_up =
    loading.tries.has_tried(tile) and loading.tries.has_given_up(tile, library.edition(tile))
  gaps.reason_for(loading.inventory, tile, library.size(tile), is_given_up)
}

// Whether the drone has this edition, or has no room for it, or it has been tried three times.
spec fn is_settled(loading: Loading, tile: Tile, edition: Edition) -> Bool {
  loading.inventory.needed.get(tile) == edition
    or loading.inventory.needed_with(tile, edition.size) > loading.inventory.capacity
    or (loading.tries.tallies.get(tile) is some(past)
      and past.edition == edition
      and past.count >= 3)
}
