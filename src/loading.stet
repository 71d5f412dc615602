// A session from its plan to its verdict.
import cores
import io
import ./corridor { Corridor }
import ./coverage { Edition, Editions, is_exact }
import ./checks
import ./gaps { Lacking, Reason }
import ./geometry { Tile }
import ./inventory { Inventory }
import ./library { Library }
import ./link { Ended, Link }
import ./outdated
import ./tries { Tries }
import ./wire { Refusal }

// How soon a revision on an earlier leg is noticed, while later ones are loading.
const look_back_period = 10s

pub type Loading {
  pub inventory: Inventory,
  pub readonly deadline: MonotonicTime,  // when the pad time is up
  pub readonly tries: Tries = Tries(),
}

// Whether this is a true record of what the drone has said.
pub spec fn Loading.follows(self, link: Link) -> Bool {
  @inventory.corridor.route == link.declared.route
    and @inventory.corridor.grid == link.grid
    and @inventory.capacity == link.declared.capacity
    and identical(@inventory.held, link.declared.held)
}

// `clears_outdated` is the option --discard-outdated.
pub fn run(take link: Link, library: Library, clears_outdated: Bool) {
  // With the option, outdated spares are discarded once, before any loading. Without it, they
  // aren't.
  claim outdated.discard.calls.size <= if clears_outdated { 1 } else { 0 }
  claim before Loading.serve(_, _, _) { not clears_outdated or outdated.discard returned _ }

  {
    var loading = accept_plan(edit link, library, clears_outdated) catch Refusal(reason) {
      return link.refuse(reason)
    }

    if clears_outdated { outdated.discard(edit loading, edit link, library) }
    loading.serve(edit link, library)
  } catch e {
    match e {
      Ended(_) | NoAnswer(_) => {}
    }
  }
}

// Answers checks until the drone asks for its first order.
fn accept_plan(edit link: Link, library: Library, clears_outdated: Bool) -> Loading {
  claim if succeeds { result.follows(link) }

  (given, first_check) = link.receive_plan()
  (grid, opened_at) = (link.grid, link.opened_at)
  loading = cores.compute(() => {
    corridor = Corridor.of(given.route, grid) catch _ { fail Refusal.too_large }
    Loading {
      inventory: Inventory(corridor, given.capacity, given.held),
      deadline: opened_at + given.pad_time,
    }
  }) else fail NoAnswer {}

  // Saying this first keeps the loop's proof quick.
  prove identical(loading.inventory.held, link.declared.held)
  var next = first_check
  while next is some(check) {
    invariant loading.follows(link)

    checks.answer(loading, edit link, library, check, counts_outdated: clears_outdated)
    next = link.wait_for_start()
  }

  loading
}

fn Loading.serve(edit self, edit link: Link, library: Library) fails Ended | NoAnswer {
  proved require @follows(link)

  loop {
    @load_in_order(edit link, library)
    if not @conclude(link, library) { continue }
    while link.wait_for_repeat() is some(check) {
      checks.answer(self, edit link, library, check, counts_outdated: false)
    }
  }
}

// Gives each tile a turn, beginning with the first leg's. Now and then it goes back over the
// earlier ones, so that a revision there doesn't wait until later legs have used up the time.
// forecast.stet rehearses this order, and has to change with it.
fn Loading.load_in_order(edit self, edit link: Link, library: Library) fails Ended | NoAnswer {
  proved require @follows(link)
  claim if succeeds { @follows(link) }

  tiles = @inventory.corridor.tiles.keys()
  var may_shrink = tiles.filter(tile => @inventory.needed.has(tile)).reversed()

  // Making room for a tile that's been given up on would reorder the loads by the drone's pace,
  // which no report can know, so a look back passes over it. This is taken just once because a
  // report is only made between rounds, and assumes that every transfer works. None speaks for a
  // round in which a tile is given up on, so that tile keeps its turn.
  given_up = @tries.only_given_up()
  var look_back_at = Clock.monotonic() + look_back_period
  for at, tile in tiles {
    @take_turn(edit link, library, tile, edit may_shrink)

    began = Clock.monotonic()
    if began < look_back_at { continue }
    for earlier in tiles[..=at] {
      if given_up.has_tried(earlier)
          and @look_at(library, earlier) is some(edition)
          and given_up.has_given_up(earlier, edition) {
        continue
      }

      @take_turn(edit link, library, earlier, edit may_shrink)
    }

    // However long the corridor is, most of the time goes to getting further along it.
    ended = Clock.monotonic()
    look_back_at = ended + max(look_back_period, (ended - began) * 4)
  }
}

// Loads the tile if it should be. `may_shrink` is a stack of the drone's copies. If the tile
// doesn't fit, those with smaller revisions are replaced first, or a later leg would get that room.
fn Loading.take_turn(
  edit self,
  edit link: Link,
  library: Library,
  tile: Tile,
  edit may_shrink: List<Tile>,
) fails Ended | NoAnswer {
  proved require @follows(link), @inventory.corridor.tiles.has(tile)
  claim if succeeds { @follows(link) }
  claim identical(@inventory.corridor, old @inventory.corridor)

  edition = @look_at(library, tile) else return
  while not @inventory.could_fit(tile, edition.size) and may_shrink.pop() is some(other) {
    revision = @look_at(library, other) else continue
    if revision.size < @inventory.size_of(other) { @load(edit link, library, other, revision) }
  }

  @load(edit link, library, tile, edition)
}

// Returns none if the time is up, or the tile can't be read. If it's a needed one, the survey in
// `conclude` logs that.
pub fn Loading.look_at(self, library: Library, tile: Tile) -> Edition? fails NoAnswer {
  if not @has_time() { return none }
  library.edition(tile) catch io.Error(_) { none }
}

// Sends the verdict, or returns false if there's more to load. Any tile may have been revised since
// the last survey, so every verdict needs one of its own, even one that's repeated.
fn Loading.conclude(self, link: Link, library: Library) -> Bool fails NoAnswer {
  proved require @follows(link)

  // The rule in main.stet rests on this.
  claim before Link.send(to, answer) {
    if answer is :verdict(_, verdict) {
      last Library.survey returned current and to.may_announce(verdict, current)
    }
  }

  // **Any verdict is exact for that survey,** which looked for every needed tile that the drone
  // has.
  claim before Link.send(_, answer) {
    if answer is :verdict(_, verdict) {
      last Library.survey(source, asked) returned current
        and source == library
        and @inventory.needed.all((tile, _) => asked.has(tile))
        and last coverage.judge returned verdict
        and is_exact(verdict, @inventory.corridor, @inventory.needed, current)
    }
  }

  // **A revised tile is loaded again.** There's no verdict while a tile that the drone lacks, or
  // has an older copy of, could still be loaded.
  claim before Link.send(_, _) {
    @has_run_out_of_time()
      or (last Library.survey(_, asked) returned current
        and asked == @inventory.corridor.tiles
        and every tile, edition in current { @is_settled(tile, edition) })
  }

  // Once the time is up, a tile that the drone lacks stays uncovered, whatever its file holds.
  tiles = if @has_time() { @inventory.corridor.tiles } else { Set.of(@inventory.needed.keys()) }
  current = library.survey(tiles)
  for tile, edition in current {
    invariant @has_run_out_of_time()
      or every seen, its in current { _rest.has(seen) or @is_settled(seen, its) }

    if @should_load(tile, edition) { return false }
  }

  verdict = coverage.judge(@inventory.corridor, @inventory.needed, current)
  link.announce(verdict)
  if link.drone.endpoint() is some(drone) {
    // The verdict has been sent, so it's logged even if the server is stopped during this.
    lacking = @find_lacking(library, tiles, current) catch NoAnswer(_) { Map() }
    Log.line(gaps.with_reasons("{drone}: {verdict}", lacking))
  }

  true
}

// `current` is from a survey of just the tiles in `surveyed`, which include all that the drone has.
fn Loading.find_lacking(self, library: Library, surveyed: Set<Tile>, current: Editions) -> Lacking
    fails NoAnswer {
  var lacking: Lacking = Map()
  for tile in @inventory.corridor.tiles {
    if not surveyed.has(tile) {
      lacking[tile] = @late_reason(library, tile) catch io.Error(_) { :no_copy }
    } else if not coverage.is_covered(@inventory.needed, current, tile) {
      edition = current.get(tile)
      is_given_up = edition is some(it) and @tries.has_given_up(tile, it)
      lacking[tile] = gaps.reason_for(@inventory, tile, edition?.size, is_given_up)
    }
  }

  lacking
}

// Once the time is up, hashing the rest of a corridor could hold up the session for minutes. So
// this goes by the file's size, unless the tile has been tried.
fn Loading.late_reason(self, library: Library, tile: Tile) -> Reason fails io.Error | NoAnswer {
  is_given_up = @tries.has_tried(tile) and @tries.has_given_up(tile, library.edition(tile))
  gaps.reason_for(@inventory, tile, library.size(tile), is_given_up)
}

// Whether the drone has this edition, or has no room for it, or it has been tried three times.
spec fn Loading.is_settled(self, tile: Tile, edition: Edition) -> Bool {
  @inventory.needed.get(tile) == edition
    or @inventory.needed_with(tile, edition.size) > @inventory.capacity
    or (@tries.tallies.get(tile) is some(past) and past.edition == edition and past.count >= 3)
}

pub spec fn Loading.has_run_out_of_time(self) -> Bool {
  any Clock.monotonic returned now { now >= @deadline }
}

// Whether the clock has said so, since the latest wait for the drone or for a tile's contents.
spec fn is_still_before(deadline: MonotonicTime) -> Bool {
  last Clock.monotonic returned now
    and now < deadline
    and after Link.receive returned _ { Clock.monotonic returned _ }
    and after Library.read returned _ { Clock.monotonic returned _ }
}

fn Loading.should_load(self, tile: Tile, edition: Edition) -> Bool {
  @inventory.needed.get(tile) != edition
    and @inventory.could_fit(tile, edition.size)
    and not @tries.has_given_up(tile, edition)
    and @has_time()
}

pub fn Loading.has_time(self) -> Bool { Clock.monotonic() < @deadline }

fn Loading.load(edit self, edit link: Link, library: Library, tile: Tile, expected: Edition)
    fails Ended | NoAnswer {
  proved require @follows(link), @inventory.corridor.tiles.has(tile)
  claim if succeeds { @follows(link) }
  claim identical(@inventory.corridor, old @inventory.corridor)

  // Tiles are only discarded here to make room for this one, at the size that was read.
  claim before Link.discard(_, tiles) {
    last Library.read(_, asked) returned found
      and last Inventory.remove_next_spares(_, wanted, size, _) returned gone
      and asked == tile
      and wanted == tile
      and size == found.edition.size
      and tiles == gone
  }

  // **Once the pad time is up, no new order loads a tile or makes room for one.**
  claim before Link.discard(_, _) { is_still_before(old @deadline) }
  claim before Link.load(_, _, _, _) { is_still_before(old @deadline) }

  if not @should_load(tile, expected) { return }
  snapshot = library.read(tile) catch io.Error(problem) {
    Log.line("a tile can't be sent: {problem}")
    return @tries.add(tile, expected)
  }

  // It may have been revised just now. If a try fails, the next comes before any later tile can
  // take the time or the room. Each turn gives one order, since the time may run out after any.
  while @should_load(tile, snapshot.edition) {
    invariant @follows(link) and identical(@inventory.corridor, old @inventory.corridor)

    spares =
      @inventory.remove_next_spares(tile, snapshot.edition.size, max_count: wire.max_discards)
    if spares.is_empty() {
      @tries.add(tile, snapshot.edition)
      @inventory.record(tile, link.load(tile, snapshot, @deadline))
    } else {
      link.discard(spares)
    }
  }
}
