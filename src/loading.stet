// Loads a drone with the tiles that it lacks, and has it discard spares to make room for them.
import io
import ./coverage { Edition }
import ./geometry { Tile }
import ./inventory { Inventory }
import ./library { Library }
import ./link { Ended, Link }
import ./tries { Tries }
import ./turns { Loader, Round }
import ./wire

// How soon a revision on an earlier leg is noticed, while later ones are loading.
const look_back_period = 10s

// What a session goes by once it has the drone's plan.
pub type Loading {
  pub inventory: Inventory,
  pub readonly deadline: MonotonicTime,  // when the pad time is up
  pub readonly tries: Tries = Tries(),
}

pub fn Loading.new(take inventory: Inventory, deadline: MonotonicTime) -> Loading {
  Loading { inventory, deadline }
}

Loading is Loader {
  fn inventory_now(self) -> read Inventory { @inventory }
}

// Whether this is a true record of what the drone has said.
pub spec fn Loading.follows(self, link: Link) -> Bool {
  @inventory.corridor.route == link.declared.route
    and @inventory.corridor.grid == link.grid
    and @inventory.capacity == link.declared.capacity
    and identical(@inventory.held, link.declared.held)
}

// Gives each tile a turn. Now and then it goes back over the earlier ones, so that a revision there
// doesn't wait until later legs have used up the time.
pub fn Loading.load_in_order(edit self, edit link: Link, library: Library) fails Ended | NoAnswer {
  proved require @follows(link)
  claim if succeeds { @follows(link) }

  tiles = turns.in_order(@inventory)
  var round = Round(@inventory)

  // Making room for a tile that's been given up on would reorder the loads by the drone's pace,
  // which no report can know, so a look back passes over it. This is taken just once because a
  // report is only made between rounds, and assumes that every transfer works. None speaks for a
  // round in which a tile is given up on, so that tile keeps its turn.
  given_up = @tries.only_given_up()
  var look_back_at = Clock.monotonic() + look_back_period
  for at, tile in tiles {
    invariant @follows(link) and identical(@inventory.corridor, old @inventory.corridor)

    @take_turn(edit link, library, tile, edit round)

    began = Clock.monotonic()
    if began < look_back_at { continue }
    for earlier in tiles[..=at] {
      // The prover can find this, but only by a long search.
      invariant @follows(link) and identical(@inventory.corridor, old @inventory.corridor)

      if given_up.has_tried(earlier)
          and @look_at(library, earlier) is some(edition)
          and given_up.has_given_up(earlier, edition) {
        continue
      }

      @take_turn(edit link, library, earlier, edit round)
    }

    // However long the corridor is, most of the time goes to getting further along it.
    ended = Clock.monotonic()
    look_back_at = ended + max(look_back_period, (ended - began) * 4)
  }
}

fn Loading.take_turn(edit self, edit link: Link, library: Library, tile: Tile, edit round: Round)
    fails Ended | NoAnswer {
  proved require @follows(link), @inventory.corridor.tiles.has(tile)
  claim if succeeds { @follows(link) }
  claim identical(@inventory.corridor, old @inventory.corridor)

  round.take_turn(
    edit self,
    tile,
    (loading, next) => loading.look_at(library, next),
    (edit loading, next, edition) => loading.load(edit link, library, next, edition),
  )
}

// Returns none if the time is up, or the tile can't be read. If it's a needed one, the survey in
// `verdicts.conclude` logs that.
pub fn Loading.look_at(self, library: Library, tile: Tile) -> Edition? fails NoAnswer {
  if not @has_time() { return none }
  library.edition(tile) catch io.Error(_) { none }
}

pub spec fn Loading.has_run_out_of_time(self) -> Bool {
  any Clock.monotonic returned now { now >= @deadline }
}

// Whether the clock has said so, since the latest wait for the drone or for a tile's contents.
spec fn is_still_before(deadline: MonotonicTime) -> Bool {
  last Clock.monotonic returned now
    and now < deadline
    and after Link.receive returned _ { Clock.monotonic returned _ }
    and after Library.read returned _ { Clock.monotonic returned _ }
}

pub fn Loading.should_load(self, tile: Tile, edition: Edition) -> Bool {
  turns.should_load(@inventory, @tries, tile, edition) and @has_time()
}

pub fn Loading.has_time(self) -> Bool { Clock.monotonic() < @deadline }

fn Loading.load(edit self, edit link: Link, library: Library, tile: Tile, expected: Edition)
    fails Ended | NoAnswer {
  proved require @follows(link), @inventory.corridor.tiles.has(tile)
  claim if succeeds { @follows(link) }
  claim identical(@inventory.corridor, old @inventory.corridor)

  // Tiles are only discarded here to make room for this one, at the size that was read.
  claim before Link.discard(_, tiles) {
    last Library.read(_, asked) returned found
      and last Inventory.remove_next_spares(_, wanted, size, _) returned gone
      and asked == tile
      and wanted == tile
      and size == found.edition.size
      and tiles == gone
  }

  // **Once the pad time is up, no new order loads a tile or makes room for one.**
  claim before Link.discard(_, _) { is_still_before(old @deadline) }
  claim before Link.load(_, _, _, _) { is_still_before(old @deadline) }

  // The rule on verdicts in main.stet rests on this.
  claim before Link.send(_, answer) { answer is not :verdict(_, _) }

  if not @should_load(tile, expected) { return }
  snapshot = library.read(tile) catch io.Error(problem) {
    Log.line("a tile can't be sent: {problem}")
    return @tries.add(tile, expected)
  }

  // It may have been revised just now. If a try fails, the next comes before any later tile can
  // take the time or the room. Each pass gives one order, since the time may run out after any.
  while @should_load(tile, snapshot.edition) {
    invariant @follows(link) and identical(@inventory.corridor, old @inventory.corridor)

    spares =
      @inventory.remove_next_spares(tile, snapshot.edition.size, max_count: wire.max_discards)
    if spares.is_empty() {
      @tries.add(tile, snapshot.edition)
      @inventory.record(tile, link.load(tile, snapshot, @deadline))
    } else {
      link.discard(spares)
    }
  }
}
