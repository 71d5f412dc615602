// The folder of tiles. Tile (x, y) is the file X_Y.tile, and the operator may replace it at any
// time.
import cores
import file_details
import io
import sha256
import system { FileTime }
import tasks
import server/config
import server/slots
import ./coverage { Edition, Editions }
import ./geometry { Tile }
import ./hashes { Hashes, Stamp }

pub const max_tile_size = 16 << 20

// A file that's rewritten during this many reads counts as unreadable.
const max_interrupted_reads = 20

// A disk's clock may tick as slowly as every two seconds, and a second change within one tick
// needn't alter the file's stamp. So a hash isn't remembered until its file has been left alone for
// longer.
const settling_time = 3s

fn has_settled(changed: FileTime, now: Moment) -> Bool {
  changed < FileTime.of(now - settling_time)
}

pub data Library { folder: Path }

// A tile as it was at one moment, so that its fragments never mix two revisions.
pub data Snapshot { edition: Edition, bytes: List<u8> }

// **The server's own shortage of open files never counts as a missing tile.** Callers take any
// io.Error from here to mean that there's no current copy.
spec fn is_about_the_file(problem: io.Error) -> Bool { problem.reason is not :too_many }

// Looks at every one of these tiles' files. One that can't be read is left out, as if it were
// missing.
pub fn Library.survey(self, tiles: Set<Tile>) -> Editions fails NoAnswer {
  claim if succeeds {
    every tile: Tile {
      if result.get(tile) is some(edition) {
        tiles.has(tile) and Library.edition(self, tile) returned edition
      } else {
        not tiles.has(tile) or Library.edition(self, tile) failed io.Error(_)
      }
    }
  }

  var current: Editions = Map(), first_problem: io.Error? = none
  for tile in tiles {
    current[tile] = @edition(tile) catch io.Error(problem) {
      if first_problem is none { first_problem = problem }
      continue
    }
  }

  if first_problem is some(problem) {
    Log.line("{tiles.size - current.size} of a route's tiles can't be read, such as {problem}")
  }

  current
}

// Only reads the file if it has changed, or its hash has been forgotten. Sessions that ask at once
// take turns, so that the first one's hash serves them all.
pub fn Library.edition(self, tile: Tile) -> Edition fails io.Error | NoAnswer {
  claim if fails io.Error(problem) { is_about_the_file(problem) }

  @retrying(tile, () => {
    if @remembered(tile) is some(edition) { return edition }

    slots.run_when_free("tile {tile}", () => 1, forever, () => {
      @remembered(tile) else @read_once(tile).edition
    }) else fail NoAnswer {}
  })
}

// The size that `edition` would give, without reading the file.
pub fn Library.size(self, tile: Tile) -> u32 fails io.Error | NoAnswer {
  claim if fails io.Error(problem) { is_about_the_file(problem) }

  @retrying(tile, () => {
    file = file_details.open_regular_file(@path(tile))
    as_tile_size(file_details.metadata_of(file).size, file)
  })
}

// A tile has from 1 byte to 16 MiB. An empty file is most likely one that's about to be written.
fn as_tile_size(size: Int, file: io.File) -> u32 fails io.Error {
  if size == 0 { fail file.error(:missing) }
  if size > max_tile_size { fail file.error(:too_large) }
  u32(size)
}

fn Library.remembered(self, tile: Tile) -> Edition? fails io.Error {
  path = @path(tile)
  stamp = Stamp.of(file_details.metadata(path, true) else fail io.error(path, :missing))
  Hashes.find(tile, stamp)
}

pub fn Library.read(self, tile: Tile) -> Snapshot fails io.Error | NoAnswer {
  claim if succeeds { result.edition.size == result.bytes.size }
  claim if succeeds { result.edition.sha256 == sha256.sha256(result.bytes) }
  claim if fails io.Error(problem) { is_about_the_file(problem) }

  @retrying(tile, () => @read_once(tile))
}

// A look can fail though the tile isn't missing, if it meets a revision or the server is short of
// open files. Then this makes it again.
fn Library.retrying<T>(self, tile: Tile, look: fn() -> T fails io.Error | NoAnswer) -> T
    fails io.Error | NoAnswer {
  var interrupted = 0, misses = Misses {}
  loop {
    if not tasks.yield_now() { fail NoAnswer {} }
    return look() catch io.Error(problem) {
      match problem.reason {
        :too_many => pause(10ms)  // Other sessions are about to close theirs.
        :changed => {
          interrupted += 1
          if interrupted == max_interrupted_reads { fail problem }
          pause(50ms)
        }
        :denied | :missing => {
          entry = entry_at(@path(tile))
          misses = misses.with_one_more(entry)
          if misses.count >= misses_to_believe(entry) { fail problem }
        }
        else => fail problem
      }

      continue
    }
  }
}

// What the folder has under a tile's name, without following a link.
type Entry = gone | unknown | present(Stamp)

fn entry_at(path: Path) -> Entry {
  found = file_details.metadata(path, follow: false) catch _ { return :unknown }
  if found is some(metadata) { :present(Stamp.of(metadata)) } else { :gone }
}

// How many looks in a row have failed to find a file, while its entry had this stamp.
data Misses { count: Int = 0, stamp: Stamp? = none }

// The count starts again if the entry has been replaced.
fn Misses.with_one_more(self, entry: Entry) -> Misses {
  match entry {
    :present(stamp) if @stamp != stamp => Misses { count: 1, stamp }
    else => Misses { ..self, count: @count + 1 }
  }
}

// Links are followed a step at a time, so a file can be denied or missing just because one was
// replaced between two steps. A second miss with the same stamp rules that out. With no stamp, or
// one that's too new to be trusted, it takes many.
fn misses_to_believe(entry: Entry) -> Int {
  match entry {
    :gone => 1
    :present(stamp) if has_settled(stamp.changed, Clock.now()) => 2
    :present(_) | :unknown => 20
  }
}

fn pause(time: Duration) fails NoAnswer {
  if tasks.sleep(time) is not :woke { fail NoAnswer {} }
}

fn Library.read_once(self, tile: Tile) -> Snapshot fails io.Error | NoAnswer {
  opened_at = Clock.now()
  file = file_details.open_regular_file(@path(tile))
  stamp = Stamp.of(file_details.metadata_of(file))

  // Hashes can be worked out again, so they give way to a tile that wouldn't fit beside them.
  if not config.has_memory_for_growth(min(stamp.size, max_tile_size)) { Hashes.forget_all() }

  bytes = file.fail_if_changed(() => file.read_all(max_tile_size)) catch problem {
    if tasks.is_canceled() { fail NoAnswer {} }  // That says nothing about the file.
    fail problem
  }

  size = as_tile_size(bytes.size, file)
  hash = cores.compute(() => sha256.sha256(bytes)) else fail NoAnswer {}
  edition = Edition { size, sha256: hash }
  if has_settled(stamp.changed, opened_at) { Hashes.remember(tile, stamp, edition) }

  Snapshot { edition, bytes }
}

fn Library.path(self, tile: Tile) -> Path { "{@folder}/{tile.x}_{tile.y}.tile" }
