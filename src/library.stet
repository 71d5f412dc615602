// The folder of tiles. Tile (x, y) is the file X_Y.tile, and the operator may replace it at any
// time.
import cores
import file_details
import io
import sha256
import system { FileTime }
import tasks
import server/config
import server/slots
import ./coverage { Edition, Editions }
import ./geometry { Tile }
import ./hashes { Hashes, Stamp }

pub const max_tile_size = 16 << 20
const max_reads = 20

// A disk's clock may tick as slowly as every two seconds, and a second change within one tick
// needn't alter the file's stamp. So a hash isn't remembered until its file has been left alone for
// longer.
const settling_time = 3s

pub data Library { folder: Path }

// A tile as it was at one moment, so that its fragments never mix two revisions.
pub data Snapshot { edition: Edition, bytes: List<u8> }

// Looks at every one of these tiles' files. One that can't be read is left out, as if it were
// missing.
pub fn Library.survey(self, tiles: Set<Tile>) -> Editions fails NoAnswer {
  claim if succeeds {
    every tile: Tile {
      if result.get(tile) is some(edition) {
        tiles.has(tile) and Library.edition(self, tile) returned edition
      } else {
        not tiles.has(tile) or Library.edition(self, tile) failed io.Error(_)
      }
    }
  }

  var current: Editions = Map(), first_problem: io.Error? = none
  for tile in tiles {
    current[tile] = @edition(tile) catch io.Error(problem) {
      if first_problem is none { first_problem = problem }
      continue
    }
  }

  if first_problem is some(problem) {
    Log.line("{tiles.size - current.size} of a route's tiles can't be read, such as {problem}")
  }

  current
}

// Only reads the file if it has changed, or its hash has been forgotten. Sessions that ask at once
// take turns, so that the first one's hash serves them all.
pub fn Library.edition(self, tile: Tile) -> Edition fails io.Error | NoAnswer {
  if not tasks.yield_now() { fail NoAnswer {} }
  if @remembered(tile) is some(edition) { return edition }

  found = slots.run_when_free("tile {tile}", () => 1, forever, () => {
    @remembered(tile) else @read_once(tile).edition
  }) catch io.Error { reason: :changed, .. } {
    return @read(tile).edition  // This may wait for the file's writer, so it doesn't hold the turn.
  }

  found else fail NoAnswer {}
}

// The size that `edition` would give, without reading the file.
pub fn Library.size(self, tile: Tile) -> u32 fails io.Error | NoAnswer {
  if not tasks.yield_now() { fail NoAnswer {} }
  file = file_details.open_regular_file(@path(tile))
  size = file_details.metadata_of(file).size
  if size == 0 { fail file.error(:missing) }
  if size > max_tile_size { fail file.error(:too_large) }
  u32(size)
}

fn Library.remembered(self, tile: Tile) -> Edition? fails io.Error {
  path = @path(tile)
  stamp = Stamp.of(file_details.metadata(path, true) else fail io.error(path, :missing))
  Hashes.find(tile, stamp)
}

// A file that changes as it's read has been revised, and isn't missing, so this reads it again.
pub fn Library.read(self, tile: Tile) -> Snapshot fails io.Error | NoAnswer {
  claim if succeeds { result.edition.size == result.bytes.size }
  claim if succeeds { result.edition.sha256 == sha256.sha256(result.bytes) }

  for _ in 1..max_reads {
    return @read_once(tile) catch io.Error { reason: :changed, .. } {
      if tasks.sleep(50ms) is not :woke { fail NoAnswer {} }
      continue
    }
  }

  @read_once(tile)
}

fn Library.read_once(self, tile: Tile) -> Snapshot fails io.Error | NoAnswer {
  opened_at = Clock.now()
  file = file_details.open_regular_file(@path(tile))
  stamp = Stamp.of(file_details.metadata_of(file))

  // Hashes can be worked out again, so they give way to a tile that wouldn't fit beside them.
  if not config.has_memory_for_growth(min(stamp.size, max_tile_size)) { Hashes.forget_all() }

  bytes = file.fail_if_changed(() => file.read_all(max_tile_size)) catch problem {
    if tasks.is_canceled() { fail NoAnswer {} }  // That says nothing about the file.
    fail problem
  }

  // An empty file is most likely one that's about to be written.
  if bytes.is_empty() { fail file.error(:missing) }

  hash = cores.compute(() => sha256.sha256(bytes)) else fail NoAnswer {}
  edition = Edition { size: u32(bytes.size), sha256: hash }
  if stamp.changed < FileTime.of(opened_at - settling_time) {
    Hashes.remember(tile, stamp, edition)
  }

  Snapshot { edition, bytes }
}

fn Library.path(self, tile: Tile) -> Path { "{@folder}/{tile.x}_{tile.y}.tile" }
