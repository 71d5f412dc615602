// The hashes of the files that have been read, which all sessions share. Only so many are kept.
import system { FileTime }
import unix
import ./coverage { Edition }
import ./geometry { Tile }

// About what it takes to remember one file. std's Lru takes nearly 200, and then 100,000
// wouldn't fit in 64 MB beside the largest plan.
const bytes_per_hash = 128

// Unlike `modified`, `changed` can't be set back by a tool such as `cp -p`.
pub data Stamp { device: Int, inode: Int, size: Int, modified: FileTime, changed: FileTime }

pub fn Stamp.of(file: unix.Metadata) -> Stamp {
  Stamp {
    device: file.device,
    inode: file.inode,
    size: file.size,
    modified: file.modified,
    changed: file.changed,
  }
}

data Entry { stamp: Stamp, edition: Edition, was_used: Bool = false }

pub type Known {
  max_tiles: Int,
  tiles: Map<Tile, Entry> = Map(),
  line: Deque<Tile> = Deque(),  // the keys of `tiles`, of which the first is the next to go
}

pub shared port Hashes = Known { find, remember, forget_all }

pub fn new(max_bytes: Int) -> Known { Known { max_tiles: max_bytes / bytes_per_hash } }

// Returns none unless the file is just as it was when it was last read.
fn Known.find(edit self, tile: Tile, stamp: Stamp) -> Edition? {
  edit entry = try @tiles.get(tile)
  entry.was_used = true
  if entry.stamp == stamp { entry.edition } else { none }
}

fn Known.remember(edit self, tile: Tile, stamp: Stamp, edition: Edition) {
  if not @tiles.has(tile) {
    // One that's been used since it joined the line goes to the back again.
    while @tiles.size >= @max_tiles and @line.pop_front() is some(first) {
      if replace(edit @tiles[first].was_used, false) {
        @line.push_back(first)
      } else {
        _ = @tiles.swap_remove(first)
      }
    }

    @line.push_back(tile)
  }

  @tiles[tile] = Entry { stamp, edition }
}

// This frees their memory too.
fn Known.forget_all(edit self) { self = Known { max_tiles: @max_tiles } }
