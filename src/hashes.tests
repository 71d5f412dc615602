import ./samples { edition, tile }

fn stamp(inode: Int) -> Stamp {
  time = FileTime.from_seconds(0)
  Stamp { device: 0, inode, size: 1, modified: time, changed: time }
}

// Returns true if that revision of the tile was remembered. Otherwise it is now.
fn Known.look(edit self, x: Int, revision: u8 = 1) -> Bool {
  if @find(tile(i32(x)), stamp(revision)) is some(found) {
    expect found == edition(u32(x), revision)
    return true
  }

  @remember(tile(i32(x)), stamp(revision), edition(u32(x), revision))
  false
}

type Column = Int where 0 <= it <= 5
type Revision = u8 where it <= 1
type Step = look(Column, Revision) | forget_all

test "whatever is looked at, what's found is right, and just as many are kept as fit" (
  steps: List<Step>,
) {
  var known = new(3 * bytes_per_hash), seen = Set<Column>()
  for step in steps {
    match step {
      :look(x, revision) => {
        _ = known.look(x, revision)
        expect known.look(x, revision)
        seen.add(x)
      }
      :forget_all => {
        known.forget_all()
        seen = Set()
      }
    }

    expect known.tiles.size == min(seen.size, 3) and known.line.size == known.tiles.size
  }
}

test "new tiles displace old ones, and not those that the same survey has used" {
  var known = new(100 * bytes_per_hash)
  for x in 0..100 { _ = known.look(x) }

  survey = List.filled_by(50, at => if at < 25 { at } else { 100 + at })
  for x in survey { expect known.look(x) == (x < 25) }
  for x in survey { expect known.look(x) }
}
