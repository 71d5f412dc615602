// Says why a drone lacks the tiles that it does, and which parts of its route need them.
import ./corridor { Corridor, Leg, needs }
import ./coverage { Editions, holds_current }
import ./geometry { Grid, Point, Tile, Triangle, is_near }
import ./inventory { Inventory }
import ./tries { Tries }
import ./turns

pub table Reason | code: u8 {
  no_copy        | 1
  no_room        | 2
  given_up       | 3
  no_time        | 4
}

// The corridor's tiles of which a drone has no current copy, with the earlier legs' first.
pub type Lacking = Map<Tile, Reason>

// What a drone lacks once nothing more can be loaded, for a report or for the log.
pub fn find_lacking(inventory: Inventory, tries: Tries, current: Editions) -> Lacking {
  claim every tile in inventory.corridor.tiles {
    result.has(tile) or holds_current(inventory.needed, current, tile)
  }

  claim every tile, reason in result {
    (reason is :no_copy) == not current.has(tile)
      and if reason is :no_time {
        inventory.corridor.tiles.has(tile)
          and turns.should_load(inventory, tries, tile, current[tile])
      }
  }

  var lacking: Lacking = Map()
  for tile in inventory.corridor.tiles {
    if coverage.is_covered(inventory.needed, current, tile) { continue }
    edition = current.get(tile)
    is_given_up = edition is some(it) and tries.has_given_up(tile, it)
    lacking[tile] = reason_for(inventory, tile, edition?.size, is_given_up)
  }

  lacking
}

// Why a tile is lacking once nothing more can be loaded. `size` is that of the server's copy.
pub fn reason_for(inventory: Inventory, tile: Tile, size: u32?, is_given_up: Bool) -> Reason {
  bytes = size else return :no_copy
  if not inventory.could_fit(tile, bytes) { return :no_room }
  if is_given_up { :given_up } else { :no_time }
}

// In place of a spot's number, for a tile that's within the margin of the leg itself.
const whole_leg: u8 = 255

// Legs and their spots are numbered from 0.
pub data Gap { leg: u16, spot: u8, tile: Tile, reason: Reason }

pub spec fn has_gap(found: [Gap], leg: Int, tile: Tile) -> Bool {
  any gap in found { gap.leg == leg and gap.tile == tile }
}

// Sorted by leg, spot, x and y.
pub fn locate(corridor: Corridor, lacking: Lacking) -> List<Gap> {
  claim every gap in result { lacking.get(gap.tile) == gap.reason }
  claim every at, leg in corridor.route {
    every tile: Tile {
      if needs(leg, tile, corridor.grid) and lacking.has(tile) { has_gap(result, at, tile) }
    }
  }

  var found = List<Gap>()
  for at, leg in corridor.route {
    if corridor.legs[at].any(tile => lacking.has(tile)) {
      found.append(gaps_on(leg, u16(at), corridor.grid, lacking))
    }
  }

  found
}

fn gaps_on(leg: Leg, number: u16, grid: Grid, lacking: Lacking) -> List<Gap> {
  claim every gap in result { lacking.get(gap.tile) == gap.reason }
  claim every tile: Tile {
    if needs(leg, tile, grid) and lacking.has(tile) { has_gap(result, number, tile) }
  }

  on_leg = Set.of(tiles_toward(leg, leg.to, grid))
  var found = List<Gap>()
  for tile in on_leg {
    reason = lacking.get(tile) else continue
    found.push(Gap { leg: number, spot: whole_leg, tile, reason })
  }

  for at, spot in leg.spots {
    invariant every each: Tile {
      if lacking.has(each)
          and (on_leg.has(each) or any done in leg.spots[..at] {
            is_near(Triangle { a: leg.from, b: leg.to, c: done }, each, grid)
          }) {
        has_gap(found, number, each)
      }
    }

    spec earlier = found
    tiles = tiles_toward(leg, spot, grid)
    for index, tile in tiles {
      invariant every each: Tile {
        if has_gap(earlier, number, each) or (lacking.has(each) and tiles[..index].has(each)) {
          has_gap(found, number, each)
        }
      }

      reason = lacking.get(tile) else continue
      if not on_leg.has(tile) { found.push(Gap { leg: number, spot: u8(at), tile, reason }) }
    }
  }

  found.sort_by(gap => (gap.spot, gap.tile.x, gap.tile.y))
  found
}

// The tiles for the paths from a leg to one of its spots, or with its own end, for the leg itself.
fn tiles_toward(leg: Leg, end: Point, grid: Grid) -> List<Tile> {
  claim every tile: Tile {
    if is_near(Triangle { a: leg.from, b: leg.to, c: end }, tile, grid) { result.has(tile) }
  }

  triangle = Triangle { a: leg.from, b: leg.to, c: end }
  geometry.tiles_near(triangle, grid, corridor.max_tiles) catch _ {
    panic("the whole corridor is within the limit")
  }
}

// Adds how many tiles have each reason, and the first of them, to a verdict's line in the log.
pub fn with_reasons(take line: LogLine, lacking: Lacking) -> LogLine {
  for reason in Reason.all {
    tiles = lacking.keys().filter(tile => lacking[tile] == reason)
    first = tiles.first() else continue
    line.add("; {reason.words()}: {tiles.size} ")
    line.add(if tiles.size == 1 { "tile" } else { "tiles" })
    line.add(", such as ({first.x}, {first.y})")
  }

  line
}

table Reason.words(self) -> LogLine {
  :no_copy  => "no current copy"
  :no_room  => "no room"
  :given_up => "tried three times"
  :no_time  => "pad time up"
}
