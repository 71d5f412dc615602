// Finds the tiles that are within a margin of a triangle. The arithmetic is exact, so a tile that's
// just at the margin, even by a corner, is always found.
part proofs/geometry

pub const max_coordinate = 30_000_000

// In meters, on the flat grid that the tiles are cut from.
pub type Coordinate = Int where -max_coordinate <= it <= max_coordinate
pub type TileSize = Int where 1 <= it <= 1_000_000
pub type Margin = Int where 0 <= it <= 1_000_000

pub data Point { x: Coordinate, y: Coordinate }

// It may be as thin as a line or a point.
pub data Triangle { a: Point, b: Point, c: Point }

// The square from (x, y) to (x + 1, y + 1) times the tile size, including its edges and corners.
pub data Tile { x: i32, y: i32 }

pub data Grid { tile_size: TileSize, margin: Margin }

// A point of a triangle, and a point of the map. Both may have any fractions as coordinates: the
// first is the average of the triangle's corners with these weights, and the second is (x, y)
// divided by the total weight.
pub spec data PointPair { a: Int, b: Int, c: Int, x: Int, y: Int }

// Whether one of the points is in the triangle, the other is in the tile, and they're no more than
// the margin apart.
pub spec fn shows_near(pair: PointPair, triangle: Triangle, tile: Tile, grid: Grid) -> Bool {
  total = pair.a + pair.b + pair.c
  dx = pair.x - (pair.a * triangle.a.x + pair.b * triangle.b.x + pair.c * triangle.c.x)
  dy = pair.y - (pair.a * triangle.a.y + pair.b * triangle.b.y + pair.c * triangle.c.y)
  pair.a >= 0
    and pair.b >= 0
    and pair.c >= 0
    and total > 0
    and total * (tile.x * grid.tile_size) <= pair.x <= total * ((tile.x + 1) * grid.tile_size)
    and total * (tile.y * grid.tile_size) <= pair.y <= total * ((tile.y + 1) * grid.tile_size)
    and dx * dx + dy * dy <= (total * grid.margin) * (total * grid.margin)
}

pub spec fn is_near(triangle: Triangle, tile: Tile, grid: Grid) -> Bool {
  opaque
  any pair: PointPair { shows_near(pair, triangle, tile, grid) }
}

// The definition does count a tile that only has its corner within the margin.
pub proof fn a_corner_is_enough(triangle: Triangle, tile: Tile, grid: Grid, x: Int, y: Int) {
  require x == tile.x * grid.tile_size or x == (tile.x + 1) * grid.tile_size
  require y == tile.y * grid.tile_size or y == (tile.y + 1) * grid.tile_size

  spec dx = x - triangle.a.x
  spec dy = y - triangle.a.y

  require dx * dx + dy * dy <= grid.margin * grid.margin

  claim is_near(triangle, tile, grid)

  prove shows_near(PointPair { a: 1, b: 0, c: 0, x, y }, triangle, tile, grid)
}

pub data TooManyTiles {}

// Returns each tile once, or fails if there are more than `limit`.
pub fn tiles_near(triangle: Triangle, grid: Grid, limit: Int) -> List<Tile> fails TooManyTiles {
  claim if succeeds {
    every tile: Tile {
      if is_near(triangle, tile, grid) { result.has(tile) }
    }
  }

  var found = List<Tile>()
  block = block_around(triangle, grid)
  search(triangle, grid, block, limit, edit found)
  found
}

// A rectangle of tiles, up to and including those at `east` and `north`.
data Block { west: i32, south: i32, east: i32, north: i32 } where west <= east, south <= north

spec fn Block.has(self, tile: Tile) -> Bool {
  @west <= tile.x <= @east and @south <= tile.y <= @north
}

fn block_around(triangle: Triangle, grid: Grid) -> Block {
  claim every tile: Tile {
    if is_near(triangle, tile, grid) { result.has(tile) }
  } by {
    near_tile_is_within_bounds(triangle, tile, grid)
  }

  Triangle { a, b, c } = triangle
  (west, east) = tile_range(min(a.x, min(b.x, c.x)), max(a.x, max(b.x, c.x)), grid)
  (south, north) = tile_range(min(a.y, min(b.y, c.y)), max(a.y, max(b.y, c.y)), grid)
  Block { west, south, east, north }
}

// Along one axis, the first and last tiles that are within the margin of `low..=high`. A point on a
// border is in the tiles on both sides of it.
fn tile_range(low: Coordinate, high: Coordinate, grid: Grid) -> (i32, i32) {
  claim result.0 * grid.tile_size < low - grid.margin
  claim (result.1 + 1) * grid.tile_size > high + grid.margin

  first = (low - grid.margin - 1).floor_div(grid.tile_size)
  last = (high + grid.margin).floor_div(grid.tile_size)
  (i32(first), i32(last))
}

// Keeps halving the blocks that aren't clear of the triangle, so that the work depends on the
// number of tiles found, and not on the area that a long diagonal spans.
fn search(triangle: Triangle, grid: Grid, block: Block, limit: Int, edit found: List<Tile>)
    fails TooManyTiles {
  claim every tile: Tile {
    if (old found).has(tile) { found.has(tile) }
  }

  claim if succeeds {
    every tile: Tile {
      if block.has(tile) and is_near(triangle, tile, grid) { found.has(tile) }
    }
  }

  claim terminates
  decreases Int(block.east) - block.west + block.north - block.south

  if is_clear(triangle, grid, block) { return }

  if block.west == block.east and block.south == block.north {
    if found.size >= limit { fail TooManyTiles {} }
    return found.push(Tile { x: block.west, y: block.south })
  }

  (first, second) = block.halves()

  // allow(deep-input): an i32 range can only be halved 32 times, and there are two.
  search(triangle, grid, first, limit, edit found)
  search(triangle, grid, second, limit, edit found)
}

fn Block.halves(self) -> (Block, Block) {
  require @west < @east or @south < @north

  if Int(@east) - @west >= Int(@north) - @south {
    middle = i32((Int(@west) + @east) >> 1)
    (Block { ..self, east: middle }, Block { ..self, west: middle + 1 })
  } else {
    middle = i32((Int(@south) + @north) >> 1)
    (Block { ..self, north: middle }, Block { ..self, south: middle + 1 })
  }
}

data Direction { x: Int, y: Int }

// Whether the whole block is more than the margin away from the triangle. The shortest way between
// the two is at a right angle to a side of one of them, or else from corner to corner, so those are
// the only directions to try. `block_around` has already dealt with the block's own sides.
fn is_clear(triangle: Triangle, grid: Grid, block: Block) -> Bool {
  claim every tile: Tile {
    if result and block.has(tile) { not is_near(triangle, tile, grid) }
  }

  Triangle { a, b, c } = triangle
  for (from, to) in [(a, b), (b, c), (c, a)] {
    left = Direction { x: from.y - to.y, y: to.x - from.x }
    right = Direction { x: -left.x, y: -left.y }
    if is_clear_toward(triangle, grid, block, left)
        or is_clear_toward(triangle, grid, block, right) {
      return true
    }

    for x in [Int(block.west), Int(block.east) + 1] {
      for y in [Int(block.south), Int(block.north) + 1] {
        to_corner = Direction { x: x * grid.tile_size - from.x, y: y * grid.tile_size - from.y }
        if is_clear_toward(triangle, grid, block, to_corner) { return true }
      }
    }
  }

  false
}

// Whether, going in this direction, the triangle ends more than the margin before the block begins.
fn is_clear_toward(triangle: Triangle, grid: Grid, block: Block, direction: Direction) -> Bool {
  claim every tile: Tile {
    if result and block.has(tile) { not is_near(triangle, tile, grid) }
  }

  Triangle { a, b, c } = triangle
  end = max(direction.along(a.x, a.y), max(direction.along(b.x, b.y), direction.along(c.x, c.y)))
  near_x = (if direction.x >= 0 { Int(block.west) } else { Int(block.east) + 1 }) * grid.tile_size
  near_y = (if direction.y >= 0 { Int(block.south) } else { Int(block.north) + 1 }) * grid.tile_size

  // The gap is multiplied by the direction's length, so the margin has to be too.
  gap = i128(direction.along(near_x, near_y) - end)
  squared_length = i128(direction.along(direction.x, direction.y))
  if gap <= 0 or gap * gap <= grid.margin * grid.margin * squared_length { return false }

  prove every tile: Tile {
    if block.has(tile) { not is_near(triangle, tile, grid) }
  } by {
    gap_keeps_apart(triangle, tile, grid, direction.x, direction.y, end, near_x, near_y)
  }

  true
}

fn Direction.along(self, x: Int, y: Int) -> Int { @x * x + @y * y }
