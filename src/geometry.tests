import ./samples { point }

fn near(a: Point, b: Point, c: Point, margin: Margin) -> List<(i32, i32)> {
  tiles = tiles_near(Triangle { a, b, c }, Grid { tile_size: 100, margin }, 1000)
  tiles.map(tile => (tile.x, tile.y)).sorted()
}

test "a line through a corner touches all four tiles there" {
  expect near(point(50, 50), point(150, 150), point(150, 150), 0)
    == [(0, 0), (0, 1), (1, 0), (1, 1)]
  expect near(point(51, 50), point(151, 150), point(151, 150), 0) == [(0, 0), (1, 0), (1, 1)]
}

test "the margin is round, and reaches a corner that's exactly that far" {
  spot = point(-30, -40)
  expect near(spot, spot, spot, 50) == [(-1, -1), (-1, 0), (0, -1), (0, 0)]
  expect near(spot, spot, spot, 49) == [(-1, -1), (-1, 0), (0, -1)]
}

test "a tile that's wholly inside the triangle is found" {
  expect near(point(-500, -500), point(900, -500), point(50, 900), 0).has((0, 0))
}

test "the limit is exact, and the largest triangle is refused at once" {
  line = Triangle { a: point(50, 50), b: point(250, 50), c: point(250, 50) }
  expect tiles_near(line, Grid { tile_size: 100, margin: 0 }, 3).size == 3
  expect tiles_near(line, Grid { tile_size: 100, margin: 0 }, 2) fails TooManyTiles {}

  far = max_coordinate
  huge = Triangle { a: point(-far, -far), b: point(far, far), c: point(far, -far) }
  grid = Grid { tile_size: each(1, 1_000_000), margin: each(0, 1_000_000) }
  expect tiles_near(huge, grid, 100) fails TooManyTiles {}
}

test "no triangle or grid overflows" (triangle: Triangle, grid: Grid) {
  tiles = tiles_near(triangle, grid, 200) catch _ { return }
  expect not tiles.is_empty()
}

// ## A plain model, which measures the distances between corners and sides

type Xy = (Int, Int)

fn turn(a: Xy, b: Xy, p: Xy) -> Int { (b.0 - a.0) * (p.1 - a.1) - (b.1 - a.1) * (p.0 - a.0) }

fn squared_distance(a: Xy, b: Xy) -> Int { (a.0 - b.0).pow(2) + (a.1 - b.1).pow(2) }

fn is_near_side(p: Xy, a: Xy, b: Xy, margin: Int) -> Bool {
  length = squared_distance(a, b)
  progress = (p.0 - a.0) * (b.0 - a.0) + (p.1 - a.1) * (b.1 - a.1)
  if 0 < progress < length { return turn(a, b, p).pow(2) <= margin.pow(2) * length }
  min(squared_distance(p, a), squared_distance(p, b)) <= margin.pow(2)
}

fn sides(shape: [Xy]) -> List<(Xy, Xy)> {
  List.filled_by(shape.size, i => (shape[i], shape[(i + 1) % shape.size]))
}

fn reaches(shape: [Xy], p: Xy, margin: Int) -> Bool {
  sides(shape).any(((a, b)) => is_near_side(p, a, b, margin))
    or sides(shape).all(((a, b)) => turn(a, b, p) > 0)
    or sides(shape).all(((a, b)) => turn(a, b, p) < 0)
}

fn cross(a: Xy, b: Xy, c: Xy, d: Xy) -> Bool {
  turn(a, b, c) * turn(a, b, d) < 0 and turn(c, d, a) * turn(c, d, b) < 0
}

fn shapes_are_near(one: [Xy], other: [Xy], margin: Int) -> Bool {
  one.any(p => reaches(other, p, margin))
    or other.any(p => reaches(one, p, margin))
    or sides(one).any(((a, b)) => sides(other).any(((c, d)) => cross(a, b, c, d)))
}

type Small = Int where -12 <= it <= 12
type SmallSize = Int where 3 <= it <= 7
type SmallMargin = Int where 0 <= it <= 6

test "exactly the model's tiles are found, each once" (
  corners: [(Small, Small); 3],
  size: SmallSize,
  margin: SmallMargin,
) {
  shape = corners.map(((x, y)) => (Int(x), Int(y)))
  var expected = List<(Int, Int)>()
  for x in -8..8 {
    for y in -8..8 {
      square =
        [(x, y), (x + 1, y), (x + 1, y + 1), (x, y + 1)].map(((i, j)) => (i * size, j * size))
      if shapes_are_near(shape, square, margin) { expected.push((x, y)) }
    }
  }

  points = corners.map(((x, y)) => point(x, y))
  triangle = Triangle { a: points[0], b: points[1], c: points[2] }
  found = tiles_near(triangle, Grid { tile_size: size, margin }, 1000)
  expect found.map(tile => (Int(tile.x), Int(tile.y))).sorted() == expected
}

type Scale = Int where 1 <= it <= 140_000

// The model only has small numbers, so this carries its result over to a map of any real size.
test "the same tiles are found at any scale, and far from the origin" (
  corners: [(Small, Small); 3],
  size: SmallSize,
  margin: SmallMargin,
  scale: Scale,
  shift: Small,
) {
  small = corners.map(((x, y)) => point(x, y))
  expected = tiles_near(
    Triangle { a: small[0], b: small[1], c: small[2] },
    Grid { tile_size: size, margin },
    1000,
  )

  tiles_east = shift * (2_000_000 / (size * scale))
  large = small.map(p => point((p.x + tiles_east * size) * scale, p.y * scale))
  grid = Grid { tile_size: size * scale, margin: margin * scale }
  found = tiles_near(Triangle { a: large[0], b: large[1], c: large[2] }, grid, 1000)
  expect found.map(tile => (tile.x - tiles_east, tile.y)).sorted()
    == expected.map(tile => (Int(tile.x), tile.y)).sorted()
}
