import ./samples { grid, point }

fn names(tiles: Set<Tile>) -> List<(i32, i32)> { tiles.map(tile => (tile.x, tile.y)) }

test "a leg needs the tiles on the way to each spot, from anywhere along it" {
  leg = Leg { from: point(50, 50), to: point(450, 50), spots: [point(250, 450), point(50, -50)] }
  tiles = Corridor.of([leg], grid).legs[0]

  // This one is far from the leg, and from the paths that begin at its ends.
  expect tiles.has(Tile { x: 2, y: 1 })
  expect tiles.has(Tile { x: 2, y: 4 }) and tiles.has(Tile { x: 0, y: -1 })
  expect not tiles.has(Tile { x: 0, y: 3 }) and not tiles.has(Tile { x: 4, y: -1 })
}

test "legs share tiles, and the earlier leg's come first" {
  out = Leg { from: point(250, 50), to: point(150, 50), spots: [point(150, 50)] }
  on = Leg { from: point(150, 50), to: point(50, 50), spots: [point(50, 50)] }
  corridor = Corridor.of([out, on], grid)
  expect corridor.legs.map(names) == [[(1, 0), (2, 0)], [(0, 0), (1, 0)]]
  expect names(corridor.tiles) == [(1, 0), (2, 0), (0, 0)]
}

test "the limit is on the whole route" {
  end = point(50_000 * 100 - 50, 50)
  half = Leg { from: point(50, 50), to: end, spots: [end] }
  expect Corridor.of([half, half], grid).tiles.size == 50_000
  expect Corridor.of([half, half, Leg { ..half, from: end }], grid) fails TooManyTiles {}
}

type Near = Int where -400 <= it <= 400
type Xy = (Near, Near)
type Stops = List<(Xy, Xy, List<Xy>)> where it.size <= 6

// The proofs only rule out too few tiles. One too many could hold back a drone that's ready.
test "a leg has no tile but those of its own triangles, and the corridor none but its legs'" (
  stops: Stops,
) {
  var route = List<Leg>(), from = point(0, 0)
  for (end, spot, more_spots) in stops {
    to = point(end.0, end.1)
    route.push(Leg { from, to, spots: ([spot] + more_spots).map(((x, y)) => point(x, y)) })
    from = to
  }

  corridor = Corridor.of(route, grid)
  expected = route.map(leg => leg.spots.flat_map(spot => {
    geometry.tiles_near(Triangle { a: leg.from, b: leg.to, c: spot }, grid, 100)
  }))

  expect corridor.legs == expected.map(tiles => Set.of(tiles))
  expect corridor.tiles == Set.of(expected.flat_map(tiles => tiles))
}
