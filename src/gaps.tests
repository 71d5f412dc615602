import ./samples { center, grid, point }

// Each gap's leg, spot, x and y.
fn places(route: [Leg], lacking: [(i32, i32)]) -> List<(u16, u8, i32, i32)> {
  reasons = Map.of(lacking, ((x, y)) => (Tile { x, y }, Reason.no_copy))
  locate(Corridor.of(route, grid), reasons).map(gap => (gap.leg, gap.spot, gap.tile.x, gap.tile.y))
}

test "a tile on the leg itself is one gap, and any other is one for each spot that needs it" {
  spots = [point(50, 150), point(-50, -50), point(50, 150)]
  leg = Leg { from: point(50, 50), to: point(-50, 50), spots }
  expect places([leg], [(0, 1), (0, 0), (-1, 0), (0, -1), (-1, -1), (7, 7)])
    == [(0, 0, 0, 1), (0, 1, -1, -1), (0, 1, 0, -1), (0, 2, 0, 1), (0, 255, -1, 0), (0, 255, 0, 0)]
}

test "a tile that's exactly the margin from the leg is the leg's own" {
  (y, spot) = each((90, u8(255)), (89, u8(0)))
  leg = Leg { from: point(40, y), to: point(60, y), spots: [point(50, 150)] }
  expect places([leg], [(0, 1)]) == [(0, spot, 0, 1)]
}

test "the last of 255 spots isn't taken for the leg itself" {
  leg = Leg { from: center(0), to: center(0), spots: List.filled(254, center(0)) + [center(1)] }
  expect places([leg], [(0, 0), (1, 0)]) == [(0, 254, 1, 0), (0, 255, 0, 0)]
}

type Near = Int where -250 <= it <= 250
type Xy = (Near, Near)
type MoreSpots = List<Xy> where it.size <= 254  // A plan counts a leg's spots in one byte.
type Stops = List<(Xy, Xy, MoreSpots)> where it.size <= 4

fn touches(leg: Leg, end: Point, tile: Tile) -> Bool {
  geometry.tiles_near(Triangle { a: leg.from, b: leg.to, c: end }, grid, 100).has(tile)
}

// The route stays among tiles -3 to 2, each way.
test "the gaps are those found by asking about each leg, spot and tile in turn" (
  stops: Stops,
  reasons: [Reason?; 36],
) {
  var route = List<Leg>(), from = point(0, 0), lacking: Lacking = Map()
  for (end, spot, more_spots) in stops {
    to = point(end.0, end.1)
    route.push(Leg { from, to, spots: ([spot] + more_spots).map(((x, y)) => point(x, y)) })
    from = to
  }

  for at, slot in reasons {
    if slot is some(reason) {
      lacking[Tile { x: i32(at / 6 - 3), y: i32(at % 6 - 3) }] = reason
    }
  }

  var expected = List<Gap>()
  for at, leg in route {
    for number, spot in leg.spots {
      for tile, reason in lacking {
        if touches(leg, spot, tile) and not touches(leg, leg.to, tile) {
          expected.push(Gap { leg: u16(at), spot: u8(number), tile, reason })
        }
      }
    }

    for tile, reason in lacking {
      if touches(leg, leg.to, tile) { expected.push(Gap { leg: u16(at), spot: 255, tile, reason }) }
    }
  }

  expect locate(Corridor.of(route, grid), lacking) == expected
}
