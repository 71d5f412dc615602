// Works out which tiles a route needs.
import ./geometry { Grid, Point, Tile, TooManyTiles, Triangle, is_near }

// A tile counts once for each leg and landing spot that needs it, so this limits the work too.
pub const max_tiles = 100_000

// `spots` are where the drone may land in an emergency on this leg.
pub data Leg { from: Point, to: Point, spots: List<Point> } where not spots.is_empty()

// An emergency can come anywhere on a leg, so the paths to a spot fill a triangle. The leg itself
// is one of its sides.
pub spec fn needs(leg: Leg, tile: Tile, grid: Grid) -> Bool {
  any spot in leg.spots {
    is_near(Triangle { a: leg.from, b: leg.to, c: spot }, tile, grid)
  }
}

pub type Corridor {
  pub readonly route: List<Leg>,
  pub readonly grid: Grid,
  pub readonly legs: List<Set<Tile>>,  // the tiles for each leg of the route
  pub readonly tiles: Set<Tile>,       // those of all the legs, with the earlier legs' first
}
  claim @legs.size == @route.size
  // **No tile is overlooked.**
  claim every at, leg in @route {
    every tile: Tile {
      if needs(leg, tile, @grid) { @legs[at].has(tile) }
    }
  }
  claim every leg in @legs {
    every tile in leg { @tiles.has(tile) }
  }

pub fn Corridor.of(take route: List<Leg>, grid: Grid) -> Corridor fails TooManyTiles {
  claim if succeeds { result.route == old route and result.grid == grid }

  var legs = List<Set<Tile>>(), tiles = Set<Tile>(), budget = max_tiles
  for leg in route {
    found = tiles_for(leg, grid, edit budget)
    tiles.add_all(found)
    legs.push(found)
  }

  Corridor { route, grid, legs, tiles }
}

fn tiles_for(leg: Leg, grid: Grid, edit budget: Int) -> Set<Tile> fails TooManyTiles {
  claim if succeeds {
    every tile: Tile {
      if needs(leg, tile, grid) { result.has(tile) }
    }
  }

  var tiles = Set<Tile>()
  for spot in leg.spots {
    found = geometry.tiles_near(Triangle { a: leg.from, b: leg.to, c: spot }, grid, budget)
    budget -= found.size
    tiles.extend(found)
  }

  tiles
}
