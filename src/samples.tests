// Values that the tests share. Their tiles are 100 meters wide, in a row along the x axis.
import ./corridor { Corridor, Leg }
import ./coverage { Edition, Editions }
import ./geometry { Coordinate, Grid, Point, Tile }

pub const grid = Grid { tile_size: 100, margin: 10 }

// The server only remembers a file's hash once the file has been left alone for a while.
pub const time_to_settle = 4s

pub fn point(x: Coordinate, y: Coordinate) -> Point { Point { x, y } }

pub fn tile(x: i32) -> Tile { Tile { x, y: 0 } }

pub fn center(x: Int) -> Point { point(x * 100 + 50, 50) }

// A route through the centers of these tiles. Each leg's only landing spot is its end.
pub fn route_through(stops: [Int]) -> List<Leg> {
  List.filled_by(stops.size - 1, at => {
    to = center(stops[at + 1])
    Leg { from: center(stops[at]), to, spots: [to] }
  })
}

pub fn corridor_through(stops: [Int]) -> Corridor { Corridor.of(route_through(stops), grid) }

pub fn edition(size: u32, revision: u8 = 1) -> Edition { Edition { size, sha256: [revision; 32] } }

// The first revisions of tiles 0, 1 and so on, with these sizes.
pub fn editions(sizes: [u32]) -> Editions {
  Map.of_pairs(List.filled_by(sizes.size, x => (tile(i32(x)), edition(sizes[x]))))
}
