// Reads the plan that a drone sends: its time, its storage, its route and its inventory.
import cursor { Cursor }
import ./corridor { Leg }
import ./coverage { Editions }
import ./geometry { Coordinate, Point }
import ./wire { Refusal }

pub const max_pad_time = 1h

// A list of this many uncovered legs fits in one datagram.
pub const max_legs = 512
pub const max_held_tiles = 100_000

pub data Plan {
  pad_time: Duration,
  capacity: Size,
  route: List<Leg>,
  held: Editions,  // in the order that the drone listed them
}

pub fn parse(bytes: [u8]) -> Plan fails Refusal {
  claim never panics
  claim if succeeds { 1 <= result.route.size <= max_legs }

  var input = cursor.new(bytes)
  plan = read_plan(edit input) catch cursor.Error(_) { fail Refusal.bad_plan }
  if not input.is_at_end() { fail :bad_plan }
  plan
}

fn read_plan(edit input: Cursor) -> Plan {
  pad_time = Duration.from_seconds(input.be16())
  if not (0s < pad_time <= max_pad_time) { fail Refusal.bad_plan }

  capacity = Size.of(input.be64()) else fail Refusal.bad_plan
  route = read_route(edit input)
  held = read_inventory(edit input, capacity)
  Plan { pad_time, capacity, route, held }
}

fn read_route(edit input: Cursor) -> List<Leg> {
  var route = List<Leg>(), from = read_point(edit input)
  leg_count = input.be16()
  if leg_count == 0 { fail Refusal.bad_plan }
  if leg_count > max_legs { fail Refusal.too_large }

  for _ in 0..leg_count {
    to = read_point(edit input)
    var spots = List<Point>()
    for _ in 0..input.u8() { spots.push(read_point(edit input)) }
    if spots.is_empty() { fail Refusal.bad_plan }

    route.push(Leg { from, to, spots })
    from = to
  }

  route
}

fn read_point(edit input: Cursor) -> Point {
  x = Coordinate.of(i32.wrap(input.be32())) else fail Refusal.bad_plan
  y = Coordinate.of(i32.wrap(input.be32())) else fail Refusal.bad_plan
  Point { x, y }
}

fn read_inventory(edit input: Cursor, capacity: Size) -> Editions {
  count = input.be32()
  if count > max_held_tiles { fail Refusal.too_large }

  var held: Editions = Map(), free = capacity
  for _ in 0..count {
    tile = wire.read_tile(edit input)
    edition = wire.read_edition(edit input)
    if held.has(tile) { fail Refusal.bad_plan }
    free = Size.of(free - edition.size) else fail Refusal.bad_plan
    held[tile] = edition
  }

  held
}
