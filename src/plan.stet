// Reads the plan that a drone sends: its time, its storage, its route and its inventory.
import cursor { Cursor }
import ./corridor { Leg }
import ./coverage { Editions }
import ./geometry { Coordinate, Point }
import ./layout
import ./wire { Refusal }

pub const max_pad_time = 1h

// A list of this many uncovered legs fits in one datagram.
pub const max_legs = 512
pub const max_held_tiles = 100_000

pub data Plan {
  pad_time: Duration,
  capacity: Size,
  route: List<Leg>,
  held: Editions,  // in the order that the drone listed them
}

pub fn parse(bytes: [u8]) -> Plan fails Refusal {
  claim never panics
  claim if succeeds { 1 <= result.route.size <= max_legs }

  // What's read is just what the bytes say, so no leg, spot or tile is dropped, added or moved.
  claim if succeeds {
    bytes == layout.whole_plan(result) and layout.is_joined(result.route)
  }

  var input = cursor.new(bytes)
  plan = read_plan(edit input) catch cursor.Error(_) { fail Refusal.bad_plan }
  if not input.is_at_end() { fail :bad_plan }
  plan
}

fn read_plan(edit input: Cursor) -> Plan {
  claim if succeeds {
    old input.rest == layout.whole_plan(result) + input.rest
      and layout.is_joined(result.route)
      and 1 <= result.route.size <= max_legs
  }

  pad_time = Duration.from_seconds(wire.read_u16(edit input))
  if not (0s < pad_time <= max_pad_time) { fail Refusal.bad_plan }

  capacity = Size.of(wire.read_u64(edit input)) else fail Refusal.bad_plan
  route = read_route(edit input)
  held = read_inventory(edit input, capacity)
  Plan { pad_time, capacity, route, held }
}

fn read_route(edit input: Cursor) -> List<Leg> {
  claim if succeeds {
    old input.rest == layout.route(result) + input.rest and layout.is_joined(result)
  }

  claim if succeeds { 1 <= result.size <= max_legs }

  start = read_point(edit input)
  var route = List<Leg>(), from = start
  leg_count = wire.read_u16(edit input)
  if leg_count == 0 { fail Refusal.bad_plan }
  if leg_count > max_legs { fail Refusal.too_large }

  for at in 0..leg_count {
    invariant if at == 0 {
      from == start
    } else {
      route[0].from == start and route[at - 1].to == from
    }

    invariant old input.rest
      == layout.point(start)
        + layout.unsigned(leg_count, 2)
        + route.flat_map(layout.leg)
        + input.rest

    to = read_point(edit input)
    spots = read_spots(edit input)
    if spots.is_empty() { fail Refusal.bad_plan }

    route.push(Leg { from, to, spots })
    from = to
  }

  route
}

fn read_spots(edit input: Cursor) -> List<Point> {
  claim if succeeds { old input.rest == layout.spots(result) + input.rest }

  count = input.u8()
  var spots = List<Point>()
  for at in 0..count {
    invariant spots.size == at
    invariant old input.rest
      == layout.unsigned(count, 1) + spots.flat_map(layout.point) + input.rest

    spots.push(read_point(edit input))
  }

  spots
}

fn read_point(edit input: Cursor) -> Point {
  claim if succeeds { old input.rest == layout.point(result) + input.rest }

  x = Coordinate.of(wire.read_i32(edit input)) else fail Refusal.bad_plan
  y = Coordinate.of(wire.read_i32(edit input)) else fail Refusal.bad_plan
  Point { x, y }
}

fn read_inventory(edit input: Cursor, capacity: Size) -> Editions {
  claim if succeeds { old input.rest == layout.inventory(result) + input.rest }

  count = wire.read_u32(edit input)
  if count > max_held_tiles { fail Refusal.too_large }

  var held: Editions = Map(), free = capacity
  for at in 0..count {
    invariant held.size == at
    invariant old input.rest
      == layout.unsigned(count, 4) + held.entry_list().flat_map(layout.held_tile) + input.rest

    tile = wire.read_tile(edit input)
    edition = wire.read_edition(edit input)
    if held.has(tile) { fail Refusal.bad_plan }
    free = Size.of(free - edition.size) else fail Refusal.bad_plan
    held[tile] = edition
  }

  held
}
