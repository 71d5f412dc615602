// The tables of PROTOCOL.md, for proofs. The code that reads and writes bytes is proved against
// these, so they share only its types, and none of its constants or helpers.
import crc
import ./corridor { Leg }
import ./coverage { Edition, Editions }
import ./forecast { Report }
import ./gaps { Gap }
import ./geometry { Point, Tile }
import ./plan { Plan }
import ./wire { Answer, Page, Request, Token }

pub spec fn unsigned(n: Int, size: Int) -> [u8] { big_endian_bytes(n, size) }

pub spec fn signed(n: Int) -> [u8] {
  unsigned(if n < 0 { n + (1 << 32) } else { n }, 4)
}

pub spec fn tile(it: Tile) -> [u8] { signed(it.x) + signed(it.y) }

pub spec fn edition(it: Edition) -> [u8] { unsigned(it.size, 4) + it.sha256[..] }

pub spec fn leg_number(n: Int) -> [u8] { unsigned(n, 2) }

// Whether these are a header, this body, and the checksum of both.
pub spec fn is_datagram(bytes: [u8], kind: u8, token: Token, body: [u8]) -> Bool {
  checked = ['F', 'C', 0x01, kind] + token[..] + body
  bytes == checked + unsigned(crc.crc32_of(0, checked), 4)
}

pub spec fn answer_kind(answer: Answer) -> u8 {
  match answer {
    :welcome(_, _) => 0x81
    :plan_received(_) => 0x82
    :discard(_, _) => 0x83
    :load(_, _, _) => 0x84
    :fragment(_, _, _) => 0x85
    :time_up(_) => 0x86
    :verdict(_, verdict) => if verdict is :ready { 0x87 } else { 0x88 }
    :refused(_) => 0x89
    :report(_) => 0x8a
  }
}

pub spec fn answer_body(answer: Answer) -> [u8] {
  match answer {
    :welcome(token, grid) => token[..] + unsigned(grid.tile_size, 4) + unsigned(grid.margin, 4)
    :plan_received(size) => unsigned(size, 4)
    :discard(order, tiles) => unsigned(order, 4) + tiles.flat_map(tile)
    :load(order, which, its) => unsigned(order, 4) + tile(which) + edition(its)
    :fragment(order, index, bytes) => unsigned(order, 4) + unsigned(index, 4) + bytes
    :time_up(order) | :verdict(order, :ready) => unsigned(order, 4)
    :verdict(order, :uncovered(legs)) => unsigned(order, 4) + legs.flat_map(leg_number)
    :refused(:unknown_session) => [1]
    :refused(:busy) => [2]
    :refused(:bad_plan) => [3]
    :refused(:too_large) => [4]
    :report(it) => page(it)
  }
}

// Whether it has the report's totals, and 95 of its gaps from `first`, or as many as are left.
pub spec fn is_page_of(it: Page, report: Report) -> Bool {
  it.loads == report.loads
    and it.bytes == report.bytes
    and it.discards == report.discards
    and it.gap_count == report.gaps.size
    and it.gaps.size == min(95, max(report.gaps.size - it.first, 0))
    and every at, each in it.gaps { report.gaps.get(it.first + at) == each }
}

pub spec fn page(it: Page) -> [u8] {
  unsigned(it.number, 4)
    + unsigned(it.loads, 4)
    + unsigned(it.bytes, 8)
    + unsigned(it.discards, 4)
    + unsigned(it.gap_count, 4)
    + unsigned(it.first, 4)
    + it.gaps.flat_map(gap)
}

pub spec fn gap(it: Gap) -> [u8] {
  reason: u8 = match it.reason {
    :no_copy => 1
    :no_room => 2
    :given_up => 3
    :no_time => 4
  }

  unsigned(it.leg, 2) + [it.spot] + tile(it.tile) + [reason]
}

pub spec fn request_kind(request: Request) -> u8 {
  match request {
    :hello => 0x01
    :plan_part(_) => 0x02
    :done(_, _) => 0x03
    :ack(_, _) => 0x04
    :bye => 0x05
    :check(_) => 0x06
  }
}

pub spec fn is_request_body(bytes: [u8], request: Request) -> Bool {
  match request {
    :hello => bytes.size == 24
    :plan_part(part) => bytes == unsigned(part.total, 4) + unsigned(part.offset, 4) + part.bytes
    :done(order, none) => bytes == unsigned(order, 4)
    :done(order, some(stored)) => bytes == unsigned(order, 4) + edition(stored)
    :ack(order, window) =>
      bytes == unsigned(order, 4) + unsigned(window.first, 4) + unsigned(window.received, 4)
    :bye => bytes.is_empty()
    :check(asked) => bytes == unsigned(asked.number, 4) + unsigned(asked.first, 4)
  }
}

// ## The plan

pub spec fn point(it: Point) -> [u8] { signed(it.x) + signed(it.y) }

pub spec fn spots(points: [Point]) -> [u8] { unsigned(points.size, 1) + points.flat_map(point) }

pub spec fn leg(it: Leg) -> [u8] { point(it.to) + spots(it.spots) }

// Only the first leg's beginning is written, so the others have to begin where the last one ended.
pub spec fn is_joined(legs: [Leg]) -> Bool {
  every at in 1..legs.size { legs[at].from == legs[at - 1].to }
}

pub spec fn route(legs: [Leg]) -> [u8] {
  first = legs.first() else return []
  point(first.from) + unsigned(legs.size, 2) + legs.flat_map(leg)
}

pub spec fn held_tile(entry: MapEntry<Tile, Edition>) -> [u8] {
  tile(entry.key) + edition(entry.value)
}

pub spec fn inventory(held: Editions) -> [u8] {
  unsigned(held.size, 4) + held.entry_list().flat_map(held_tile)
}

pub spec fn whole_plan(it: Plan) -> [u8] {
  unsigned(it.pad_time.seconds(), 2)
    + unsigned(it.capacity, 8)
    + route(it.route)
    + inventory(it.held)
}
