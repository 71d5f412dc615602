// The datagrams that PROTOCOL.md describes.
import crc
import cursor { Cursor }
import ./coverage { Edition, Verdict }
import ./forecast { Report }
import ./gaps { Gap }
import ./geometry { Grid, Tile }
import ./layout

pub const max_datagram_size = 1200
pub const max_discards = 128  // in one order

const magic = "FC\x01"  // The last byte is the protocol's version.
const token_size = 16
const fragment_size = 1024
const gaps_per_page = 95

// Names a session. In a hello and its welcome, it's a number that the drone chose.
pub type Token = [u8; token_size]

// What a drone sends.
pub type Request =
  | hello
  | plan_part(PlanPart)
  | done(order: u32, stored: Edition?)
  | ack(order: u32, Window)
  | bye
  | check(Check)

pub data PlanPart { total: u32, offset: u32, bytes: List<u8> }
  where Int(offset) + bytes.size <= total

// The drone has every fragment before `first`, and fragment `first + n` if bit n of `received` is
// set.
pub data Window { first: u32, received: u32 }

// The fragments that the drone lacks in this window, each with its bytes.
pub fn Window.missing(self, tile: [u8]) -> List<(u32, [u8])> {
  var fragments = List<(u32, [u8])>()
  for bit in 0..32 {
    index = Int(@first) + bit
    if index * fragment_size < tile.size and (@received >> bit) & 1 == 0 {
      fragments.push((u32(index), tile[index * fragment_size..].first_items(fragment_size)))
    }
  }

  fragments
}

// Asks for the report with this number, and its gaps from index `first`.
pub data Check { number: u32, first: u32 } where number >= 1

// As much of a report as fits in a datagram.
pub data Page {
  number: u32,
  loads: u32,
  bytes: u64,
  discards: u32,
  gap_count: u32,
  first: u32,
  gaps: List<Gap>,
}

pub fn Check.page_of(self, report: Report) -> Page {
  claim result.number == @number and result.first == @first and layout.is_page_of(result, report)

  Page {
    number: @number,
    loads: u32(report.loads),
    bytes: u64(report.bytes),
    discards: u32(report.discards),
    gap_count: u32(report.gaps.size),
    first: @first,
    gaps: report.gaps[min(Int(@first), report.gaps.size)..].first_items(gaps_per_page),
  }
}

// What the server sends.
pub type Answer =
  | welcome(Token, Grid)
  | plan_received(size: u32)
  | discard(order: u32, tiles: List<Tile>)
  | load(order: u32, Tile, Edition)
  | fragment(order: u32, index: u32, bytes: List<u8>)
  | time_up(order: u32)
  | verdict(order: u32, Verdict)
  | refused(Refusal)
  | report(Page)

pub table Refusal | code: u8 {
  unknown_session | 1
  busy            | 2
  bad_plan        | 3
  too_large       | 4
}

pub data Envelope { token: Token, request: Request }

// A hello is padded to the size of its welcome, so that forging one can't multiply a flood.
const hello_padding = token_size + 8

data Malformed {}

// Returns none for anything that isn't a drone's datagram, including another server's answer.
pub fn parse(datagram: [u8]) -> Envelope? {
  claim never panics

  // What's read is just what the datagram says, and its checksum is right.
  claim if result is some(envelope) {
    datagram.size >= 24
      and layout.is_request_body(datagram[20..datagram.size - 4], envelope.request)
      and layout.is_datagram(
        datagram,
        layout.request_kind(envelope.request),
        envelope.token,
        datagram[20..datagram.size - 4],
      )
  }

  var input = cursor.new(try (try without_checksum(datagram)).strip_prefix(magic))
  envelope = read_envelope(edit input) catch _ { return none }
  if input.is_at_end() { envelope } else { none }
}

// UDP's own checksum is weak, and optional. One wrong bit could move a route, or change which tile
// is discarded, so a damaged datagram is treated as a lost one.
fn without_checksum(datagram: [u8]) -> [u8]? {
  claim if result is some(body) { datagram == body + layout.unsigned(crc.crc32_of(0, body), 4) }

  body = try datagram.slice(0, datagram.size - 4)
  if datagram.be32(body.size) == crc.crc32(0, body) { body } else { none }
}

fn read_envelope(edit input: Cursor) -> Envelope {
  kind = input.u8()
  token = read_array<token_size>(edit input)
  Envelope { token, request: read_request(edit input, kind) }
}

fn read_request(edit input: Cursor, kind: u8) -> Request {
  claim if succeeds and input.is_at_end() {
    kind == layout.request_kind(result) and layout.is_request_body(old input.rest, result)
  }

  match kind {
    0x01 => {
      _ = input.bytes(hello_padding)
      :hello
    }
    0x02 => {
      total = read_u32(edit input)
      offset = read_u32(edit input)
      bytes = input.bytes(input.remaining())
      if Int(offset) + bytes.size > total { fail Malformed {} }
      :plan_part(PlanPart { total, offset, bytes })
    }
    0x03 =>
      :done(read_u32(edit input), if input.is_at_end() { none } else { read_edition(edit input) })
    0x04 => :ack(read_u32(edit input), Window {
      first: read_u32(edit input),
      received: read_u32(edit input),
    })
    0x05 => :bye
    0x06 => {
      number = read_u32(edit input)
      if number == 0 { fail Malformed {} }
      :check(Check { number, first: read_u32(edit input) })
    }
    else => fail Malformed {}
  }
}

pub fn read_u16(edit input: Cursor) -> u16 {
  claim if succeeds { old input.rest == layout.unsigned(result, 2) + input.rest }

  input.be16()
}

pub fn read_u32(edit input: Cursor) -> u32 {
  claim if succeeds { old input.rest == layout.unsigned(result, 4) + input.rest }

  input.be32()
}

pub fn read_u64(edit input: Cursor) -> u64 {
  claim if succeeds { old input.rest == layout.unsigned(result, 8) + input.rest }

  input.be64()
}

pub fn read_i32(edit input: Cursor) -> i32 {
  claim if succeeds { old input.rest == layout.signed(result) + input.rest }

  i32.wrap(read_u32(edit input))
}

fn read_array<size>(edit input: Cursor) -> [u8; size] {
  claim if succeeds { old input.rest == result[..] + input.rest }

  var array = [u8(0); size]
  for at, byte in input.bytes(size) { array[at] = byte }
  array
}

pub fn read_tile(edit input: Cursor) -> Tile {
  claim if succeeds { old input.rest == layout.tile(result) + input.rest }

  Tile { x: read_i32(edit input), y: read_i32(edit input) }
}

pub fn read_edition(edit input: Cursor) -> Edition {
  claim if succeeds { old input.rest == layout.edition(result) + input.rest }

  Edition { size: read_u32(edit input), sha256: read_array<32>(edit input) }
}

pub fn encode(token: Token, answer: Answer) -> List<u8> {
  claim layout.is_datagram(result, layout.answer_kind(answer), token, layout.answer_body(answer))

  var out = copy magic.bytes
  out.push(answer.kind())
  out.extend(token)
  put_body(edit out, answer)
  out.put_be32(crc.crc32(0, out))
  out
}

fn put_body(edit out: List<u8>, answer: Answer) {
  claim out == old out + layout.answer_body(answer)

  match answer {
    :welcome(session, grid) => {
      out.extend(session)
      out.put_be32(u32(grid.tile_size))
      out.put_be32(u32(grid.margin))
    }
    :plan_received(size) => out.put_be32(size)
    :discard(order, tiles) => {
      out.put_be32(order)
      for at, tile in tiles {
        invariant out == old out + layout.unsigned(order, 4) + tiles[..at].flat_map(layout.tile)

        put_tile(edit out, tile)
      }
    }
    :load(order, tile, edition) => {
      out.put_be32(order)
      put_tile(edit out, tile)
      out.put_be32(edition.size)
      out.extend(edition.sha256)
    }
    :fragment(order, index, bytes) => {
      out.put_be32(order)
      out.put_be32(index)
      out.extend(bytes)
    }
    :time_up(order) | :verdict(order, :ready) => out.put_be32(order)
    :verdict(order, :uncovered(legs)) => {
      out.put_be32(order)
      for at, leg in legs {
        invariant out
          == old out + layout.unsigned(order, 4) + legs[..at].flat_map(layout.leg_number)

        out.put_be16(u16(leg))
      }
    }
    :refused(reason) => out.push(reason.code)
    :report(page) => put_page(edit out, page)
  }
}

fn put_page(edit out: List<u8>, page: Page) {
  claim out == old out + layout.page(page)

  out.put_be32(page.number)
  out.put_be32(page.loads)
  out.put_be64(page.bytes)
  out.put_be32(page.discards)
  out.put_be32(page.gap_count)
  out.put_be32(page.first)
  spec head = out
  for at, gap in page.gaps {
    invariant out == head + page.gaps[..at].flat_map(layout.gap)

    put_gap(edit out, gap)
  }
}

fn put_gap(edit out: List<u8>, gap: Gap) {
  claim out == old out + layout.gap(gap)

  out.put_be16(gap.leg)
  out.push(gap.spot)
  put_tile(edit out, gap.tile)
  out.push(gap.reason.code)
}

fn put_tile(edit out: List<u8>, tile: Tile) {
  claim out == old out + layout.tile(tile)

  out.put_be32(u32.wrap(tile.x))
  out.put_be32(u32.wrap(tile.y))
}

fn Answer.kind(self) -> u8 {
  match self {
    :welcome(_, _) => 0x81
    :plan_received(_) => 0x82
    :discard(_, _) => 0x83
    :load(_, _, _) => 0x84
    :fragment(_, _, _) => 0x85
    :time_up(_) => 0x86
    :verdict(_, :ready) => 0x87
    :verdict(_, :uncovered(_)) => 0x88
    :refused(_) => 0x89
    :report(_) => 0x8a
  }
}

pub fn random_token() -> Token {
  var token = [u8(0); token_size]
  bytes = Random.bytes(token_size)
  for at in 0..token_size { token[at] = bytes[at] }
  token
}
