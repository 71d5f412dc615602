// The datagrams that PROTOCOL.md describes.
import crc
import cursor { Cursor }
import ./coverage { Edition, Verdict }
import ./geometry { Grid, Tile }
import ./layout

pub const max_datagram_size = 1200
pub const max_discards = 128  // in one order

const magic = "FC\x01"  // The last byte is the protocol's version.
const token_size = 16
const fragment_size = 1024

// Names a session. In a hello and its welcome, it's a number that the drone chose.
pub type Token = [u8; token_size]

// What a drone sends.
pub type Request =
  | hello
  | plan_part(PlanPart)
  | done(order: u32, stored: Edition?)
  | ack(order: u32, Window)
  | bye

pub data PlanPart { total: u32, offset: u32, bytes: List<u8> }
  where Int(offset) + bytes.size <= total

// The drone has every fragment before `first`, and fragment `first + n` if bit n of `received` is
// set.
pub data Window { first: u32, received: u32 }

// The fragments that the drone lacks in this window, each with its bytes.
pub fn Window.missing(self, tile: [u8]) -> List<(u32, [u8])> {
  var fragments = List<(u32, [u8])>()
  for bit in 0..32 {
    index = Int(@first) + bit
    if index * fragment_size < tile.size and (@received >> bit) & 1 == 0 {
      fragments.push((u32(index), tile[index * fragment_size..].first_items(fragment_size)))
    }
  }

  fragments
}

// What the server sends.
pub type Answer =
  | welcome(Token, Grid)
  | plan_received(size: u32)
  | discard(order: u32, tiles: List<Tile>)
  | load(order: u32, Tile, Edition)
  | fragment(order: u32, index: u32, bytes: List<u8>)
  | time_up(order: u32)
  | verdict(order: u32, Verdict)
  | refused(Refusal)

pub table Refusal | code: u8 {
  unknown_session | 1
  busy            | 2
  bad_plan        | 3
  too_large       | 4
}

pub data Envelope { token: Token, request: Request }

// A hello is padded to the size of its welcome, so that forging one can't multiply a flood.
const hello_padding = token_size + 8

data Malformed {}

// Returns none for anything that isn't a drone's datagram, including another server's answer.
pub fn parse(datagram: [u8]) -> Envelope? {
  claim never panics

  var input = cursor.new(try (try without_checksum(datagram)).strip_prefix(magic))
  envelope = read_envelope(edit input) catch _ { return none }
  if input.is_at_end() { envelope } else { none }
}

// UDP's own checksum is weak, and optional. One wrong bit could move a route, or change which tile
// is discarded, so a damaged datagram is treated as a lost one.
fn without_checksum(datagram: [u8]) -> [u8]? {
  body = try datagram.slice(0, datagram.size - 4)
  if datagram.be32(body.size) == crc.crc32(0, body) { body } else { none }
}

fn read_envelope(edit input: Cursor) -> Envelope {
  kind = input.u8()
  var token = [u8(0); token_size]
  for edit byte in token { byte = input.u8() }

  request: Request = match kind {
    0x01 => {
      _ = input.bytes(hello_padding)
      :hello
    }
    0x02 => {
      total = input.be32()
      offset = input.be32()
      bytes = input.bytes(input.remaining())
      if Int(offset) + bytes.size > total { fail Malformed {} }
      :plan_part(PlanPart { total, offset, bytes })
    }
    0x03 => :done(input.be32(), if input.is_at_end() { none } else { read_edition(edit input) })
    0x04 => :ack(input.be32(), Window { first: input.be32(), received: input.be32() })
    0x05 => :bye
    else => fail Malformed {}
  }

  Envelope { token, request }
}

pub fn read_tile(edit input: Cursor) -> Tile {
  Tile { x: i32.wrap(input.be32()), y: i32.wrap(input.be32()) }
}

pub fn read_edition(edit input: Cursor) -> Edition {
  size = input.be32()
  var sha256 = [u8(0); 32]
  for edit byte in sha256 { byte = input.u8() }
  Edition { size, sha256 }
}

pub fn encode(token: Token, answer: Answer) -> List<u8> {
  claim layout.is_datagram(result, layout.answer_kind(answer), token, layout.answer_body(answer))

  var out = copy magic.bytes
  out.push(answer.kind())
  out.extend(token)
  put_body(edit out, answer)
  out.put_be32(crc.crc32(0, out))
  out
}

fn put_body(edit out: List<u8>, answer: Answer) {
  claim out == old out + layout.answer_body(answer)

  match answer {
    :welcome(session, grid) => {
      out.extend(session)
      out.put_be32(u32(grid.tile_size))
      out.put_be32(u32(grid.margin))
    }
    :plan_received(size) => out.put_be32(size)
    :discard(order, tiles) => {
      out.put_be32(order)
      for at, tile in tiles {
        invariant out == old out + layout.unsigned(order, 4) + tiles[..at].flat_map(layout.tile)

        put_tile(edit out, tile)
      }
    }
    :load(order, tile, edition) => {
      out.put_be32(order)
      put_tile(edit out, tile)
      out.put_be32(edition.size)
      out.extend(edition.sha256)
    }
    :fragment(order, index, bytes) => {
      out.put_be32(order)
      out.put_be32(index)
      out.extend(bytes)
    }
    :time_up(order) | :verdict(order, :ready) => out.put_be32(order)
    :verdict(order, :uncovered(legs)) => {
      out.put_be32(order)
      for at, leg in legs {
        invariant out
          == old out + layout.unsigned(order, 4) + legs[..at].flat_map(layout.leg_number)

        out.put_be16(u16(leg))
      }
    }
    :refused(reason) => out.push(reason.code)
  }
}

fn put_tile(edit out: List<u8>, tile: Tile) {
  claim out == old out + layout.tile(tile)

  out.put_be32(u32.wrap(tile.x))
  out.put_be32(u32.wrap(tile.y))
}

fn Answer.kind(self) -> u8 {
  match self {
    :welcome(_, _) => 0x81
    :plan_received(_) => 0x82
    :discard(_, _) => 0x83
    :load(_, _, _) => 0x84
    :fragment(_, _, _) => 0x85
    :time_up(_) => 0x86
    :verdict(_, :ready) => 0x87
    :verdict(_, :uncovered(_)) => 0x88
    :refused(_) => 0x89
  }
}

pub fn random_token() -> Token {
  var token = [u8(0); token_size]
  bytes = Random.bytes(token_size)
  for at in 0..token_size { token[at] = bytes[at] }
  token
}
