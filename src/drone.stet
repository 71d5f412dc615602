// A simulated drone, for the tests, the scripts in test/ and the example. It isn't part of the
// server. It's written from PROTOCOL.md, and shares no code with the server, so that each checks
// the other.
import crc
import cursor { Cursor }
import sha256

pub type Xy = (Int, Int)

pub data Leg { to: Xy, spots: List<Xy> }

pub data Drone {
  pad_seconds: u16 = 180,
  capacity: Size = 1 << 30,
  start: Xy,
  legs: List<Leg>,
  tiles: Map<Xy, List<u8>> = Map(),
  token: List<u8> = copy "0123456789abcdef".bytes,
  stage: Stage = :greeting,
  order: u32 = 0,
  outcome: Outcome? = none,
  loads: List<Xy> = [],     // every tile that it was told to load
  discards: List<Xy> = [],  // every tile that it was told to discard
  bad_writes: Int = 0,      // how many more tiles its storage will damage
}

pub type Stage =
  | greeting
  | sending_plan(plan: List<u8>, sent: Int)
  | waiting(stored: List<u8>)  // what its DONE says after the number
  | receiving(Transfer)

pub data Transfer {
  tile: Xy,
  edition: List<u8>,
  bytes: List<u8>,
  arrived: List<Bool>,  // for each fragment
  first: Int = 0,       // where the latest window begins
}

pub type Outcome = ready | uncovered(legs: List<Int>) | refused(code: u8)

pub data Report {
  loads: Int = 0,
  bytes: Int = 0,
  discards: Int = 0,
  gap_count: Int = 0,
  gaps: List<Gap> = [],  // those of one page, or of several
}

// A leg, a spot, a tile and a reason.
pub type Gap = (Int, Int, Xy, Int)

// What to send now, and again whenever nothing has come for a while.
pub fn Drone.request(self) -> List<u8> {
  match @stage {
    :greeting => @datagram(0x01, [0; 24])
    :sending_plan(plan, sent) =>
      @plan_part(u32(plan.size), u32(sent), plan[sent..].first_items(1168))
    :waiting(stored) => @datagram(0x03, concat([@order.be_bytes(), stored]))
    :receiving(transfer) => {
      var mask = u32(0)
      for bit, has_arrived in transfer.window() {
        if has_arrived { mask |= 1 << bit }
      }

      @datagram(0x04, concat([@order.be_bytes(), u32(transfer.first).be_bytes(), mask.be_bytes()]))
    }
  }
}

pub fn Drone.plan_part(self, total: u32, offset: u32, bytes: [u8]) -> List<u8> {
  @datagram(0x02, concat([total.be_bytes(), offset.be_bytes(), bytes]))
}

pub fn Drone.bye(self) -> List<u8> { @datagram(0x05, []) }

pub fn Drone.check(self, number: u32, first: u32 = 0) -> List<u8> {
  @datagram(0x06, concat([number.be_bytes(), first.be_bytes()]))
}

// Returns none unless the datagram answers that check.
pub fn Drone.read_report(self, datagram: [u8], number: u32, first: u32 = 0) -> Report? {
  body = try datagram.slice(20, datagram.size - 4)
  if datagram != @datagram(0x8a, body) { return none }
  read_page(body, number, first) catch e { panic("the server sent a bad report: {e}") }
}

fn read_page(body: [u8], number: u32, first: u32) -> Report? {
  var input = cursor.new(body)
  if input.be32() != number { return none }
  var report = Report {
    loads: input.be32(),
    bytes: Int(input.be64()),
    discards: input.be32(),
    gap_count: input.be32(),
  }

  if input.be32() != first { return none }
  while not input.is_at_end() {
    report.gaps.push((input.be16(), input.u8(), read_xy(edit input), input.u8()))
  }

  report
}

pub fn Drone.datagram(self, kind: u8, body: [u8]) -> List<u8> {
  add_checksum(concat(["FC\x01", [kind], @token, body]))
}

pub fn add_checksum(bytes: [u8]) -> List<u8> { concat([bytes, crc.crc32(0, bytes).be_bytes()]) }

// Returns true if there's a new request to send.
pub fn Drone.hear(edit self, datagram: [u8]) -> Bool {
  if datagram.size < 24 or datagram.size > 1200 { return false }
  body = datagram[..datagram.size - 4]
  if add_checksum(body) != datagram { return false }

  @act_on(body) catch e { panic("the server sent a bad datagram: {e}") }
}

fn Drone.act_on(edit self, datagram: [u8]) -> Bool {
  var input = cursor.new(datagram)
  if input.bytes(3) != "FC\x01" { panic("that isn't this protocol") }
  kind = input.u8()
  if input.bytes(16) != @token or @outcome is not none { return false }

  match kind {
    0x81 => {
      @token = copy input.bytes(16)
      @stage = :sending_plan(@plan(), 0)
      true
    }
    0x82 => @advance_plan(input.be32())
    0x83 => @begin_order(input.be32()) and @discard(edit input)
    0x84 => @begin_order(input.be32()) and @begin_load(edit input)
    0x85 => input.be32() == @order and @add_fragment(input.be32(), input.rest)
    0x86 => input.be32() == @order and @end_load()
    0x87 | 0x88 => @accept_verdict(kind == 0x87, edit input)
    0x89 => {
      @outcome = :refused(input.u8())
      false
    }
    0x8a => false  // Whoever sent the check passes its answer to `read_report`.
    else => panic("the server sent an unknown kind")
  }
}

fn Drone.advance_plan(edit self, received: u32) -> Bool {
  :sending_plan(plan, sent) = edit @stage else return false
  if received <= sent { return false }
  sent = received
  if sent == plan.size { @stage = :waiting([]) }
  true
}

fn Drone.begin_order(edit self, number: u32) -> Bool {
  if number != @order + 1 { return false }
  @order = number
  true
}

fn Drone.discard(edit self, edit input: Cursor) -> Bool {
  while not input.is_at_end() {
    tile = read_xy(edit input)
    if @tiles.swap_remove(tile) is none { panic("told to discard a tile that it doesn't hold") }
    @discards.push(tile)
  }

  @stage = :waiting([])
  true
}

fn Drone.begin_load(edit self, edit input: Cursor) -> Bool {
  tile = read_xy(edit input)
  expected = copy input.rest
  size = Int(input.be32())
  @loads.push(tile)
  @stage = :receiving(Transfer {
    tile,
    edition: expected,
    bytes: List.filled(size, u8(0)),
    arrived: List.filled(size.ceil_div(1024), false),
  })

  true
}

fn Transfer.window(self) -> [Bool] { @arrived[@first..].first_items(32) }

fn Drone.add_fragment(edit self, index: u32, bytes: [u8]) -> Bool {
  :receiving(transfer) = edit @stage else return false
  for at, byte in bytes { transfer.bytes[Int(index) * 1024 + at] = byte }
  transfer.arrived[index] = true
  if transfer.window().has(false) { return false }

  transfer.first += transfer.window().size
  transfer.first < transfer.arrived.size or @end_load()
}

// Keeps its old copy unless the new one is whole and sound, and reports what's then in its storage.
pub fn Drone.end_load(edit self) -> Bool {
  :receiving(transfer) = @stage else return false
  tile = transfer.tile
  if not transfer.arrived.has(false) and edition(transfer.bytes) == transfer.edition {
    @store(tile, copy transfer.bytes)
  }

  @stage = :waiting(if @tiles.get(tile) is some(contents) { edition(contents) } else { [] })
  true
}

fn Drone.store(edit self, tile: Xy, take contents: List<u8>) {
  if @bad_writes > 0 {
    @bad_writes -= 1
    contents[0] ^= 1
  }

  @tiles[tile] = contents
}

pub fn Drone.used_bytes(self) -> Int { @tiles.map((_, contents) => contents.size).sum() }

fn Drone.accept_verdict(edit self, is_ready: Bool, edit input: Cursor) -> Bool {
  if input.be32() != @order { return false }
  var legs = List<Int>()
  while not input.is_at_end() { legs.push(input.be16()) }
  @outcome = if is_ready { :ready } else { :uncovered(legs) }
  false
}

pub fn Drone.plan(self) -> List<u8> {
  var out = List<u8>()
  out.put_be16(@pad_seconds)
  out.put_be64(u64(@capacity))
  put_xy(edit out, @start)
  out.put_be16(u16(@legs.size))
  for leg in @legs {
    put_xy(edit out, leg.to)
    out.push(u8(leg.spots.size))
    for spot in leg.spots { put_xy(edit out, spot) }
  }

  out.put_be32(u32(@tiles.size))
  for tile, contents in @tiles {
    put_xy(edit out, tile)
    out.extend(edition(contents))
  }

  out
}

fn put_xy(edit out: List<u8>, xy: Xy) {
  out.put_be32(u32.wrap(xy.0))
  out.put_be32(u32.wrap(xy.1))
}

fn read_xy(edit input: Cursor) -> Xy { (i32.wrap(input.be32()), i32.wrap(input.be32())) }

fn edition(contents: [u8]) -> List<u8> {
  concat([u32(contents.size).be_bytes(), sha256.sha256(contents)])
}
