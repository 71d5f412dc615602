// One session's exchanges with its drone. The server only ever answers, so it has no timers for
// sending again: when a datagram is lost, the drone repeats its request.
import net
import ./coverage { Edition }
import ./geometry { Tile }
import ./library { Snapshot }
import ./plan
import ./sessions
import ./wire { Answer, Refusal, Request, Token }

const max_silence = 30s
const max_lifetime = plan.max_pad_time + 1m

// This is more than the longest plan that's within the limits on its lists.
const max_plan_size = 6 << 20

// The drone said goodbye or fell silent, or the server is stopping.
pub data Ended {}

pub unique type Link {
  socket: net.SocketId,
  pub readonly drone: net.Peer,
  token: Token,
  pub readonly opened_at: MonotonicTime,
  pub readonly order: u32 = 0,  // the number of the latest order, or 0 before the first
} cleanup sessions.close(token)

pub fn Link.new(socket: net.SocketId, drone: net.Peer, token: Token) -> Link {
  Link { socket, drone, token, opened_at: Clock.monotonic() }
}

// If an answer can't be sent, the drone asks again, as it does when one is lost.
pub fn Link.send(self, answer: Answer) {
  _ = Udp.reply(@socket, @drone, wire.encode(@token, answer))
}

fn Link.receive(self) -> Request fails Ended {
  request = sessions.next_request(@token, max_silence) else fail Ended {}
  if request is :bye or Clock.monotonic() - @opened_at > max_lifetime { fail Ended {} }
  request
}

// Returns once the drone has sent its whole plan, and is waiting for its first order.
pub fn Link.receive_plan(self) -> List<u8> fails Ended | Refusal {
  var bytes = List<u8>(), total: u32? = none
  loop {
    match @receive() {
      :plan_part(part) => {
        if part.total > max_plan_size { fail Refusal.too_large }
        if total is some(size) and size != part.total { fail Refusal.bad_plan }
        total = part.total
        if part.offset == bytes.size { bytes.extend(part.bytes) }
        @send(:plan_received(u32(bytes.size)))
      }
      :done(0, _) => if total == u32(bytes.size) { return bytes }
      else => {}
    }
  }
}

// Returns once the drone has discarded them all.
pub fn Link.discard(edit self, tiles: [Tile]) fails Ended {
  for batch in tiles.chunks(wire.max_discards) {
    @order += 1
    order: Answer = :discard(@order, batch)
    @send(order)
    while not (@reply_to(order) is :done(_, _)) {}
  }
}

// Returns what the drone then holds of this tile, which may be its old copy, a damaged one or none.
pub fn Link.load(edit self, tile: Tile, snapshot: Snapshot, deadline: MonotonicTime) -> Edition?
    fails Ended {
  @order += 1
  order: Answer = :load(@order, tile, snapshot.edition)
  @send(order)
  loop {
    match @reply_to(order) {
      :done(_, stored) => return stored
      :ack(_, _) if Clock.monotonic() >= deadline => @send(:time_up(@order))
      :ack(_, window) => for (index, bytes) in window.missing(snapshot.bytes) {
        @send(:fragment(@order, index, bytes))
      }
      else => {}
    }
  }
}

// Waits for a request about the latest order, and repeats that order if it didn't arrive. Late
// copies of earlier requests are ignored.
fn Link.reply_to(self, latest: Answer) -> Request fails Ended {
  loop {
    request = @receive()
    match request {
      :done(order, _) | :ack(order, _) if order == @order => return request
      :done(order, _) if Int(order) + 1 == @order => @send(latest)
      else => {}
    }
  }
}

// Returns when the drone asks for its next order again, since the last answer didn't reach it.
pub fn Link.wait_for_repeat(self) fails Ended {
  loop {
    if @receive() is :done(order, _) and order == @order { return }
  }
}

// Gives this answer to everything, until the session ends.
pub fn Link.refuse(self, reason: Refusal) fails Ended {
  loop {
    @send(:refused(reason))
    _ = @receive()
  }
}
