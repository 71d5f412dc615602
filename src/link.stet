// One session's exchanges with its drone. The server only ever answers, so it has no timers for
// sending again: when a datagram is lost, the drone repeats its request.
import cores
import net
import ./corridor { needs }
import ./coverage { Edition, Editions, Verdict }
import ./forecast { Report }
import ./geometry { Grid, Tile }
import ./layout
import ./library { Snapshot }
import ./plan { Plan }
import ./declared { Declared, after_load, used_bytes }
import ./sessions
import ./wire { Answer, Check, Page, Refusal, Request, Token }

const max_silence = 30s
const max_lifetime = plan.max_pad_time + 1m

// This is more than the longest plan that's within the limits on its lists.
const max_plan_size = 6 << 20

// The drone said goodbye or fell silent, or the server is stopping.
pub data Ended {}

pub unique type Link {
  socket: net.SocketId,
  pub readonly drone: net.Peer,
  token: Token,
  pub readonly grid: Grid,  // as its welcome gave it
  pub readonly opened_at: MonotonicTime,
  pub readonly order: u32 = 0,  // the number of the latest order, or 0 before the first
  plan_size: u32? = none,  // once a part has given it
  plan_received: u32 = 0,  // how many of its bytes have come
  pub readonly check_number: u32 = 0,  // the highest that's been answered, or 0 before the first
  report: Report = Report { loads: 0, bytes: 0, discards: 0, gaps: [] },  // for that number
  pub readonly declared: ProofOnly<Declared> = proof_only(declared.nothing_yet()),
} cleanup sessions.close(token)
  // A report is only replaced by one with a higher number, so no number is used for two.
  claim every method {
    @check_number > old @check_number
      or (@check_number == old @check_number and identical(@report, old @report))
  }

pub fn Link.new(socket: net.SocketId, drone: net.Peer, token: Token, grid: Grid) -> Link {
  Link { socket, drone, token, grid, opened_at: Clock.monotonic() }
}

// **A drone is never told to discard a tile that its route needs.**
spec fn Link.may_discard(self, tiles: [Tile]) -> Bool {
  every tile in tiles {
    every leg in @declared.route { not needs(leg, tile, @grid) }
  }
}

// **A drone is never sent a tile that it has no room for.** Discards only count once they're done.
spec fn Link.may_load(self, tile: Tile, edition: Edition) -> Bool {
  used_bytes(after_load(@declared.held, tile, edition)) <= @declared.capacity
}

// **All pages with one number are of one report.**
spec fn Link.may_report(self, page: Page) -> Bool {
  page.number == @check_number and layout.is_page_of(page, @report)
}

// The rules on orders go by what the drone has said, and not by the server's record of it.
spec fn Link.may_send(self, answer: Answer) -> Bool {
  match answer {
    :discard(_, tiles) => @may_discard(tiles)
    :load(_, tile, edition) => @may_load(tile, edition)
    :report(page) => @may_report(page)
    else => true
  }
}

// **No leg is passed unless the drone has a current copy of every tile that it needs.** So it's
// only told that it's ready if that's true of every leg. The rule in main.stet says which
// survey `current` has to come from.
pub spec fn Link.may_announce(self, verdict: Verdict, current: Editions) -> Bool {
  every at, leg in @declared.route {
    every tile: Tile {
      if needs(leg, tile, @grid) {
        (current.get(tile) is some(edition) and @declared.held.get(tile) == edition)
          or (verdict is :uncovered(legs) and legs.has(at))
      }
    }
  }
}

// If an answer can't be sent, the drone asks again, as it does when one is lost.
fn Link.send(self, answer: Answer) {
  proved require @may_send(answer)
  claim Udp.reply called
  claim before Udp.reply(_, to, bytes) { to == @drone and bytes == wire.encode(@token, answer) }

  _ = Udp.reply(@socket, @drone, wire.encode(@token, answer))
}

fn Link.receive(self) -> Request fails Ended {
  claim if succeeds {
    last sessions.next_request(@token, _) returned some(request) and request == result
  }

  request = sessions.next_request(@token, max_silence) else fail Ended {}
  if request is :bye or Clock.monotonic() - @opened_at > max_lifetime { fail Ended {} }
  request
}

// Returns once the drone has sent its whole plan, and then a check or else DONE 0.
pub fn Link.receive_plan(edit self) -> (Plan, Check?) fails Ended | Refusal | NoAnswer {
  require @plan_size is none, @plan_received == 0
  claim if succeeds {
    last Link.receive_parts returned (bytes, _)
      and any plan.parse(input) returned given { input == bytes and identical(result.0, given) }
  }

  claim if succeeds { identical(@declared, declared.from_plan(result.0)) }

  (bytes, check) = @receive_parts()
  given = cores.compute(() => plan.parse(bytes)) else fail NoAnswer {}
  @declared = proof_only(declared.from_plan(given))
  (given, check)
}

// Returns the next check, or none at DONE 0. It's for after `receive_plan`, so no bytes are new.
pub fn Link.wait_for_start(edit self) -> Check? fails Ended | Refusal {
  claim if succeeds { has_just_asked(result) }

  @receive_parts().1
}

// Answers parts of the plan until it has all come, and the drone sends a check or else DONE 0.
// Returns the bytes that were new, and that check.
fn Link.receive_parts(edit self) -> (List<u8>, Check?) fails Ended | Refusal {
  claim before Link.send(_, answer) { answer is :plan_received(_) }
  claim if succeeds {
    has_just_asked(result.1) and (old @plan_size is not none or Link.receive returned :plan_part(_))
  }

  // Every byte came in a part, and is where that part said. Every part agrees that none is missing.
  claim if succeeds {
    every at, byte in result.0 {
      any Link.receive returned :plan_part(part) {
        part.bytes.get(old @plan_received + at - part.offset) == byte
      }
    }
  }

  claim if succeeds {
    every Link.receive returned request {
      if request is :plan_part(part) { part.total == old @plan_received + result.0.size }
    }
  }

  var bytes = List<u8>()
  loop {
    invariant @plan_received == old @plan_received + bytes.size
    invariant every Link.receive returned request {
      if request is :plan_part(part) { @plan_size == part.total }
    }

    match @receive() {
      :plan_part(part) => {
        if part.total > max_plan_size { fail :too_large }
        if @plan_size is some(size) and size != part.total { fail :bad_plan }
        @plan_size = part.total
        if part.offset == @plan_received {
          bytes.extend(part.bytes)
          @plan_received += u32(part.bytes.size)
        }

        @send(:plan_received(@plan_received))
      }
      :done(0, _) => if @plan_size == @plan_received { return (bytes, none) }
      :check(check) => if @plan_size == @plan_received { return (bytes, check) }
      else => {}
    }
  }
}

// Whether the latest request was this check, or DONE 0 if there's none.
spec fn has_just_asked(check: Check?) -> Bool {
  last Link.receive returned request
    and if check is some(it) { request == :check(it) } else { request is :done(0, _) }
}

pub fn Link.keep_report(edit self, number: u32, take report: Report) {
  proved require number > @check_number

  @check_number = number
  @report = report
}

// A check with an earlier number gets no answer, since its report has gone.
pub fn Link.send_page(self, check: Check) {
  claim before Link.send(_, answer) { answer is :report(_) }

  if check.number == @check_number { @send(:report(check.page_of(@report))) }
}

// Gives one order, and returns once the drone has done it.
pub fn Link.discard(edit self, tiles: [Tile]) fails Ended {
  proved require @may_discard(tiles), tiles.size <= wire.max_discards

  // Tiles only count as gone once the drone has done a new order that names just those.
  claim before Link.send(_, answer) {
    answer is :discard(number, named) and number == old @order + 1 and named == tiles
  }

  claim if succeeds {
    Link.send called
      and @order == old @order + 1
      and last Link.receive returned :done(number, _)
      and number == @order
      and identical(@declared, (old @declared).with_discards(tiles))
  }

  @order += 1
  order: Answer = :discard(@order, tiles)
  @send(order)
  while not (@reply_to(order) is :done(_, _)) {}
  @declared = proof_only(@declared.with_discards(tiles))
}

// Returns what the drone then holds of this tile, which may be its old copy, a damaged one or none.
pub fn Link.load(edit self, tile: Tile, snapshot: Snapshot, deadline: MonotonicTime) -> Edition?
    fails Ended {
  proved require @may_load(tile, snapshot.edition)

  // It's a new order for just this tile, and the result is what the drone's DONE for it said.
  claim before Link.send(_, answer) {
    match answer {
      :load(number, named, edition) =>
        number == old @order + 1 and named == tile and edition == snapshot.edition
      :fragment(number, _, _) | :time_up(number) => number == old @order + 1
      else => false
    }
  }

  claim if succeeds {
    Link.send(answer: :load(@order, tile, snapshot.edition)) called
      and last Link.receive returned :done(number, stored)
      and number == @order
      and result == stored
      and identical(@declared, (old @declared).with_load(tile, stored))
  }

  @order += 1
  order: Answer = :load(@order, tile, snapshot.edition)
  @send(order)
  loop {
    match @reply_to(order) {
      :done(_, stored) => {
        @declared = proof_only(@declared.with_load(tile, stored))
        return stored
      }
      :ack(_, _) if Clock.monotonic() >= deadline => @send(:time_up(@order))
      :ack(_, window) => for (index, bytes) in window.missing(snapshot.bytes) {
        @send(:fragment(@order, index, bytes))
      }
      else => {}
    }
  }
}

// Waits for a request about the latest order, and repeats that order if it didn't arrive. Late
// copies of earlier requests are ignored.
fn Link.reply_to(self, latest: Answer) -> Request fails Ended {
  proved require @may_send(latest)

  loop {
    request = @receive()
    match request {
      :done(order, _) | :ack(order, _) if order == @order => return request
      :done(order, _) if Int(order) + 1 == @order => @send(latest)
      else => {}
    }
  }
}

pub fn Link.announce(self, verdict: Verdict) {
  claim before Link.send(_, answer) { answer is :verdict(_, _) }

  @send(:verdict(@order, verdict))
}

// After a verdict, returns the next check, or none when the drone asks for its next order again.
pub fn Link.wait_for_repeat(self) -> Check? fails Ended {
  loop {
    match @receive() {
      :done(order, _) if order == @order => return none
      :check(check) => return check
      else => {}
    }
  }
}

// Gives this answer to everything, until the session ends.
pub fn Link.refuse(self, reason: Refusal) fails Ended {
  claim before Link.send(_, answer) { answer is :refused(_) }

  loop {
    @send(:refused(reason))
    _ = @receive()
  }
}
