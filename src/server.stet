// Receives every datagram on the server's one socket, and gives each session a task of its own.
import io
import net
import shared_state
import tasks
import server/config
import ./geometry { Grid }
import ./library { Library }
import ./link { Link }
import ./sessions { Sessions }
import ./stages
import ./wire { Answer, Envelope }

// Returns true if it was canceled, and false if the socket failed.
pub fn serve(socket: net.Socket, library: Library, grid: Grid, clears_outdated: Bool) -> Bool {
  tasks.workers<Link>(
    max_tasks: tasks.unlimited,  // A full pool would stop receiving, so `sessions` sets the limit.
    limits: tasks.request_limits,
    () => next_session(socket, grid),
    link => stages.run(link, library, clears_outdated),
  )
  tasks.is_canceled()
}

// Deals with datagrams until one opens a session.
fn next_session(socket: net.Socket, grid: Grid) -> tasks.Next<Link> {
  loop {
    var datagram = List<u8>()
    match Udp.receive(socket, edit datagram, wire.max_datagram_size) {
      :ok(_, sender) => {
        envelope = wire.parse(datagram) else continue
        quit_if_out_of_memory()
        if route(socket, sender, envelope, grid) is some(link) { return :ok(link) }
      }
      :refused | :timed_out => return :not_yet
      :closed | :canceled | :malformed => return :done
    }
  }
}

// What sessions use doesn't count here, so waiting wouldn't help. A little more, and every hello
// would panic, in a process that stayed up and that nothing would restart.
fn quit_if_out_of_memory() {
  if not config.has_memory_for_growth() { tasks.quit(io.report(1, "corridor: out of memory")) }
}

// The sender may be forged here, so no answer is larger than its request.
fn route(socket: net.Socket, sender: net.Peer, envelope: Envelope, grid: Grid) -> Link? {
  // Orders and verdicts only come from a Link, which has rules for them.
  claim before Udp.reply(_, to, bytes) { to == sender and bytes.get(3) is some(0x81 | 0x89) }

  claim before sessions.State.deliver(_, _, from, given) { from == sender and given == envelope }

  if envelope.request is :hello {
    token = wire.random_token()
    shared_state.change(Sessions, (state, _) => state.invite(token, sender))
    _ = Udp.reply(socket, sender, wire.encode(envelope.token, :welcome(token, grid)))
    return none
  }

  is_new = shared_state.change(
    Sessions,
    (state, tx) => state.deliver(edit tx, sender, envelope),
  ) catch reason {
    if envelope.request is not :bye {
      _ = Udp.reply(socket, sender, wire.encode(envelope.token, :refused(reason)))
    }

    return none
  }

  if is_new { Link(socket.id(), sender, envelope.token, grid) } else { none }
}
