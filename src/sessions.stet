// Who is talking to the server, and the requests that are waiting for each session's task.
//
// A sender's address can be forged, so a hello only earns an invitation: a token that's sent to
// that address. Whoever sends the token back from there has shown that the address is theirs.
import net
import shared_state { KeyQueue, SharedState, Table, Tx, Visitor }
import tasks
import ./wire { Envelope, Refusal, Request, Token }

const max_invitations = 65_536
const bytes_per_invitation = 160  // roughly
const max_sessions = 256
const max_sessions_per_address = 64

// Any more than this are dropped, as the network may do. So are repeats of one that's still
// waiting.
const max_waiting_requests = 8

pub shared port Sessions = SharedState<State>

data Session { drone: net.Peer, inbox: List<Request> }

pub type State {
  invitation_limit: Int,
  invited: Table<Token, net.Peer> = Table(),
  oldest_first: KeyQueue<Token> = KeyQueue(),  // the keys of `invited`
  open: Table<Token, Session> = Table(),
}

fn State.visit_tables(edit self, edit visitor: Visitor) {
  @invited.visit(edit visitor)
  @oldest_first.visit(edit visitor)
  @open.visit(edit visitor)
}

// `max_bytes` is for the invitations.
pub fn new(max_bytes: Int) -> SharedState<State> {
  invitation_limit = min(max_invitations, max_bytes / bytes_per_invitation)
  shared_state.new(State { invitation_limit }, State.visit_tables)
}

// A flood of hellos pushes out old invitations, and takes no more memory.
pub fn State.invite(edit self, token: Token, drone: net.Peer) {
  claim identical(@open, old @open)

  if @invited.size() >= @invitation_limit and @oldest_first.pop_front() is some(oldest) {
    @invited.remove(oldest)
  }

  @invited.put(token, drone)
  @oldest_first.push_back(token)
}

// Returns true if the request opened a session, which then needs a task.
pub fn State.deliver(edit self, edit tx: Tx, sender: net.Peer, envelope: Envelope) -> Bool
    fails Refusal {
  // **A stranger's datagram changes no session.** It takes the token, from the address that got it.
  claim every token: Token {
    @open.get(token) == (old @open).get(token)
      or (token == envelope.token
        and (old @open.get(token)?.drone == sender or (old @invited).get(token) == sender))
  }

  Envelope { token, request } = envelope
  if edit @open.get_to_edit(token) is some(session) and session.drone == sender {
    if session.inbox.size < max_waiting_requests { _ = session.inbox.push_unique(request) }
    tx.wake_all(arrival(token))
    return false
  }

  if @invited.get(token) != sender or request is not :plan_part(_) { fail :unknown_session }
  if not @has_room_for(sender) { fail :busy }

  // An invitation works once, so a late copy of a plan can't bring back an inventory that's past.
  @invited.remove(token)
  @oldest_first.remove(token)
  @open.put(token, Session { drone: sender, inbox: [request] })
  true
}

fn State.has_room_for(self, drone: net.Peer) -> Bool {
  neighbors = @open.count((_, session) => address_of(session.drone) == address_of(drone))
  @open.size() < max_sessions and neighbors < max_sessions_per_address
}

// An IPv6 /64 counts as one address.
fn address_of(peer: net.Peer) -> u64? {
  peer.endpoint().map(endpoint => net.PeerKey.of(endpoint.address, 0, false).subnet)
}

const request_arrived = tasks.Notify.new()

fn arrival(token: Token) -> tasks.Notify { request_arrived.derive(token.be32(0) else never) }

// Returns none if nothing comes in time, or the task is canceled.
pub fn next_request(token: Token, timeout: Duration) -> Request? {
  has_request = arrival(token).wait_until(
    timeout,
    () => shared_state.read(Sessions, state => not state.open.at(token).inbox.is_empty()),
  )
  if not has_request { return none }
  shared_state.change(Sessions, (state, _) => state.open.at_to_edit(token).inbox.remove(0))
}

pub fn close(token: Token) {
  shared_state.change(Sessions, (state, _) => state.open.remove(token))
}
