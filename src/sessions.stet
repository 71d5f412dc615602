// Who is talking to the server.
//
// A sender's address can be forged, so a hello only earns an invitation: a token that's sent to
// that address. Whoever sends the token back from there has shown that the address is theirs.
import net
import shared_state { KeyQueue, SharedState, Table, Visitor }
import ./wire { Token }

const max_invitations = 65_536

pub shared port Sessions = SharedState<State>

pub type State {
  invited: Table<Token, net.Peer> = Table(),
  oldest_first: KeyQueue<Token> = KeyQueue(),  // the keys of `invited`
}

fn State.visit_tables(edit self, edit visitor: Visitor) {
  @invited.visit(edit visitor)
  @oldest_first.visit(edit visitor)
}

pub fn new() -> SharedState<State> { shared_state.new(State {}, State.visit_tables) }

// A flood of hellos pushes out old invitations, and takes no more memory.
pub fn State.invite(edit self, token: Token, drone: net.Peer) {
  if @invited.size() >= max_invitations and @oldest_first.pop_front() is some(oldest) {
    @invited.remove(oldest)
  }

  @invited.put(token, drone)
  @oldest_first.push_back(token)
}
