// Receives every datagram on the server's one socket.
import net
import shared_state
import tasks
import ./sessions { Sessions }
import ./wire

// Returns true if it was canceled, and false if the socket failed.
pub fn serve(socket: net.Socket) -> Bool {
  loop {
    var datagram = List<u8>()
    match Udp.receive(socket, edit datagram, wire.max_datagram_size) {
      :ok(_, sender) => if wire.parse(datagram) is some(envelope) {
        route(socket, sender, envelope)
      }
      :refused | :timed_out => {}
      :closed | :canceled | :malformed => return tasks.is_canceled()
    }
  }
}

fn route(socket: net.Socket, sender: net.Peer, envelope: wire.Envelope) {
  token = wire.random_token()
  shared_state.change(Sessions, (state, _) => state.invite(token, sender))

  // If an answer isn't sent, the drone asks again, as it does when one is lost.
  _ = Udp.reply(socket, sender, wire.encode(envelope.token, :welcome(token)))
}
