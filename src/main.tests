// These tests run the real main on a simulated network and clock.
import server/scenarios { checkpoint, send_sigterm, udp_connect_to, write_bytes }

with scenarios

fn with_server(scene: fn()) {
  scenarios.run(main, settings: ["--listen", "127.0.0.1:8090"], scene)
}

// Sends a datagram, and returns the next one that arrives, or nothing.
fn ask(drone: Str, datagram: [u8]) -> List<u8> {
  udp_connect_to(drone, 8090)
  write_bytes(drone, datagram, 200ms).bytes()
}

const nonce = "0123456789abcdef"

fn hello() -> List<u8> { concat(["FC\x01\x01", nonce, [0; 16]]) }

test "each hello gets a new token, in no more bytes than it had" {
  with_server(() => {
    first = ask("drone", hello())
    expect first.starts_with(concat(["FC\x01", [0x81], nonce])) and first.size == hello().size
    expect ask("drone", hello()) != first
  })
}

test "a datagram that isn't a drone's gets no answer" {
  with_server(() => {
    welcome = ask("drone", hello())
    expect ask("drone", welcome).is_empty()
    expect ask("drone", hello()[..hello().size - 1]).is_empty()
    expect ask("drone", concat([hello(), "x"])).is_empty()
    expect ask("drone", "GET / HTTP/1.1\r\n\r\n").is_empty()
  })
}

test "a shutdown is prompt" {
  with_server(() => {
    since = checkpoint()
    send_sigterm()
    expect since.exit_codes() == [0] and checkpoint().at - since.at < 1000
  })
}
