// corridor --listen HOST:PORT
//
// A UDP server that loads delivery drones with the terrain tiles that their routes need.
import cli
import io
import net
import serving
import tasks
import ./server
import ./sessions { Sessions }

data Options is cli.Cli {
  listen: net.Address,  // where drones send their datagrams
}

// The exit code is 2 for a bad option, and 1 for any other failure.
fn main() -> u8 {
  options = cli.read<Options>("corridor") catch e { return cli.report(e) }
  _serving = serving.begin()
  socket = net.listen_udp(options.listen.host, options.listen.port) catch e {
    return io.report(1, "corridor: {e}")
  }

  Console.line("listening on {options.listen}")
  with Sessions = sessions.new() {
    was_told_to_stop =
      tasks.cancel_when(() => server.serve(socket), () => { _ = Signal.wait_for_term() })
    if was_told_to_stop { 0 } else { io.report(1, "corridor: the socket failed") }
  }
}
