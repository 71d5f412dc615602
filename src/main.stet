// corridor --listen HOST:PORT --tiles FOLDER --tile-size METERS --margin METERS
//   [--discard-outdated]
//
// A UDP server that loads delivery drones with the terrain tiles that their routes need.
import cli
import io
import net
import runtime
import serving
import tasks
import ./coverage
import ./geometry { Grid, Margin, TileSize }
import ./hashes { Hashes }
import ./library { Library }
import ./link { Link }
import ./loading { Loading }
import ./outdated
import ./server
import ./sessions { Sessions }
import ./stages
import ./verdicts

data Options is cli.Cli {
  listen: net.Address,     // where drones send their datagrams
  tiles: cli.File,         // the folder of tiles, which are named like 12_-3.tile
  tile_size: TileSize,     // the width of a tile, in meters
  margin: Margin,          // how far the corridor reaches on every side, in meters
  discard_outdated: Bool,  // before loading, discard outdated copies that the route doesn't need
}

// **A verdict is true of a survey that began after the drone's latest request.**
claim before Link.send(to, answer) inside stages.run {
  if answer is :verdict(_, verdict) {
    last Library.survey returned current
      and to.may_announce(verdict, current)
      and last coverage.judge returned verdict
      and after Link.receive returned _ { Library.survey returned _ }
  }
}

// Its claims say that a verdict is exact, and isn't given too soon.
claim never uses Link.announce except [verdicts.conclude]

// **A current copy is only discarded to make room. Once the pad time is up, no new order does that
// or loads a tile.** Those are by the claims of these two.
claim never uses Link.discard except [Loading.load, outdated.discard]
claim never uses Link.load except [Loading.load]

// Each of these claims which answers it sends, so there's no other way to give an order.
claim never uses Link.send except [
  Link.announce,
  Link.discard,
  Link.load,
  Link.receive_parts,
  Link.refuse,
  Link.send_page,
]

// **A shortage of open files never counts as a missing tile,** by the claims of these three.
claim never uses files except [Library.edition, Library.size, Library.read, io.Folder.open_to_read]

// These two have rules for what they send, and nothing else sends a datagram.
claim never uses Udp except [Udp.listen, Udp.receive, Udp.reply]
claim never uses Udp.reply except [Link.send, server.route]

// With none left for a tile, every session would wait for good. The socket and the runtime have yet
// to open up to six of these.
const min_spare_files = 8

// The exit code is 2 for a bad option, and 1 for any other failure.
fn main() -> u8 {
  options = cli.read<Options>("corridor") catch e { return cli.report(e) }
  if runtime.read(:handles) is some(limit)
      and runtime.read(:handles_open) is some(open)
      and limit - open < min_spare_files {
    return io.report(1, "corridor: `ulimit -n` has to be at least {open + min_spare_files}")
  }

  grid = Grid { tile_size: options.tile_size, margin: options.margin }
  tiles = Library { folder: options.tiles.path() }
  _ = io.Folder.open_to_read(tiles.folder) catch e { return io.report(2, "corridor: {e}") }

  _serving = serving.begin()
  socket = net.listen_udp(options.listen.host, options.listen.port) catch e {
    return io.report(1, "corridor: {e}")
  }

  Console.line("listening on {options.listen}")

  // What outlasts a session gets a share of the memory, so that the rest is always there for
  // drones.
  memory = runtime.read(:memory_limit) else Int.max_value()
  with Sessions = sessions.new(max_bytes: memory / 6), Hashes = hashes.new(max_bytes: memory / 5) {
    was_told_to_stop = tasks.cancel_when(
      () => server.serve(socket, tiles, grid, options.discard_outdated),
      () => { _ = Signal.wait_for_term() },
    )
    if was_told_to_stop { 0 } else { io.report(1, "corridor: the socket failed") }
  }
}
