// Runs the built server, for what a simulation can't show: real sockets, speed and memory.
import exec
import net
import settings

fn main() {
  program = Env.get("PROGRAM") else panic("PROGRAM isn't set")
  port = settings.port("PORT") else panic("PORT isn't set")
  command = exec.any_program(program, [
    "--listen",
    "127.0.0.1:{port}",
    "--tiles",
    ".",
    "--tile-size",
    "100",
    "--margin",
    "10",
  ])
  :started(server) = exec.start(command, exec.Start { output: :pipe, error: :inherit })
    else panic("the server didn't start")
  if Exec.stream(server, :output)?.next() is none { panic("the server didn't start") }

  :ok(socket) = Udp.connect("127.0.0.1", port) else panic("no socket")
  _ = Udp.write(socket, concat(["FC\x01\x01", [0; 40]]))
  var welcome = List<u8>()
  if Udp.receive(socket, edit welcome, 1200) is not :ok(44, _) { panic("no welcome") }

  if exec.stop(server, :term, 10s) is not :exited(0) { panic("the server didn't stop cleanly") }
}
