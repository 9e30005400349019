// Checks the built server for what a simulation can't show: real sockets, and the largest sizes.
// It's run with the program's path in PROGRAM and a free port in PORT.
import exec
import net
import settings

fn main() {
  program = Env.get("PROGRAM") else panic("PROGRAM isn't set")
  port = settings.port("PORT") else panic("PORT isn't set")
  command = exec.any_program(program, ["--listen", "127.0.0.1:{port}", "--cows", "1000"])
  :started(server) = exec.start(command, exec.Start { output: :pipe, error: :inherit })
    else panic("the server didn't start")
  if Exec.stream(server, :output)?.next() is none { panic("the server didn't start") }

  var clients = List<net.Conn>()
  for _ in 0..100 { clients.push(net.connect("127.0.0.1", port)) }
  for client in clients { client.add("COW 1000\n".bytes) }
  for client in clients {
    if not (client.next() else []).starts_with("OK cow=1000 ") { panic("wrong reply") }
  }

  if exec.stop(server, :term, 10s) is not :exited(0) { panic("the server didn't stop cleanly") }
}
