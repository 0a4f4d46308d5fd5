// Runs the built server, with real sockets and many designers.
import exec
import net
import settings
import tasks
import unix

// Sends the lines on a new connection, and returns all that the server says.
fn converse(port: net.Port, lines: [Text]) -> Text {
  socket = net.connect("127.0.0.1", port)
  socket.add("{lines.join("\n")}\nquit\n".bytes)
  var received = List<u8>()
  while socket.next() is some(chunk) { received.extend(chunk) }

  received.utf8_lossy()
}

fn main() {
  program = Env.get("PROGRAM") else panic("PROGRAM isn't set")
  port = settings.port("PORT") else panic("PORT isn't set")
  command = exec.any_program(program, ["--listen", "127.0.0.1:{port}"])
  :started(server) = exec.start(command, exec.Start { output: :pipe, error: :inherit })
    else panic("the server didn't start")
  if Exec.stream(server, :output)?.next() is none { panic("the server didn't start") }

  replies = tasks.map_index(100, i => converse(port, ["new paper-{i} 8"]))
  if not replies.all(reply => reply.contains("ok opened")) { panic("an edition was refused") }
  if not converse(port, ["editions"]).contains("ok 100 editions") { panic("an edition was lost") }

  // On Windows, :term is a kill.
  stopped = exec.stop(server, :term, 10s)
  if stopped is not :exited(0) and Process.system() is not :windows {
    panic("the server didn't stop cleanly")
  }
}
