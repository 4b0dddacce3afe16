// Starts the built server for the scripts beside this file, and connects to it. PROGRAM has the
// server's path, and PORT has a free port.
import exec
import net
import settings
import unix
import server/listener { Connection }

// The server runs while `script` does, and then has to stop cleanly.
pub fn with_server<E>(script: fn(net.Port) fails E) {
  program = Env.get("PROGRAM") else panic("PROGRAM isn't set")
  port = settings.port("PORT") else panic("PORT isn't set")
  command = exec.any_program(program, ["--listen", "127.0.0.1:{port}"])
  :started(server) = exec.start(command, exec.Start { output: :pipe, error: :inherit })
    else panic("the server didn't start")
  if Exec.stream(server, :output)?.next() is none { panic("the server didn't start") }

  script(port)

  // On Windows, :term is a kill.
  stopped = exec.stop(server, :term, 10s)
  if stopped is not :exited(0) and Process.system() is not :windows {
    panic("the server didn't stop cleanly")
  }
}

// The connection is dropped, with no `quit`, when `talk` returns.
pub fn with_connection<T, E>(port: net.Port, talk: fn(edit Connection) -> T fails E) -> T {
  socket = net.connect("127.0.0.1", port)
  var connection = listener.wrap_outgoing(socket.id(), 30s)
  talk(edit connection)
}
