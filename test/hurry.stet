// Hurries many full rooms at once on the built server, over real sockets and by the real clock.
// PROGRAM has the server's path, and PORT has a free port.
import exec
import net
import settings
import tasks
import unix
import server/listener { Connection }

const room_count = 50
const players_per_room = 8

fn main() {
  program = Env.get("PROGRAM") else panic("PROGRAM isn't set")
  port = settings.port("PORT") else panic("PORT isn't set")
  command = exec.any_program(program, ["--listen", "127.0.0.1:{port}"])
  :started(server) = exec.start(command, exec.Start { output: :pipe, error: :inherit })
    else panic("the server didn't start")
  if Exec.stream(server, :output)?.next() is none { panic("the server didn't start") }

  began = Clock.monotonic()
  _ = tasks.map_index(room_count * players_per_room, player => {
    socket = net.connect("127.0.0.1", port)
    var connection = listener.wrap_outgoing(socket.id(), 30s)
    play(edit connection, player / players_per_room, player % players_per_room)
    if not (30s <= Clock.monotonic() - began < 1m) { panic("a phase didn't end on time") }
  })

  // On Windows, :term is a kill.
  stopped = exec.stop(server, :term, 10s)
  if stopped is not :exited(0) and Process.system() is not :windows {
    panic("the server didn't stop cleanly")
  }
}

// Nobody is ready, and just half type `hurry`. Returns when the drawing begins.
fn play(edit connection: Connection, room: Int, seat: Int) {
  connection.send("join room{room.zero_pad(8)} apprentice{seat.zero_pad(2)}\n")
  var is_hurried = false, is_warned = false
  loop {
    line = connection.read_line(1024).utf8_lossy()
    if line.starts_with("!") { panic("a line was refused") }
    is_room_full = line.contains(" joins. ") and line.count(",") == players_per_room - 1
    if is_room_full and seat == 0 { connection.send("start\n") }
    if line.starts_with("Your arc is") and seat % 2 == 0 { connection.send("hurry\n") }
    if line.ends_with(" 4 of 8. Slow players have 30 seconds more.") { is_hurried = true }
    if line.starts_with("Hurry!") { is_warned = true }
    if line.starts_with("You hold") {
      if not (is_hurried and is_warned) { panic("a slow player wasn't told") }
      return
    }
  }
}
