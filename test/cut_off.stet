// Cuts off every player of one game more than the built server keeps, over real sockets, with full
// rooms. PROGRAM has the server's path, and PORT has a free port.
import exec
import net
import settings
import tasks
import unix
import server/listener { Connection }

const kept_count = 1000
const players_per_room = 8

fn main() {
  program = Env.get("PROGRAM") else panic("PROGRAM isn't set")
  port = settings.port("PORT") else panic("PORT isn't set")
  command = exec.any_program(program, ["--listen", "127.0.0.1:{port}"])
  :started(server) = exec.start(command, exec.Start { output: :pipe, error: :inherit })
    else panic("the server didn't start")
  if Exec.stream(server, :output)?.next() is none { panic("the server didn't start") }

  kept = tasks.map_index(kept_count, max_tasks: 20, room => abandon_game(port, room))
  _ = tasks.sleep(1s)  // The server has to notice these before the one that's too many.
  extra = abandon_game(port, kept_count)

  // Its room is soon free, long before a minute is up.
  give_up_at = Clock.monotonic() + 10s
  while not is_accepted(port, "join room{kept_count} zed") {
    if Clock.monotonic() > give_up_at { panic("too many games were kept") }
    _ = tasks.sleep(100ms)
  }

  if is_accepted(port, extra) { panic("a closed game's key was accepted") }
  if not kept.all(line => is_accepted(port, line)) { panic("a game wasn't kept") }

  // On Windows, :term is a kill.
  stopped = exec.stop(server, :term, 10s)
  if stopped is not :exited(0) and Process.system() is not :windows {
    panic("the server didn't stop cleanly")
  }
}

// Starts a game and drops all of its connections. Returns the first player's `rejoin` line.
fn abandon_game(port: net.Port, room: Int) -> Text {
  lines = tasks.map_index(players_per_room, seat => {
    socket = net.connect("127.0.0.1", port)
    var connection = listener.wrap_outgoing(socket.id(), 30s)
    connection.send("join room{room} apprentice{seat}\n")
    if seat == 0 {
      _ = read_until(edit connection, line => line.count(",") == players_per_room - 1)
      connection.send("start\n")
    }

    told = read_until(edit connection, line => line.contains("`rejoin "))
    Text(told.split('`').get(1) else panic("there's no key"))
  })

  lines[0]
}

// Sends a `join` or a `rejoin` on a new connection.
fn is_accepted(port: net.Port, request: Str) -> Bool {
  socket = net.connect("127.0.0.1", port)
  var connection = listener.wrap_outgoing(socket.id(), 30s)
  connection.send("{request}\n")
  reply = read_until(
    edit connection,
    line => line.starts_with("!") or line.ends_with(" is back.") or line.contains(" joins. "),
  )
  not reply.starts_with("!")
}

fn read_until(edit connection: Connection, is_wanted: fn(Str) -> Bool) -> Text {
  loop {
    line = connection.read_line(1024).utf8_lossy()
    if is_wanted(line) { return line }
  }
}
