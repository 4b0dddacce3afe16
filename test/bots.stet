// Plays many games at once against the built server, over real sockets, each of one person and
// seven bots. PROGRAM has the server's path, and PORT has a free port.
import exec
import net
import settings
import tasks
import unix
import server/listener { Connection }

const room_count = 400

fn main() {
  program = Env.get("PROGRAM") else panic("PROGRAM isn't set")
  port = settings.port("PORT") else panic("PORT isn't set")
  command = exec.any_program(program, ["--listen", "127.0.0.1:{port}"])
  :started(server) = exec.start(command, exec.Start { output: :pipe, error: :inherit })
    else panic("the server didn't start")
  if Exec.stream(server, :output)?.next() is none { panic("the server didn't start") }

  traitors = tasks.map_index(room_count, room => {
    socket = net.connect("127.0.0.1", port)
    var connection = listener.wrap_outgoing(socket.id(), 30s)
    play(edit connection, room)
  })

  if Set.of(traitors).size != 8 { panic("one of the eight was never the traitor") }

  // On Windows, :term is a kill.
  stopped = exec.stop(server, :term, 10s)
  if stopped is not :exited(0) and Process.system() is not :windows {
    panic("the server didn't stop cleanly")
  }
}

// Returns the traitor's name.
fn play(edit connection: Connection, room: Int) -> Text {
  connection.send("join room{room.zero_pad(8)} apprentice00\nbots 7\nstart\n")
  var vote_count = 0, verdict_count = 0
  loop {
    line = connection.read_line(1024).utf8_lossy()
    if line.starts_with("!") { panic("a line was refused") }
    if line.contains(" trusts everyone") { vote_count += 1 }
    if line.contains(" is doubted by ") { verdict_count += 1 }
    if line.strip_prefix("The traitor was ") is some(name) {
      if verdict_count < 2 or vote_count != 8 * verdict_count { panic("not everyone voted") }
      return name
    }

    if reply_to(line) is some(reply) { connection.send("{reply}\n") }
  }
}

// The first two promises have the bots stretch and give spots back.
fn reply_to(line: Str) -> Text? {
  if line.starts_with("Your arc is") { return "promise 1\npromise 1-40\npromise 20-24\nready" }
  if line.starts_with("You hold") { return "draw none" }
  if line.starts_with("Type `examine") { return "examine 40" }
  if line.starts_with("Type `trust") { return "trust all but bot7" }
  none
}
