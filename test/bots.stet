// Plays many games at once against the built server, over real sockets, each of one person and
// seven bots.
import tasks
import server/listener { Connection }
import ./built_server { with_connection, with_server }

const room_count = 400

fn main() {
  with_server(port => {
    traitors = tasks.map_index(room_count, room => {
      with_connection(port, connection => play(edit connection, room))
    })

    if Set.of(traitors).size != 8 { panic("one of the eight was never the traitor") }
  })
}

// Returns the traitor's name.
fn play(edit connection: Connection, room: Int) -> Text {
  connection.send("join room{room.zero_pad(8)} apprentice00\nbots 7\nstart\n")
  var vote_count = 0, verdict_count = 0
  loop {
    line = connection.read_line(1024).utf8_lossy()
    if line.starts_with("!") { panic("a line was refused") }
    if line.contains(" trusts everyone") { vote_count += 1 }
    if line.contains(" is doubted by ") { verdict_count += 1 }
    if line.strip_prefix("The traitor was ") is some(name) {
      if verdict_count < 2 or vote_count != 8 * verdict_count { panic("not everyone voted") }
      return name
    }

    if reply_to(line) is some(reply) { connection.send("{reply}\n") }
  }
}

// The first two promises have the bots stretch and give spots back.
fn reply_to(line: Str) -> Text? {
  if line.starts_with("Your arc is") { return "promise 1\npromise 1-40\npromise 20-24\nready" }
  if line.starts_with("You hold") { return "draw none" }
  if line.starts_with("Type `examine") { return "examine 40" }
  if line.starts_with("Type `trust") { return "trust all but bot7" }
  none
}
