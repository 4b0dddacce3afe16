// Plays many full rooms at once against the built server, over real sockets, with the longest names
// and lines.
import tasks
import server/listener { Connection }
import ./built_server { with_connection, with_server }

const room_count = 50
const players_per_room = 8
const max_typed_line_size = 512

fn main() {
  with_server(port => {
    endings = tasks.map_index(room_count * players_per_room, player => {
      with_connection(port, connection => {
        play(edit connection, player / players_per_room, player % players_per_room)
      })
    })

    // Nobody draws, so each room's traitor is its only winner.
    if not endings.chunks(players_per_room).all(room => room.count(has_won => has_won) == 1) {
      panic("a room didn't have exactly one winner")
    }
  })
}

// Returns whether this player won.
fn play(edit connection: Connection, room: Int, seat: Int) -> Bool {
  speech = "x".repeat(max_typed_line_size - "say ".size)
  name = "apprentice{seat.zero_pad(2)}"
  connection.send("join room{room.zero_pad(8)} {name}\nsay {speech}\n")
  var heard_speech = ""
  loop {
    line = connection.read_line(2 * max_typed_line_size).utf8_lossy()
    if line.starts_with("!") { panic("a line was refused") }
    if line.starts_with("<") and line.size > 80 { panic("a line of speech was too long") }
    if line.strip_prefix("<{name}> ") is some(said) { heard_speech.add(said) }
    if line.ends_with("You win!") or line.ends_with("You lose.") {
      if heard_speech != speech { panic("the longest line was lost") }
      return line.ends_with("You win!")
    }

    if reply_to(line, seat) is some(reply) { connection.send("{reply}\n") }
  }
}

fn reply_to(line: Str, seat: Int) -> Text? {
  is_room_full = line.contains(" joins. ") and line.count(",") == players_per_room - 1
  if is_room_full and seat == 0 { return "start" }
  if line.starts_with("Your arc is") { return "ready" }
  if line.starts_with("You hold") { return "draw none" }
  if line.starts_with("Type `examine") { return "examine 40" }
  if line.starts_with("Type `trust") { return "history\ntrust all" }
  none
}
