// Hurries many full rooms at once on the built server, over real sockets and by the real clock.
import tasks
import server/listener { Connection }
import ./built_server { with_connection, with_server }

const room_count = 50
const players_per_room = 8

fn main() {
  with_server(port => {
    began = Clock.monotonic()
    _ = tasks.map_index(room_count * players_per_room, player => {
      with_connection(port, connection => {
        play(edit connection, player / players_per_room, player % players_per_room)
        if not (30s <= Clock.monotonic() - began < 1m) { panic("a phase didn't end on time") }
      })
    })
  })
}

// Nobody is ready, and just half type `hurry`. Returns when the drawing begins.
fn play(edit connection: Connection, room: Int, seat: Int) {
  connection.send("join room{room.zero_pad(8)} apprentice{seat.zero_pad(2)}\n")
  var is_hurried = false, is_warned = false
  loop {
    line = connection.read_line(1024).utf8_lossy()
    if line.starts_with("!") { panic("a line was refused") }
    is_room_full = line.contains(" joins. ") and line.count(",") == players_per_room - 1
    if is_room_full and seat == 0 { connection.send("start\n") }
    if line.starts_with("Your arc is") and seat % 2 == 0 { connection.send("hurry\n") }
    if line.ends_with(" 4 of 8. Slow players have 30 seconds more.") { is_hurried = true }
    if line.starts_with("Hurry!") { is_warned = true }
    if line.starts_with("You hold") {
      if not (is_hurried and is_warned) { panic("a slow player wasn't told") }
      return
    }
  }
}
