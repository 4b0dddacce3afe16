// Cuts off every player of one game more than the built server keeps, over real sockets, with full
// rooms.
import net
import tasks
import server/listener { Connection }
import ./built_server { with_connection, with_server }

const kept_count = 1000
const players_per_room = 8

fn main() {
  with_server(port => {
    kept = tasks.map_index(kept_count, max_tasks: 20, room => abandon_game(port, room))
    _ = tasks.sleep(1s)  // The server has to notice these before the one that's too many.
    extra = abandon_game(port, kept_count)

    // Its room is soon free, long before a minute is up.
    give_up_at = Clock.monotonic() + 10s
    while not is_accepted(port, "join room{kept_count} zed") {
      if Clock.monotonic() > give_up_at { panic("too many games were kept") }
      _ = tasks.sleep(100ms)
    }

    if is_accepted(port, extra) { panic("a closed game's key was accepted") }
    if not kept.all(line => is_accepted(port, line)) { panic("a game wasn't kept") }
  })
}

// Starts a game and drops all of its connections. Returns the first player's `rejoin` line.
fn abandon_game(port: net.Port, room: Int) -> Text {
  lines = tasks.map_index(players_per_room, seat => {
    with_connection(port, connection => wait_for_key(edit connection, room, seat))
  })

  lines[0]
}

// The first seat starts the game once the room is full. Returns this seat's `rejoin` line.
fn wait_for_key(edit connection: Connection, room: Int, seat: Int) -> Text {
  connection.send("join room{room} apprentice{seat}\n")
  if seat == 0 {
    _ = read_until(edit connection, line => line.count(",") == players_per_room - 1)
    connection.send("start\n")
  }

  told = read_until(edit connection, line => line.contains("`rejoin "))
  told.split('`').get(1) else panic("there's no key")
}

// Sends a `join` or a `rejoin` on a new connection.
fn is_accepted(port: net.Port, request: Str) -> Bool {
  with_connection(port, connection => {
    connection.send("{request}\n")
    reply = read_until(
      edit connection,
      line => line.starts_with("!") or line.ends_with(" is back.") or line.contains(" joins. "),
    )
    not reply.starts_with("!")
  })
}

fn read_until(edit connection: Connection, is_wanted: fn(Str) -> Bool) -> Text {
  loop {
    line = connection.read_line(1024).utf8_lossy()
    if is_wanted(line) { return line }
  }
}
