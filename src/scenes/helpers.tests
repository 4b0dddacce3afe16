// What the scenes share. A scene runs the real main on a simulated network and clock.
import server/scenarios { checkpoint, wait, write_bytes }
import ../main
import ../refusal { Refusal }
import ../seat_key { key_in }

pub fn with_server(scenario: fn()) {
  scenarios.run(main.main, settings: ["--listen", "127.0.0.1:8090"], scenario)
}

pub fn with_phase_time(phase_time: Duration, scenario: fn()) {
  settings: List<Text> = ["--listen", "127.0.0.1:8090", "--phase-time", "{phase_time.ms()}ms"]
  scenarios.run(main.main, settings: settings.map(word => word[..]), scenario)
}

// Sends a line on the named connection, and returns all that has arrived since it was last read.
pub fn send(connection: Str, line: Str) -> Text {
  write_bytes(connection, "{line}\n", 200ms).bytes().utf8_lossy()
}

pub fn receive(connection: Str) -> Text { write_bytes(connection, "", 200ms).bytes().utf8_lossy() }

pub const five: List<Text> = ["ann", "bob", "cy", "di", "ed"]
pub const all_but_ed: List<Text> = ["ann", "bob", "cy", "di"]
pub const plain_moves: List<Text> = ["ready", "draw none", "examine 1", "trust all"]

// Adds what each of the five has heard since their own reply.
pub fn with_the_rest(replies: [Text]) -> List<Text> {
  List.filled_by(five.size, seat => replies[seat] + receive(five[seat]))
}

pub fn all_send(line: Str) -> List<Text> { with_the_rest(five.map(name => send(name, line))) }

// Reads and drops whatever the five have been sent.
pub fn catch_up() {
  for name in five { _ = receive(name) }
}

pub fn refused(reason: Refusal) -> Text { "! {reason.message}\n" }

pub fn hurry_news(name: Str, count: Str) -> Text { "{name} wants to hurry, which makes {count}.\n" }

pub fn hurried_news(name: Str, count: Str) -> Text {
  "{name} wants to hurry, which makes {count}. Slow players have 30 seconds more.\n"
}

pub fn time_left(seconds: Int, is_hurried: Bool) -> Text {
  hurried = if is_hurried { "has been hurried" } else { "hasn't been hurried" }
  "\n{seconds} {if seconds == 1 { "second" } else { "seconds" }} left. This phase {hurried}.\n"
}

// Returns what that answer to `look` should be later, if nothing has changed but the time.
pub fn with_seconds_left(look: Str, seconds: Int) -> Text {
  (earlier, later) = look.cut_text(" seconds left.")
  "{earlier.cut_last('\n').0}\n{seconds} seconds left.{later else panic("there's no time")}"
}

// A game, whose times count from the start of its first phase. The lists have an item for each
// person.
pub data TimedGame {
  room_name: Text,
  connections: List<Text>,
  began_ms: Int = 0,
  heard: List<Text>,  // all that they had been sent once the game began
}

// The people join the room, and the first of them starts a game. Each one's connection has their
// name, after `prefix`.
pub fn start_game(
  people: [Text] = five,
  bot_count: Int = 0,
  room_name: Str = "attic",
  prefix: Str = "",
) -> TimedGame {
  connections = people.map(name => "{prefix}{name}")
  heard = people.map(name => send("{prefix}{name}", "join {room_name} {name}"))
  var game = TimedGame { room_name, connections, heard }
  if bot_count > 0 { game.heard[0] += send(connections[0], "bots {bot_count}") }
  game.type_start()
  game
}

fn TimedGame.type_start(edit self) {
  @began_ms = checkpoint().at
  for seat, connection in @connections {
    @heard[seat] += if seat == 0 { send(connection, "start") } else { receive(connection) }
  }
}

// Plays a game from its start, with nobody drawing, so that the traitor wins on the third night.
pub fn TimedGame.play_to_end(self) {
  for line in plain_moves + plain_moves + plain_moves[..2] {
    for connection in @connections { _ = send(connection, line) }
  }
}

// The same people play again, once this game is over.
pub fn TimedGame.start_next_game(edit self) {
  @heard = @heard.map(_ => Text(""))
  @type_start()
}

pub fn TimedGame.keys(self) -> List<Text> {
  @heard.map(text => key_in(text, @room_name) else panic("there's no key"))
}

pub fn TimedGame.rejoin_line(self, seat: Int) -> Text { "rejoin {@room_name} {@keys()[seat]}" }

pub fn TimedGame.elapsed(self) -> Duration { Duration.from_ms(checkpoint().at - @began_ms) }

pub fn TimedGame.wait_until(self, time: Duration) {
  expect @elapsed() <= time
  wait(time - @elapsed())
}

// Expects the connection to hear the words from 40 ms before that time to 20 ms after it.
pub fn TimedGame.expect_at(self, time: Duration, connection: Str, words: Str) {
  @wait_until(time - 400ms)
  expect not receive(connection).contains(words)
  @wait_until(time - 40ms)
  expect write_bytes(connection, "", 1ms).bytes().is_empty()
  @wait_until(time + 20ms)
  expect write_bytes(connection, "", 1ms).bytes().contains(words)
}

// Returns just the answer to a line that's typed at that time.
pub fn TimedGame.send_at(self, time: Duration, name: Str, line: Str) -> Text {
  @wait_until(time - 300ms)
  _ = receive(name)
  @wait_until(time)
  send(name, line)
}

pub fn TimedGame.hurry_at(self, time: Duration, name: Str) -> Text { @send_at(time, name, "hurry") }

// Makes the last move of a phase, and counts times from the start of the next.
pub fn TimedGame.begin_phase(edit self, name: Str, line: Str) {
  @began_ms = checkpoint().at
  expect send(name, line).contains("== Night ")
}
