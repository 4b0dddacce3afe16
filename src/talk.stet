// Handles one connection: it sends what's in the client's outbox, and runs each line that it reads.
import net
import shared_state
import tasks
import server/listener
import ./command { Command }
import ./guide
import ./hall { Shared }
import ./pace { Allowance, TooSoon }
import ./refusal { Refusal }
import ./room { ClientId }

const max_typed_line_size = 512

pub const options: listener.Options = listener.Options {
  idle_timeout: 10m,
  read_timeout: 10m,
  shutdown_timeout: 4s,
  files_per_connection: 0,
  memory_per_connection: 2 * hall.max_outbox_size,
  limits: tasks.Limits { cpu: :per_slice(10s), memory: 4 << 20 },
}

// However the connection ends, even in a panic, dropping its Session gives up its place.
unique type Session { client: ClientId } cleanup disconnect(client)

fn disconnect(client: ClientId) {
  shared_state.change(Shared, (state, tx) => state.disconnect(edit tx, client))
}

// The client has been sent its last line.
data Dismissed {}

pub fn handle_connection(edit connection: listener.Connection) {
  session = Session { client: shared_state.change(Shared, (state, _) => state.connect()) }
  tell(session.client, guide.welcome)
  run_lines(edit connection, session.client) catch Dismissed(_) {}
}

fn run_lines(edit connection: listener.Connection, client: ClientId) {
  var allowance = Allowance()
  loop {
    run_next_line(edit connection, edit allowance, client) catch Refusal(reason) {
      reply = "! {reason.message}"
      if reason == :wrong_key { dismiss(client, reply) } else { tell(client, reply) }
    }
  }
}

// Call this before each wait, and end the wait when there's more output. Otherwise the outbox can
// fill, and a client that reads everything is dropped.
fn send_outbox(edit connection: listener.Connection, client: ClientId) {
  outbox = shared_state.change(Shared, (state, _) => state.take_outbox(client))
  connection.send(outbox.text)
  if outbox.is_last { fail Dismissed {} }
}

fn has_output(client: ClientId) -> Bool {
  shared_state.read(Shared, state => state.has_output(client))
}

// Every line spends the connection's allowance. One that a room accepts spends its seat's too.
fn run_next_line(
  edit connection: listener.Connection,
  edit allowance: Allowance,
  client: ClientId,
) {
  line = read_line(edit connection, client)
  if not when_allowed(edit connection, client, () => allowance.spend()) { return }

  :whole(bytes) = line else fail Refusal.line_too_long
  parsed = command.parse(bytes) else return
  if not when_allowed(edit connection, client, () => run_command(client, parsed)) { return }

  // A player may only listen. Keepalive drops a dead one.
  if parsed is :join(_, _) | :rejoin(_, _) { connection.idle_timeout = forever }
}

// Tries `act` until it isn't too soon. Returns false if the task is canceled first.
fn when_allowed(
  edit connection: listener.Connection,
  client: ClientId,
  act: fn() fails TooSoon | Refusal,
) -> Bool {
  loop {
    act() catch TooSoon { delay } {
      send_outbox(edit connection, client)
      connection.flush()
      _ = hall.output_signal(client).wait_until(delay, () => has_output(client))
      if tasks.is_canceled() { return false }
      continue
    }

    return true
  }
}

fn run_command(client: ClientId, parsed: Command) {
  match parsed {
    :help => tell(client, guide.help)
    :rules => tell(client, guide.rules)
    :quit => shared_state.change(Shared, (state, tx) => state.quit(edit tx, client))
    :join(room_name, name) => {
      shared_state.change(Shared, (state, tx) => state.join(edit tx, client, room_name, name))
    }
    :rejoin(room_name, key) => {
      shared_state.change(Shared, (state, tx) => state.rejoin(edit tx, client, room_name, key))
    }
    :in_room(request) => {
      shared_state.change(Shared, (state, tx) => state.run(edit tx, client, request))
    }
  }
}

type Line = whole(List<u8>) | too_long

fn read_line(edit connection: listener.Connection, client: ClientId) -> Line {
  var is_too_long = false
  loop {
    send_outbox(edit connection, client)
    connection.mark_idle()
    line = connection.read_line_or(
      max_typed_line_size,
      hall.output_signal(client),
      () => has_output(client),
    ) catch :too_long {
      // `skip_line` would hold up the outbox. One byte is kept, so that the line is still begun.
      connection.skip(connection.buffered().find_or_end('\n') - 1)
      is_too_long = true
      continue
    }

    if line is some(bytes) {
      return if is_too_long { :too_long } else { :whole(bytes) }
    }
  }
}

// Replies go through the outbox too, so that they stay in order with the room's news.
fn tell(client: ClientId, text: Str) {
  shared_state.change(Shared, (state, tx) => state.tell(edit tx, client, text))
}

fn dismiss(client: ClientId, text: Str) {
  shared_state.change(Shared, (state, tx) => state.dismiss(edit tx, client, text))
}

// The listener calls this whenever a connection ends, unless handle_connection returned normally.
pub fn send_goodbye(socket: net.Conn, reason: listener.EndReason) {
  match reason {
    :full => _ = Net.write(socket, "! The server is full.\n")
    :draining => _ = Net.write(socket, "! The server is shutting down.\n")
    :idle => _ = Net.write(socket, "! You were silent for too long.\n")
    :too_long | :stopped(_) | :closed | :aborted => {}
  }
}
