// Handles one connection: it sends what's in the client's outbox, and runs each line that it reads.
import net
import rate_limit { Bucket, BucketLimit }
import shared_state
import tasks
import server/listener
import ./command
import ./guide
import ./hall { Shared }
import ./refusal { Refusal }
import ./room { ClientId }

const max_line_size = 512

// Faster lines are slowed down, so that a flood can't fill the other players' outboxes.
const line_pace = BucketLimit { n: 10, per: 1s, burst: 50 }

pub const options: listener.Options = listener.Options {
  idle_timeout: 10m,
  read_timeout: 10m,
  shutdown_timeout: 4s,
  files_per_connection: 0,
  memory_per_connection: 2 * hall.max_outbox_size,
  limits: tasks.Limits { cpu: :per_slice(10s), memory: 4 << 20 },
}

// However the connection ends, even in a panic, dropping its Session gives up its place.
unique type Session { client: ClientId } cleanup disconnect(client)

fn disconnect(client: ClientId) {
  shared_state.change(Shared, (state, tx) => state.disconnect(edit tx, client))
}

pub fn handle_connection(edit connection: listener.Connection) {
  session = Session { client: shared_state.change(Shared, (state, _) => state.connect()) }
  tell(session.client, guide.welcome)
  var allowance = Bucket.full(line_pace, Clock.monotonic())
  loop {
    outbox = shared_state.change(Shared, (state, _) => state.take_outbox(session.client))
    connection.send(outbox.text)
    if outbox.is_last { return }

    connection.mark_idle()
    run_next_line(edit connection, edit allowance, session.client) catch Refusal(reason) {
      reply = "! {reason.message}"
      if reason == :wrong_key {
        dismiss(session.client, reply)
      } else {
        tell(session.client, reply)
      }
    }
  }
}

fn run_next_line(edit connection: listener.Connection, edit allowance: Bucket, client: ClientId) {
  line = read_line(edit connection, client) else return
  while allowance.try_take(line_pace, Clock.monotonic()) is :wait(delay) {
    connection.flush()
    if tasks.sleep(delay) is not :woke { return }
  }

  match command.parse(line) else return {
    :help => tell(client, guide.help)
    :rules => tell(client, guide.rules)
    :quit => dismiss(client, "Goodbye.")
    :join(room_name, name) => {
      shared_state.change(Shared, (state, tx) => state.join(edit tx, client, room_name, name))
      connection.idle_timeout = forever  // A player may only listen. Keepalive drops a dead one.
    }
    :rejoin(room_name, key) => {
      shared_state.change(Shared, (state, tx) => state.rejoin(edit tx, client, room_name, key))
      connection.idle_timeout = forever
    }
    :in_room(request) => {
      shared_state.change(Shared, (state, tx) => state.run(edit tx, client, request))
    }
  }
}

// Returns none if there's output to send before a whole line has arrived.
fn read_line(edit connection: listener.Connection, client: ClientId) -> List<u8>? {
  connection.read_line_or(
    max_line_size,
    hall.output_signal(client),
    () => shared_state.read(Shared, state => state.has_output(client)),
  ) catch :too_long {
    connection.skip_line()
    fail Refusal.line_too_long
  }
}

// Replies go through the outbox too, so that they stay in order with the room's news.
fn tell(client: ClientId, text: Str) {
  shared_state.change(Shared, (state, tx) => state.tell(edit tx, client, text))
}

fn dismiss(client: ClientId, text: Str) {
  shared_state.change(Shared, (state, tx) => state.dismiss(edit tx, client, text))
}

// The listener calls this whenever a connection ends, unless handle_connection returned normally.
pub fn send_goodbye(socket: net.Conn, reason: listener.EndReason) {
  match reason {
    :full => _ = Net.write(socket, "! The server is full.\n")
    :draining => _ = Net.write(socket, "! The server is shutting down.\n")
    :idle => _ = Net.write(socket, "! You were silent for too long.\n")
    :too_long | :stopped(_) | :closed | :aborted => {}
  }
}
