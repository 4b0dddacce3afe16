// The state that all connections share: the rooms, and what each client has yet to be sent.
// The listener's limit on connections bounds both, apart from the games that are kept with nobody
// connected, which have a limit of their own.
import shared_state { KeyQueue, SharedState, Table, Tx, Visitor }
import tasks
import ./command { Name, RoomCommand }
import ./refusal { Refusal }
import ./room { ClientId, Room }

pub const max_outbox_size = 64 << 10  // A client that falls further behind is disconnected.
const max_unattended_rooms = 1000
const longest_round = 1s
const shortest_round = 1ms  // Sleeps are no more exact than this.
const output_added = tasks.Notify.new()

// If `is_last` is set, the connection ends once `text` has been sent.
pub data Outbox { text: Text = "", is_last: Bool = false }

pub shared port Shared = SharedState<Hall>

pub type Hall {
  phase_time: Duration,
  rooms: Table<Name, Room> = Table(),
  unattended_rooms: KeyQueue<Name> = KeyQueue(),  // those that are kept with nobody connected
  room_names: Table<ClientId, Name> = Table(),
  outboxes: Table<ClientId, Outbox> = Table(),
  connection_count: Int = 0,
}

fn Hall.visit_tables(edit self, edit visitor: Visitor) {
  @rooms.visit(edit visitor)
  @unattended_rooms.visit(edit visitor)
  @room_names.visit(edit visitor)
  @outboxes.visit(edit visitor)
}

pub fn new(phase_time: Duration) -> SharedState<Hall> {
  shared_state.new(Hall { phase_time }, Hall.visit_tables)
}

pub fn Hall.connect(edit self) -> ClientId {
  @connection_count += 1
  client = ClientId(@connection_count)
  @outboxes.put(client, Outbox {})
  client
}

pub fn Hall.quit(edit self, edit tx: Tx, client: ClientId) {
  @dismiss(edit tx, client, "Goodbye.")
  room_name = @room_names.get(client) else return
  @rooms.at_to_edit(room_name).leave(client)
  @settle(edit tx, room_name)
  @room_names.remove(client)
}

// Follows every connection's end. A client who is still in a room by then has been cut off.
pub fn Hall.disconnect(edit self, edit tx: Tx, client: ClientId) {
  if @room_names.get(client) is some(room_name) {
    @rooms.at_to_edit(room_name).cut_off(client, Clock.monotonic())
    @settle(edit tx, room_name)
  }

  @room_names.remove(client)
  @outboxes.remove(client)
}

pub fn Hall.join(edit self, edit tx: Tx, client: ClientId, room_name: Name, name: Name) {
  if @room_names.has(client) { fail Refusal.in_a_room }
  @rooms.get_or_insert(room_name, Room(room_name, @phase_time)).join(client, name)
  @room_names.put(client, room_name)
  @settle_line(edit tx, room_name, client)
}

pub fn Hall.rejoin(edit self, edit tx: Tx, client: ClientId, room_name: Name, key: Str) {
  if @room_names.has(client) { fail Refusal.in_a_room }
  edit found = @rooms.get_to_edit(room_name) else fail Refusal.wrong_key
  if found.rejoin(client, key) is some(replaced) {
    @room_names.remove(replaced)
    @dismiss(edit tx, replaced, "! You have rejoined from another connection.")
  }

  @room_names.put(client, room_name)
  @settle_line(edit tx, room_name, client)
}

pub fn Hall.run(edit self, edit tx: Tx, client: ClientId, request: RoomCommand) {
  room_name = @room_names.get(client) else fail Refusal.not_in_a_room
  @rooms.at_to_edit(room_name).run(client, request)
  @settle_line(edit tx, room_name, client)
}

// Runs until the server stops. Each round lists the alarms that fall due before the next, and rings
// each at its time. A round is no longer than a phase, so no alarm is both set and due in one.
// A panic in one room doesn't stop the others' clocks.
pub fn ring_alarms() {
  phase_time = shared_state.read(Shared, state => state.phase_time)
  round_time = min(max(phase_time, shortest_round), longest_round)
  loop {
    round_end = Clock.monotonic() + round_time
    for (at, room_name) in shared_state.read(Shared, state => state.alarms_until(round_end)) {
      if at > Clock.monotonic() and not sleep_until(at) { return }
      tasks.isolated(() => {
        shared_state.change(Shared, (state, tx) => state.ring_alarm(edit tx, room_name, at))
      }) catch stop {
        Log.line("a room's alarm failed: {stop}")
      }
    }

    if not sleep_until(round_end) { return }
  }
}

// Returns false if the task is canceled first.
fn sleep_until(time: MonotonicTime) -> Bool {
  tasks.sleep(max(time - Clock.monotonic(), 0s)) is :woke
}

// Lists them with the earliest first.
fn Hall.alarms_until(self, end: MonotonicTime) -> List<(MonotonicTime, Name)> {
  var alarms = List<(MonotonicTime, Name)>()
  @rooms.each((room_name, one) => {
    for at in one.alarm_times() {
      if at <= end { alarms.push((at, room_name)) }
    }
  })

  alarms.sorted()
}

fn Hall.ring_alarm(edit self, edit tx: Tx, room_name: Name, now: MonotonicTime) {
  edit due = @rooms.get_to_edit(room_name) else return  // It may have just closed.
  due.ring_alarm_if_due(now)
  @settle(edit tx, room_name)
}

// Follows each line that a room accepts. If the line came too soon, this fails, which drops the
// whole change.
fn Hall.settle_line(edit self, edit tx: Tx, room_name: Name, client: ClientId) {
  @rooms.at_to_edit(room_name).spend_allowance(client)
  @settle(edit tx, room_name)
}

// Follows each change to a room, to deliver its letters and close it if it can't be kept.
fn Hall.settle(edit self, edit tx: Tx, room_name: Name) {
  letters = @rooms.at_to_edit(room_name).take_letters()
  for letter in letters { @tell(edit tx, letter.to, letter.text) }

  @unattended_rooms.remove(room_name)
  changed = @rooms.at(room_name)
  if changed.is_anyone_connected() { return }
  if changed.is_deserted() or @unattended_rooms.size() >= max_unattended_rooms {
    @rooms.remove(room_name)
  } else {
    @unattended_rooms.push_back(room_name)
  }
}

pub fn Hall.tell(edit self, edit tx: Tx, client: ClientId, text: Str) {
  edit outbox = @outboxes.at_to_edit(client)
  if outbox.is_last { return }
  outbox.is_last = outbox.text.size + text.size >= max_outbox_size
  outbox.text.add(if outbox.is_last { "! You fell too far behind." } else { text })
  outbox.text.add("\n")
  tx.wake_all(output_signal(client))
}

// Sends a last line, and then ends the connection.
pub fn Hall.dismiss(edit self, edit tx: Tx, client: ClientId, text: Str) {
  @tell(edit tx, client, text)
  @outboxes.at_to_edit(client).is_last = true
}

// This is woken when the client's outbox grows.
pub fn output_signal(client: ClientId) -> tasks.Notify { output_added.derive(Int(client)) }

pub fn Hall.has_output(self, client: ClientId) -> Bool { @outboxes.at(client).text != "" }

pub fn Hall.take_outbox(edit self, client: ClientId) -> Outbox {
  replace(edit @outboxes.at_to_edit(client), Outbox {})
}
