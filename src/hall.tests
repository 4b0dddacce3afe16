import tasks
import ./seat_key { key_in }

const five: List<Name> = ["ann", "bob", "cy", "di", "ed"]

fn room_name(number: Int) -> Name { "room{number}" }

// Returns the clients, of whom the first is Ann.
fn Hall.start_game(edit self, edit tx: Tx, number: Int) -> List<ClientId> {
  clients = five.map(_ => @connect())
  for seat, client in clients { @join(edit tx, client, room_name(number), five[seat]) }
  @run(edit tx, clients[0], :start)
  clients
}

// Starts a game and cuts all of its players off. Returns Ann's key.
fn Hall.abandon_game(edit self, edit tx: Tx, number: Int) -> Text {
  clients = @start_game(edit tx, number)
  heard = @take_outbox(clients[0]).text
  for client in clients { @disconnect(edit tx, client) }
  key_in(heard, room_name(number)) else panic("no key")
}

test "a thousand games are kept with nobody connected, and any further one closes at once" {
  var hall = Hall { phase_time: 3m }, tx = Tx.for_test()
  keys = List.filled_by(1001, number => hall.abandon_game(edit tx, number))
  expect hall.rooms.size() == 1000 and not hall.rooms.has(room_name(1000))
  expect hall.rejoin(edit tx, hall.connect(), room_name(1000), keys[1000]) fails Refusal.wrong_key

  // A game isn't counted while anyone is connected, but it is if the last of them quits.
  clients = hall.start_game(edit tx, 1001)
  for client in clients[1..] { hall.disconnect(edit tx, client) }
  expect hall.rooms.has(room_name(1001))
  hall.quit(edit tx, clients[0])
  expect not hall.rooms.has(room_name(1001))

  // Rejoining frees one place.
  hall.rejoin(edit tx, hall.connect(), room_name(0), keys[0])
  for number in [1002, 1003] { _ = hall.abandon_game(edit tx, number) }
  expect hall.rooms.has(room_name(1002)) and not hall.rooms.has(room_name(1003))

  // A game that's kept doesn't lose its place when its alarm is checked.
  hall.ring_alarm(edit tx, room_name(1), Clock.monotonic() + 30s)
  expect hall.rooms.size() == 1001

  // When the minutes are up, all the places are free.
  _ = tasks.sleep(1m)
  for (at, name) in hall.alarms_until(Clock.monotonic()) { hall.ring_alarm(edit tx, name, at) }
  expect hall.rooms.keys() == [room_name(0)] and hall.unattended_rooms.is_empty()
}
