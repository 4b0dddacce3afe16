// A room of players: who is in it, and who is told what.
import ./command { Name, RoomCommand }
import ./refusal { Refusal }

const max_players = 8

// Identifies one connection.
pub type ClientId = distinct Int

// Lines for one connection. A room returns these, and the hall delivers them.
pub data Letter { to: ClientId, text: Text }

data Member { name: Name, client: ClientId }

pub type Room { members: List<Member> = [], letters: List<Letter> = [] }

pub fn Room.new() -> Room { Room {} }

pub fn Room.is_deserted(self) -> Bool { @members.is_empty() }

pub fn Room.take_letters(edit self) -> List<Letter> { replace(edit @letters, []) }

pub fn Room.join(edit self, client: ClientId, name: Name) fails Refusal {
  if @members.size >= max_players { fail Refusal.room_full }
  if @members.any(member => member.name == name) { fail Refusal.name_taken }
  @members.push(Member { name, client })
  @tell_everyone("{name} joins. {@describe_lobby()}")
}

pub fn Room.leave(edit self, client: ClientId) {
  member = @members.remove(@seat_of(client))
  @tell_everyone("{member.name} leaves.")
}

pub fn Room.run(edit self, client: ClientId, request: RoomCommand) {
  seat = @seat_of(client)
  match request {
    :say(text) => @tell_everyone("<{@members[seat].name}> {text}")
    :look => @tell(seat, @describe_lobby())
  }
}

fn Room.describe_lobby(self) -> Text { "Here: {@members.map(member => member.name).join(", ")}." }

fn Room.seat_of(self, client: ClientId) -> Int {
  @members.find_where(member => member.client == client)
    else panic("the hall only sends a room its own clients")
}

fn Room.tell(edit self, seat: Int, text: Str) {
  @letters.push(Letter { to: @members[seat].client, text })
}

fn Room.tell_everyone(edit self, text: Str) {
  for seat in 0..@members.size { @tell(seat, text) }
}
