// A room of players: who is in it, how they come and go, and the letters that they're sent. Its
// parts answer their requests, and move their game on.
part room_phases, room_requests, room_rules, secrecy

import ./board { Board }
import ./bot { BotCount }
import ./command { Name, RoomCommand }
import ./game { Game, Move, Secrets, max_players }
import ./narration { Countdown }
import ./pace { Allowance, TooSoon }
import ./refusal { Refusal }
import ./seat_key { SeatKey }
import ./speech
import ./timer { Timer }

const grace_time = 1m  // This is how long a game waits for a player who is cut off.

// Identifies one connection.
pub type ClientId = distinct Int

// Lines for one connection. A room returns these, and the hall delivers them.
pub data Letter { to: ClientId, text: Text }

// A member who disconnects during a game keeps their seat until it ends, with no client. Their
// key takes it back, and each game deals a new one. If they were cut off, they're waited for until
// `grace_end`, when the alarm clears it. That minute runs on if they rejoin, but not if they quit.
data Member {
  name: Name,
  client: ClientId?,
  key: SeatKey? = none,
  grace_end: MonotonicTime? = none,
}

fn Member.is_connected_or_in_grace(self) -> Bool { @client is not none or @grace_end is not none }

// The members are the people. During a game, a member's position is their seat in it, and the bots
// sit after them. `allowances` has one for each position, which outlasts whoever is there, so that
// a new connection doesn't bring a new burst.
pub type Room {
  name: Name,
  phase_time: Duration,
  allowances: List<Allowance>,
  members: List<Member> = [],
  bot_count: BotCount = 0,
  game: Game? = none,
  timer: Timer? = none,
  recap: Text? = none,  // what `history` says of the last game
  letters: List<Letter> = [],
}
  // Silence can't hold up a game, since its clock is always running.
  claim (@game is none) == (@timer is none)

  // A recap is kept only between games.
  claim @game is none or @recap is none

  // Every phase is timed by the room's own setting.
  claim if @timer is some(running) { running.phase_time == @phase_time }

  // Nobody shares a name or a connection, and nobody's seat moves during a game.
  claim @members.size + @bot_count <= 8
  claim @members.all_distinct(member => member.name)
  claim every i, one in @members {
    every j, other in @members { i == j or one.client is none or one.client != other.client }
  }

  claim if @game is some(current) {
    current.board.person_count == @members.size
      and current.board.names.size == @members.size + @bot_count
      and every seat, member in @members { current.board.names[seat] == member.name }
  }

pub fn Room.new(name: Name, phase_time: Duration) -> Room {
  Room { name, phase_time, allowances: List.filled(max_players, Allowance()) }
}

pub fn Room.is_anyone_connected(self) -> Bool { @members.any(member => member.client is not none) }

// Whether nobody is connected, and nobody's minute is still running.
pub fn Room.is_deserted(self) -> Bool {
  not @members.any(member => member.is_connected_or_in_grace())
}

pub fn Room.take_letters(edit self) -> List<Letter> { replace(edit @letters, []) }

pub fn Room.spend_allowance(edit self, client: ClientId) fails TooSoon {
  seat = @seat_of(client)
  @allowances[seat].spend()
}

pub fn Room.join(edit self, client: ClientId, name: Name) fails Refusal {
  require not @members.any(member => member.client == client)

  // A bot never keeps a person out, and gives up its place only if there's no other.
  claim succeeds
    == (old @game is none
      and (old @members).size < 8
      and every member in old @members { member.name != name })
  claim @bot_count == min(old @bot_count, 8 - @members.size)

  if @game is not none { fail Refusal.game_going_on }
  if @members.size >= max_players { fail Refusal.room_full }
  if @members.any(member => member.name == name) { fail Refusal.name_taken }
  if @apprentice_count() == max_players { @bot_count -= 1 }
  @members.push(Member { name, client })
  @tell_everyone(narration.joined(name, @lobby()))
}

// Returns the connection that had the seat, since the server may not have noticed that it's dead.
pub fn Room.rejoin(edit self, client: ClientId, key: Str) -> ClientId? fails Refusal {
  require not @members.any(member => member.client == client)

  // A seat changes hands only for its own key.
  claim succeeds == any member in old @members { member.key?.text == key }
  claim @members.size == (old @members).size
  claim every seat, member in @members {
    member == (old @members)[seat]
      or (member.key?.text == key and member == Member { ..(old @members)[seat], client })
  }

  seat = @members.find_where(member => member.key is some(own) and own.matches(key))
    else fail Refusal.wrong_key
  replaced = replace(edit @members[seat].client, client)
  @tell_everyone(narration.rejoined(@members[seat].name))
  @tell(seat, @describe(seat, Clock.monotonic()))
  replaced
}

// The client goes, and nobody waits for them. Either they typed `quit`, or their connection ended
// between games.
pub fn Room.leave(edit self, client: ClientId) {
  claim every seat, member in old @members {
    if member.grace_end is not none and member.client != client { waits_for(old self, self, seat) }
  }

  seat = @seat_of(client)
  @members[seat].client = none
  @members[seat].grace_end = none
  @tell_everyone(narration.left(@members[seat].name))
  if @game is none { @free_empty_seats() } else { @advance_while_nobody_is_awaited() }
}

// The client's connection has ended without a `quit`. Between games, that's the same as leaving.
pub fn Room.cut_off(edit self, client: ClientId, now: MonotonicTime) {
  // A game stays as it was, and begins to wait a minute for them.
  claim if old @game is not none {
    @game == old @game and @timer == old @timer and every seat, member in old @members {
      @members[seat]
        == if member.client == client {
          Member { ..member, client: none, grace_end: now + 60s }
        } else {
          member
        }
    }
  }

  if @game is none { return @leave(client) }
  seat = @seat_of(client)
  @members[seat].client = none
  @members[seat].grace_end = now + grace_time
  @tell_everyone(narration.cut_off(@members[seat].name))
}

fn Room.free_empty_seats(edit self) {
  require @game is none

  @members.retain(member => member.client is not none)
}

fn Room.lobby(self) -> Text { narration.lobby(@member_names(), @bot_count) }

fn Room.member_names(self) -> List<Text> { @members.map(member => Text(member.name)) }

fn Room.connected_seats(self) -> List<Int> {
  claim result.is_sorted() and result.all_distinct(seat => seat)
  claim every seat: Int { result.has(seat) == (@members.get(seat)?.client is not none) }

  seats_where(@connections())
}

// Whether each member is connected.
fn Room.connections(self) -> List<Bool> { @members.map(member => member.client is not none) }

fn Room.grace_ends(self) -> List<MonotonicTime?> { @members.map(member => member.grace_end) }

fn seats_where(is_listed: [Bool]) -> List<Int> {
  List.filled_by(is_listed.size, seat => seat).filter(seat => is_listed[seat])
}

fn Room.apprentice_count(self) -> Int { @members.size + @bot_count }

fn Room.seat_of(self, client: ClientId) -> Int {
  @members.find_where(member => member.client == client)
    else panic("the hall only sends a room its own clients")
}

fn Room.tell(edit self, seat: Int, text: Str) {
  claim identical(self, Room { ..old self, letters: @letters })
  claim every client: ClientId {
    @told(client) == (old self).told(client) + line_if(@members[seat].client == client, text)
  }

  if @members[seat].client is some(to) { @letters.push(Letter { to, text }) }
}

fn Room.tell_everyone(edit self, text: Str) {
  claim identical(self, Room { ..old self, letters: @letters })
  claim every client: ClientId {
    @told(client) == (old self).told(client) + line_if(has_client(@members, client), text)
  }

  for seat in 0..@members.size { @tell(seat, text) }
}
