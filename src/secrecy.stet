// Proves that no request gives a secret away. Nothing calls this code. It makes requests in two
// rooms that look alike to one viewer, and claims that they still do.
part of room

// Both rooms have a game, and agree on all that the viewer may know. The others' roles, chalk,
// keys and letters may differ in any way, and so may what they've drawn, and whether they have.
spec fn look_alike(one: Room, other: Room, viewer: ClientId) -> Bool {
  one_game = one.game else return false
  other_game = other.game else return false
  one.told(viewer) == other.told(viewer)
    and one_game.board == other_game.board
    and one.timer == other.timer
    and one.phase_time == other.phase_time
    and one.members.size == other.members.size
    and every seat, member in one.members {
      member.client == other.members[seat].client
        and member.grace_end == other.members[seat].grace_end
        and (member.client != viewer or has_same_secrets(one_game, other_game, seat))
    }
}

spec fn has_same_secrets(one: Game, other: Game, seat: Int) -> Bool {
  require 0 <= seat < one.board.names.size and seat < other.board.names.size

  one.is_traitor(seat) == other.is_traitor(seat) and one.hand_of(seat) == other.hand_of(seat)
}

spec fn is_a_drawing(request: RoomCommand) -> Bool { request is :play(:draw(_) | :draw_all) }

// Whatever the viewer sends, and whatever another sends apart from a drawing, neither a refusal nor
// what the viewer is told depends on anyone else's secrets.
pub fn a_request_shows_nothing(
  edit one: Room,
  edit other: Room,
  viewer: ClientId,
  sender: ClientId,
  request: RoomCommand,
  now: MonotonicTime,
) -> ProofOnly<Bool> fails nothing {
  proved require look_alike(one, other, viewer)
  proved require sender == viewer or not is_a_drawing(request)
  claim result

  prove one.seat_of(sender) == other.seat_of(sender)
  prove one.attendance() == other.attendance()
  prove one.bot_count == other.bot_count
  prove has_client(one.members, viewer) == has_client(other.members, viewer)
  prove every seat, member in one.members { member.name == other.members[seat].name }
  prove one.connections() == other.connections() and one.grace_ends() == other.grace_ends()

  // A vote names the same seats in both rooms. Saying so keeps the proof steady.
  prove if request is :trust(names) | :trust_all_but(names)
      and one.seats_named(names) returns seats
      and other.seats_named(names) returns other_seats {
    seats == other_seats
  }

  refusal = one.refusal_of(sender, request, now)
  other_refusal = other.refusal_of(sender, request, now)

  // Taking the moves one at a time keeps the proof quick.
  prove if request is :play(_) { refusal == other_refusal }
  prove if request is :trust(_) { refusal == other_refusal }
  prove if request is :trust_all_but(_) { refusal == other_refusal }
  prove refusal == other_refusal by { cases request }
  prove one.game is some(a) and other.game is some(b) and a.board == b.board by { cases request }
  prove if request is :hurry { one.timer == other.timer }
  prove if request is :hurry { one.told(viewer) == other.told(viewer) }
  prove if request is :play(_) { one.told(viewer) == other.told(viewer) }
  prove if request is :trust(_) { one.told(viewer) == other.told(viewer) }
  prove if request is :trust_all_but(_) { one.told(viewer) == other.told(viewer) }
  prove one.told(viewer) == other.told(viewer) by { cases request }
  prove one.timer == other.timer and one.phase_time == other.phase_time
  prove one.members == (old one).members and other.members == (old other).members
  prove look_alike(one, other, viewer) by { cases request }
  proof_only(refusal == other_refusal and look_alike(one, other, viewer))
}

// Another's drawing looks like no request at all, whether it's their first, a change or refused.
pub fn a_drawing_shows_nothing(
  edit room: Room,
  viewer: ClientId,
  sender: ClientId,
  drawing: RoomCommand,
  now: MonotonicTime,
) -> ProofOnly<Bool> fails nothing {
  proved require room.game is not none and sender != viewer and is_a_drawing(drawing)
  claim result

  before = copy room
  _ = room.refusal_of(sender, drawing, now)
  prove room.told(viewer) == before.told(viewer)
  proof_only(look_alike(before, room, viewer))
}

fn Room.refusal_of(
  edit self,
  sender: ClientId,
  request: RoomCommand,
  now: MonotonicTime,
) -> Refusal? {
  @answer(sender, request, now) catch reason { return reason }
  none
}

// The rest are terms for the claims in room.stet.

// Returns the lines that are on their way to a client.
spec fn Room.told(self, client: ClientId) -> [Text] {
  @letters.filter(letter => letter.to == client).map(letter => letter.text)
}

spec fn is_a_move(request: RoomCommand) -> Bool {
  request is :play(_) | :trust(_) | :trust_all_but(_)
}

spec fn line_if(is_told: Bool, line: Text) -> [Text] {
  if is_told { [line] } else { [] }
}

spec fn has_client(members: [Member], client: ClientId) -> Bool {
  members.any(member => member.client == client)
}

spec fn Room.refusal_for(self, seat: Int, move: Move, now: MonotonicTime) -> Refusal? {
  require 0 <= seat < @members.size

  current = @game else return :no_game
  game.refusal_for(
    current.board,
    seat,
    current.hand_of(seat).chalk,
    move,
    @is_in_closing_seconds(now),
  )
}

spec fn Room.time_limit(self) -> MonotonicTime? { @timer?.limit }

// Returns when slow players' time is up, which is before the time limit in a hurried phase.
spec fn Room.deadline(self) -> MonotonicTime? { @timer?.end }

spec fn Room.is_in_closing_seconds(self, now: MonotonicTime) -> Bool {
  @deadline() is some(end) and end - now <= if @phase_time < 40s { @phase_time / 2 } else { 20s }
}

spec fn Room.needs_move_from(self, seat: Int) -> Bool {
  @game is some(current) and current.needs_move_from(seat)
}

// The seat keeps its minute while the game lasts, and a phase that needs its move goes on.
spec fn waits_for(before: Room, after: Room, seat: Int) -> Bool {
  (after.game is none or after.members.get(seat) == before.members.get(seat))
    and if before.needs_move_from(seat) {
      after.needs_move_from(seat)
        and after.game?.board.phase == before.game?.board.phase
        and after.time_limit() == before.time_limit()
    } else {
      true
    }
}

spec fn keeps_every_promise(before: Board, after: Board) -> Bool {
  opaque
  every seat, promise in before.tonight.promises {
    every spot in 1..=5 * before.names.size {
      if promise is some(was) and was.passes(spot) {
        after.tonight.promises.get(seat) is some(some(arc)) and arc.passes(spot)
      }
    }
  }
}

// All that an accepted move does to a game.
spec fn is_played(before: Game, after: Game, seat: Int, move: Move, is_closing: Bool) -> Bool {
  require 0 <= seat < before.board.names.size

  drawn = game.drawn_after(before.board, seat, before.hand_of(seat).drawn, move)
  after.board == game.board_after(before.board, seat, move, is_closing)
    and after.board.names.size == before.board.names.size
    and every other in 0..before.board.names.size {
      (was, now) = (before.hand_of(other), after.hand_of(other))
      after.is_traitor(other) == before.is_traitor(other)
        and now.chalk == was.chalk
        and now.drawn == if other == seat { drawn } else { was.drawn }
        and now.has_drawn == (was.has_drawn or (other == seat and move is :draw(_) | :draw_all))
    }
}
