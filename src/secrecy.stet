// Proves that no request gives a secret away. Nothing calls this code. It makes requests in two
// rooms that look alike to one viewer, and claims that they still do.
part of room

// Both rooms have a game, and agree on all that the viewer may know. The others' roles, chalk,
// keys and letters may differ in any way, and so may what they've drawn, and whether they have.
spec fn look_alike(one: Room, other: Room, viewer: ClientId) -> Bool {
  one_game = one.game else return false
  other_game = other.game else return false
  one.told(viewer) == other.told(viewer)
    and one_game.board == other_game.board
    and one.timer == other.timer
    and one.phase_time == other.phase_time
    and one.members.size == other.members.size
    and every seat, member in one.members {
      member.client == other.members[seat].client
        and member.grace_end == other.members[seat].grace_end
        and (member.client != viewer or has_same_secrets(one_game, other_game, seat))
    }
}

spec fn has_same_secrets(one: Game, other: Game, seat: Int) -> Bool {
  require 0 <= seat < one.board.names.size and seat < other.board.names.size

  one.is_traitor(seat) == other.is_traitor(seat) and one.hand_of(seat) == other.hand_of(seat)
}

spec fn is_a_drawing(request: RoomCommand) -> Bool { request is :play(:draw(_) | :draw_all) }

// Whatever the viewer sends, and whatever another sends apart from a drawing, neither a refusal nor
// what the viewer is told depends on anyone else's secrets.
pub fn a_request_shows_nothing(
  edit one: Room,
  edit other: Room,
  viewer: ClientId,
  sender: ClientId,
  request: RoomCommand,
  now: MonotonicTime,
) -> ProofOnly<Bool> fails nothing {
  proved require look_alike(one, other, viewer)
  proved require sender == viewer or not is_a_drawing(request)
  claim result

  prove one.seat_of(sender) == other.seat_of(sender)
  prove one.can_hold_up() == other.can_hold_up()
  prove one.bot_count == other.bot_count
  prove has_client(one.members, viewer) == has_client(other.members, viewer)
  prove every seat, member in one.members { member.name == other.members[seat].name }
  prove one.connections() == other.connections() and one.grace_ends() == other.grace_ends()

  // A vote names the same seats in both rooms. Saying so keeps the proof steady.
  prove if request is :trust(names) | :trust_all_but(names)
      and one.seats_named(names) returns seats
      and other.seats_named(names) returns other_seats {
    seats == other_seats
  }

  refusal = one.refusal_of(sender, request, now)
  other_refusal = other.refusal_of(sender, request, now)

  // Taking the moves one at a time keeps the proof quick.
  prove if request is :play(_) { refusal == other_refusal }
  prove if request is :trust(_) { refusal == other_refusal }
  prove if request is :trust_all_but(_) { refusal == other_refusal }
  prove refusal == other_refusal by { cases request }
  prove one.game is some(a) and other.game is some(b) and a.board == b.board by { cases request }
  prove if request is :hurry { one.timer == other.timer }
  prove if request is :hurry { one.told(viewer) == other.told(viewer) }
  prove if is_a_drawing(request) { one.told(viewer) == other.told(viewer) }
  prove if request is :play(:promise(_)) { one.told(viewer) == other.told(viewer) }
  prove if request is :play(_) { one.told(viewer) == other.told(viewer) }
  prove if request is :trust(_) { one.told(viewer) == other.told(viewer) }
  prove if request is :trust_all_but(_) { one.told(viewer) == other.told(viewer) }
  prove one.told(viewer) == other.told(viewer) by { cases request }
  prove one.timer == other.timer and one.phase_time == other.phase_time
  prove one.members == (old one).members and other.members == (old other).members
  prove look_alike(one, other, viewer) by { cases request }
  proof_only(refusal == other_refusal and look_alike(one, other, viewer))
}

// Another's drawing looks like no request at all, whether it's their first, a change or refused.
pub fn a_drawing_shows_nothing(
  edit room: Room,
  viewer: ClientId,
  sender: ClientId,
  drawing: RoomCommand,
  now: MonotonicTime,
) -> ProofOnly<Bool> fails nothing {
  proved require room.game is not none and sender != viewer and is_a_drawing(drawing)
  claim result

  before = copy room
  _ = room.refusal_of(sender, drawing, now)
  prove room.told(viewer) == before.told(viewer)
  proof_only(look_alike(before, room, viewer))
}

fn Room.refusal_of(
  edit self,
  sender: ClientId,
  request: RoomCommand,
  now: MonotonicTime,
) -> Refusal? {
  @answer(sender, request, now) catch reason { return reason }
  none
}
