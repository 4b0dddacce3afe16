// The terms in which Room's claims state the rules. They're written apart from the code that they
// judge, so that one slip can't change both.
part of room

// Returns the lines that are on their way to a client.
spec fn Room.told(self, client: ClientId) -> [Text] {
  @letters.filter(letter => letter.to == client).map(letter => letter.text)
}

spec fn is_a_move(request: RoomCommand) -> Bool {
  request is :play(_) | :trust(_) | :trust_all_but(_)
}

spec fn line_if(is_told: Bool, line: Text) -> [Text] {
  if is_told { [line] } else { [] }
}

spec fn has_client(members: [Member], client: ClientId) -> Bool {
  members.any(member => member.client == client)
}

spec fn Room.refusal_for(self, seat: Int, move: Move, now: MonotonicTime) -> Refusal? {
  require 0 <= seat < @members.size

  current = @game else return :no_game
  game.refusal_for(
    current.board,
    seat,
    current.hand_of(seat).chalk,
    move,
    @is_in_closing_seconds(now),
  )
}

spec fn Room.time_limit(self) -> MonotonicTime? { @timer?.limit }

// Returns when slow players' time is up, which is before the time limit in a hurried phase.
spec fn Room.end_time(self) -> MonotonicTime? { @timer?.end }

spec fn Room.is_in_closing_seconds(self, now: MonotonicTime) -> Bool {
  @end_time() is some(end) and end - now <= if @phase_time < 40s { @phase_time / 2 } else { 20s }
}

spec fn Room.needs_move_from(self, seat: Int) -> Bool {
  @game is some(current) and current.needs_move_from(seat)
}

// The seat keeps its minute while the game lasts, and a phase that needs its move goes on.
spec fn waits_for(before: Room, after: Room, seat: Int) -> Bool {
  (after.game is none or after.members.get(seat) == before.members.get(seat))
    and if before.needs_move_from(seat) {
      after.needs_move_from(seat)
        and after.game?.board.phase == before.game?.board.phase
        and after.time_limit() == before.time_limit()
    } else {
      true
    }
}

spec fn keeps_every_promise(before: Board, after: Board) -> Bool {
  opaque
  every seat, promise in before.tonight.promises {
    every spot in 1..=5 * before.names.size {
      if promise is some(was) and was.passes(spot) {
        after.tonight.promises.get(seat) is some(some(arc)) and arc.passes(spot)
      }
    }
  }
}

// All that an accepted move does to a game.
spec fn is_played(before: Game, after: Game, seat: Int, move: Move, is_closing: Bool) -> Bool {
  require 0 <= seat < before.board.names.size

  drawn = game.drawn_after(before.board, seat, before.hand_of(seat).drawn, move)
  after.board == game.board_after(before.board, seat, move, is_closing)
    and after.board.names.size == before.board.names.size
    and every other in 0..before.board.names.size {
      (was, now) = (before.hand_of(other), after.hand_of(other))
      after.is_traitor(other) == before.is_traitor(other)
        and now.chalk == was.chalk
        and now.drawn == if other == seat { drawn } else { was.drawn }
        and now.has_drawn == (was.has_drawn or (other == seat and move is :draw(_) | :draw_all))
    }
}
