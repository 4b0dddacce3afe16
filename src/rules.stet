// The terms in which Game's claims state the rules. They're written apart from the code that they
// judge, so that one slip can't change both.
part of game

spec fn has_seats(night: Night, count: Int) -> Bool {
  night.offers.size == count
    and night.promises.size == count
    and night.picks.size == count
    and night.ballots.size == count
}

// Returns why a move is refused, or none if it's allowed. `held` is the mover's own chalk.
pub spec fn refusal_for(
  board: Board,
  seat: Int,
  held: Int,
  move: Move,
  is_closing: Bool,
) -> Refusal? {
  size = 5 * board.names.size
  promise = board.tonight.promises.get(seat) else none
  match (board.phase, move) {
    (:promising, :ready) => if promise is none { :sitting_out } else { none }
    (:promising, :promise(arc)) => {
      promised = promise else return :sitting_out
      if not arc.is_on(size) { return :no_such_spot }
      if is_closing and gives_up_a_spot(size, promised, arc) { :late_shrink } else { none }
    }
    (:drawing, :draw(arcs)) => {
      promised = promise else return :sitting_out
      refusal_to_draw(size, promised, held, arcs)
    }
    (:drawing, :draw_all) => {
      promised = promise else return :sitting_out
      refusal_to_draw(size, promised, held, [promised])
    }
    (:examining, :examine(spot)) => if 1 <= spot <= size { none } else { :no_such_spot }
    (:voting, :trust(_)) => none
    else => :wrong_phase
  }
}

spec fn gives_up_a_spot(size: Int, before: Arc, after: Arc) -> Bool {
  any spot in 1..=size { before.passes(spot) and not after.passes(spot) }
}

spec fn refusal_to_draw(size: Int, promised: Arc, held: Int, arcs: [Arc]) -> Refusal? {
  if any arc in arcs { not arc.is_on(size) } { return :no_such_spot }
  spots = circle.walk(size, arcs)
  if any spot in spots { not promised.passes(spot) } { return :not_promised }
  if spots.size > held { :not_enough_chalk } else { none }
}

pub spec fn is_repeat(board: Board, seat: Int, move: Move) -> Bool {
  size = 5 * board.names.size
  move is :promise(arc)
    and board.tonight.promises.get(seat) is some(some(promised))
    and circle.walk(size, [promised]) == circle.walk(size, [arc])
}

// Returns the board after an accepted move. A drawing or a repeated promise leaves it as it was.
pub spec fn board_after(board: Board, seat: Int, move: Move, is_closing: Bool) -> Board {
  require 0 <= seat < board.is_done.size and has_seats(board.tonight, board.is_done.size)

  if move is :draw(_) | :draw_all or is_repeat(board, seat, move) { return board }
  var after = board
  after.is_done[seat] = true
  match move {
    :promise(arc) => {
      after.tonight.promises[seat] = arc
      if not is_closing { after.tonight.promises = bot.promises_by_rule(after) }
      after.is_done = board.is_done.map(_ => false)
    }
    :examine(spot) => after.tonight.picks[seat] = spot

    // No list can be longer than this, so a move with one would have panicked.
    :trust(seats) if seats.size < 1 << 48 => after.tonight.ballots[seat] = Ballot {
      trusted: seats + [seat],
    }
    :trust(_) | :ready | :draw(_) | :draw_all => {}
  }

  after
}

// Returns what's on the circle from the mover, after an accepted move.
pub spec fn drawn_after(board: Board, seat: Int, drawn: [Int], move: Move) -> [Int] {
  size = 5 * board.names.size
  if move is :draw(arcs) { return circle.walk(size, arcs) }
  if move is :draw_all and board.tonight.promises.get(seat) is some(some(promised)) {
    return circle.walk(size, [promised])
  }

  drawn
}

// How the board may change as a phase ends.
spec fn follows(before: Board, after: Board) -> Bool {
  (was, now) = (before.tonight, after.tonight)
  if before.phase == :over { return after == before }
  if after.names != before.names or after.person_count != before.person_count { return false }
  if after.is_done.has(true) { return false }
  if before.phase != :voting and after.past != before.past { return false }
  match before.phase {
    :promising => after.phase == :drawing and now == was
    :drawing => after.phase is :examining | :over and now == Night { ..was, outcome: now.outcome }
    :examining => after.phase == :voting and now == Night { ..was, examination: now.examination }
    :voting | :over => after.phase == :promising
      and after.past.last() is some(last)
      and after.past == before.past + [Night { ..was, ballots: last.ballots }]
  }
}

// One of the least trusted sits out, if most voters doubt anyone. All the others take part.
spec fn obeys_vote(night: Night, ballots: [Ballot?]) -> Bool {
  if every seat in 0..ballots.size { not tally.is_least_trusted(ballots, seat) } {
    return every promise in night.promises { promise is not none }
  }

  any seat in 0..ballots.size {
    tally.is_least_trusted(ballots, seat)
      and every other, promise in night.promises { (promise is none) == (other == seat) }
  }
}

// How one apprentice's hand may change as the board's phase ends.
spec fn hand_follows(board: Board, seat: Int, traitor: Int, before: Hand, after: Hand) -> Bool {
  size = 5 * board.names.size
  promise = board.tonight.promises.get(seat) else none
  match board.phase {
    :promising => {
      if promise is none { return after == before }
      share = size.ceil_div(max(board.tonight.promises.count(other => other is not none), 1))
      after.drawn == before.drawn
        and after.has_drawn == before.has_drawn
        and share - 1 <= after.chalk - before.chalk <= share + 2
    }
    :drawing => {
      // A drawing that was made stands.
      if promise is none or before.has_drawn { return after == before }
      after.chalk == before.chalk
        and is_late_drawing(board, seat, seat == traitor, before.chalk, after.drawn)
    }
    :voting => after.chalk == before.chalk - before.drawn.size and after.drawn.size == 0
    :examining | :over => after == before
  }
}

// A latecomer or a bot draws as much of their promise as they can, apart from the one spot that a
// traitor bot leaves out.
spec fn is_late_drawing(
  board: Board,
  seat: Int,
  is_traitor: Bool,
  held: Int,
  drawn: [Int],
) -> Bool {
  opaque
  some(some(promised)) = board.tonight.promises.get(seat) else return drawn.size == 0
  spots = circle.walk(5 * board.names.size, [promised])
  leaves_a_gap = is_traitor
    and seat >= board.person_count
    and any spot in spots { bot.is_promised_once(board.tonight, spot) }
  drawn.size == min(held, spots.size - if leaves_a_gap { 1 } else { 0 })
    and (not leaves_a_gap or any spot in spots {
      bot.is_promised_once(board.tonight, spot) and not drawn.has(spot)
    })
    and every i, spot in drawn { spots.has(spot) and not drawn[..i].has(spot) }
}

// All that the night's record says so far is true of these hands, which kept inside its promises.
spec fn is_true_record(night: Night, hands: [Hand]) -> Bool {
  has_seats(night, hands.size)
    and (every seat, hand in hands { is_inside(5 * hands.size, night.promises[seat], hand) })
    and (night.outcome is none or has_true_outcome(night, hands))
    and (night.examination is none or has_true_examination(night, hands))
}

spec fn is_inside(size: Int, promise: Arc?, hand: Hand) -> Bool {
  every spot in hand.drawn {
    1 <= spot <= size and promise is some(arc) and arc.passes(spot)
  }
}

// The spirit enters exactly when a spot is bare, and the ten spots that are announced include one.
spec fn has_true_outcome(night: Night, hands: [Hand]) -> Bool {
  size = 5 * hands.size
  outcome = night.outcome else return false
  match outcome {
    :held => every spot in 1..=size {
      any hand in hands { hand.drawn.has(spot) }
    }
    :breached(stretch) => {
      stretch.is_on(size)
        and circle.steps(size, stretch.first, stretch.last) == 9
        and any spot in 1..=size { stretch.passes(spot) and chalk.is_gap(size, hands, spot) }
    }
  }
}

// An examination counts the apprentices who drew on a spot of the circle.
spec fn has_true_examination(night: Night, hands: [Hand]) -> Bool {
  found = night.examination else return false
  1 <= found.spot <= 5 * hands.size
    and found.layers == hands.count(hand => hand.drawn.has(found.spot))
}

// These let other modules' claims name a secret, which their code still can't read.
pub spec fn Game.is_traitor(self, seat: Int) -> Bool { seat == @traitor }

pub spec fn Game.hand_of(self, seat: Int) -> Hand {
  require 0 <= seat < @board.names.size

  @hands[seat]
}

pub spec fn Game.needs_move_from(self, seat: Int) -> Bool {
  if not (0 <= seat < @hands.size) { return false }
  match @board.phase {
    :promising => @board.tonight.promises[seat] is not none and not @board.is_done[seat]
    :drawing => @board.tonight.promises[seat] is not none and not @hands[seat].has_drawn
    :examining | :voting => not @board.is_done[seat]
    :over => false
  }
}
