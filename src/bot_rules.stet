// The terms in which the claims state how bots play. They're written apart from the code that they
// judge, so that one slip can't change both. None of them is given a secret.
part of bot

spec fn after(board: Board, spot: Int) -> Int {
  if spot < 5 * board.names.size { spot + 1 } else { 1 }
}

spec fn before(board: Board, spot: Int) -> Int {
  if spot > 1 { spot - 1 } else { 5 * board.names.size }
}

// The spot is in no person's promise, and in no bot's usual arc.
spec fn is_open_by_rule(board: Board, spot: Int) -> Bool {
  every seat, promise in board.tonight.promises {
    if seat < board.person_count {
      not (promise is some(arc) and arc.passes(spot))
    } else {
      not (board.tonight.offers.get(seat) is some(some(offered))
        and Arc { first: offered.first, last: after(board, offered.last) }.passes(spot))
    }
  }
}

// Returns how far an end gets over the three spots beyond it, going only over open ones.
spec fn reach(board: Board, end: Int, one: Int, two: Int, three: Int) -> Int {
  if not is_open_by_rule(board, one) { return end }
  if not is_open_by_rule(board, two) { return one }
  if not is_open_by_rule(board, three) { two } else { three }
}

spec fn arc_by_rule(board: Board, seat: Int) -> Arc? {
  some(some(offered)) = board.tonight.offers.get(seat) else return none
  (first, last) = (offered.first, after(board, offered.last))
  (back, on) = (before(board, first), after(board, last))
  Arc {
    first: reach(board, first, back, before(board, back), before(board, before(board, back))),
    last: reach(board, last, on, after(board, on), after(board, after(board, on))),
  }
}

// The people's promises are as they were, and each bot's is its usual arc, stretched.
pub spec fn promises_by_rule(board: Board) -> [Arc?] {
  opaque

  claim result.size == board.tonight.promises.size

  range_list(0, board.tonight.promises.size).map(seat => {
    if seat < board.person_count {
      board.tonight.promises.get(seat) else none
    } else {
      arc_by_rule(board, seat)
    }
  })
}

// Whatever the people promise, a bot stays on the circle and keeps the arc that it was offered. So
// they can't make it open a gap there, or earn a point for giving a spot up.
pub proof fn a_bot_keeps_its_offer(board: Board, seat: Int, offered: Arc) {
  spec size = 5 * board.names.size

  require board.person_count <= seat < board.tonight.promises.size
  require board.tonight.offers.get(seat) is some(some(own)) and own == offered
  require size >= 25 and offered.is_on(size)
  require 2 * circle.steps(size, offered.first, offered.last) < size

  claim promises_by_rule(board)[seat] is some(arc) and arc.is_on(size) and every spot in 1..=size {
    if offered.passes(spot) { arc.passes(spot) }
  }
}

// The list has each promised spot once, but for one that nobody else promised, if the seat cheats.
pub spec fn lists_its_spots(board: Board, seat: Int, cheats: Bool, listed: [Int]) -> Bool {
  some(some(promised)) = board.tonight.promises.get(seat) else return listed.size == 0
  spots = circle.walk(5 * board.names.size, [promised])
  (every spot in listed { spots.has(spot) })
    and (every i in 0..listed.size {
      every j in 0..i { listed[i] != listed[j] }
    })
    and if cheats and any spot in spots { is_promised_once(board.tonight, spot) } {
      listed.size == spots.size - 1 and any spot in spots {
        is_promised_once(board.tonight, spot) and not listed.has(spot)
      }
    } else {
      listed.size == spots.size
    }
}

pub spec fn is_promised_once(night: Night, spot: Int) -> Bool {
  night.promises.count(promise => promise is some(arc) and arc.passes(spot)) == 1
}

spec fn point_if(is_earned: Bool) -> Int {
  if is_earned { 1 } else { 0 }
}

spec fn night_points_by_rule(size: Int, night: Night, seat: Int) -> Int {
  promise = night.promises.get(seat) else none
  in_stretch = promise is some(arc)
    and night.outcome is some(:breached(stretch))
    and any spot in 1..=size { arc.passes(spot) and stretch.passes(spot) }
  at_bare_spot = promise is some(arc)
    and night.examination is some(found)
    and arc.passes(found.spot)
    and found.layers == 0
  held_without_them = promise is none and night.outcome == :held
  short_of_offer = promise is some(arc)
    and night.offers.get(seat) is some(some(offered))
    and any spot in 1..=size { offered.passes(spot) and not arc.passes(spot) }
  point_if(in_stretch)
    + point_if(at_bare_spot)
    + point_if(held_without_them)
    + point_if(short_of_offer)
}

spec fn points_by_rule(board: Board, seat: Int) -> Int {
  opaque
  (board.past + [board.tonight]).sum(
    night => night_points_by_rule(5 * board.names.size, night, seat)
  )
}

spec fn doubting_people(board: Board, seat: Int) -> Int {
  opaque
  board.tonight.ballots.first_items(board.person_count)
    .count(ballot => ballot is some(cast) and not cast.trusted.has(seat))
}

spec fn is_nobody_suspected(board: Board) -> Bool {
  every seat in 0..board.tonight.ballots.size { points_by_rule(board, seat) <= 0 }
}

// The seat has a point, nobody has more, and nobody with as many is doubted by more people.
spec fn is_suspect(board: Board, seat: Int) -> Bool {
  own = points_by_rule(board, seat)
  0 <= seat < board.tonight.ballots.size
    and own > 0
    and every other in 0..board.tonight.ballots.size {
      points_by_rule(board, other) < own
        or (points_by_rule(board, other) == own
          and doubting_people(board, other) <= doubting_people(board, seat))
    }
}

// Every bot votes, and doubts just the suspect, unless that's itself.
spec fn bots_doubt(board: Board, ballots: [Ballot?], suspect: Int?) -> Bool {
  every voter in board.person_count..ballots.size {
    ballots[voter] is some(cast) and every seat in 0..ballots.size {
      cast.trusted.has(seat) == (seat == voter or suspect != seat)
    }
  }
}

// The people's votes stand, and the bots agree on one suspect, if anyone has a point.
pub spec fn is_vote_by_rule(board: Board, ballots: [Ballot?]) -> Bool {
  ballots.size == board.tonight.ballots.size
    and (every seat, ballot in ballots {
      seat >= board.person_count or ballot == board.tonight.ballots[seat]
    })
    and if board.person_count >= ballots.size or is_nobody_suspected(board) {
      bots_doubt(board, ballots, none)
    } else {
      any suspect in 0..ballots.size {
        is_suspect(board, suspect) and bots_doubt(board, ballots, suspect)
      }
    }
}
