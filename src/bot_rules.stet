// The terms in which the claims state how bots play. They're written apart from the code that they
// judge, so that one slip can't change both. None of them is given a secret.
part of bot

spec fn after(board: Board, spot: Int) -> Int {
  if spot < 5 * board.names.size { spot + 1 } else { 1 }
}

spec fn before(board: Board, spot: Int) -> Int {
  if spot > 1 { spot - 1 } else { 5 * board.names.size }
}

// The spot is in no person's promise, and in no bot's usual arc.
spec fn is_open_by_rule(board: Board, spot: Int) -> Bool {
  every seat, promise in board.tonight.promises {
    if seat < board.person_count {
      not (promise is some(arc) and arc.passes(spot))
    } else {
      not (board.tonight.offers.get(seat) is some(some(offered))
        and Arc { first: offered.first, last: after(board, offered.last) }.passes(spot))
    }
  }
}

// Returns how far an end gets over the three spots beyond it, going only over open ones.
spec fn reach(board: Board, end: Int, one: Int, two: Int, three: Int) -> Int {
  if not is_open_by_rule(board, one) { return end }
  if not is_open_by_rule(board, two) { return one }
  if not is_open_by_rule(board, three) { two } else { three }
}

spec fn arc_by_rule(board: Board, seat: Int) -> Arc? {
  some(some(offered)) = board.tonight.offers.get(seat) else return none
  (first, last) = (offered.first, after(board, offered.last))
  (back, on) = (before(board, first), after(board, last))
  Arc {
    first: reach(board, first, back, before(board, back), before(board, before(board, back))),
    last: reach(board, last, on, after(board, on), after(board, after(board, on))),
  }
}

// The people's promises are as they were, and each bot's is its usual arc, stretched.
pub spec fn promises_by_rule(board: Board) -> [Arc?] {
  range_list(0, board.tonight.promises.size).map(seat => {
    if seat < board.person_count {
      board.tonight.promises.get(seat) else none
    } else {
      arc_by_rule(board, seat)
    }
  })
}
