const everyone: List<Text> = ["ann", "bob", "cy", "di", "ed", "flo", "gus", "hal", "ivy"]

fn arc(first: Int, last: Int) -> Arc { Arc { first, last } }

// Five apprentices, about to draw. The first one's arc passes the wrap, and overlaps the second's.
fn game_at_drawing(held: Size) -> Game {
  var game = Game(everyone[..5])
  for seat, promised in [arc(24, 4), arc(4, 8), arc(9, 13), arc(14, 18), arc(19, 23)] {
    game.play(seat, :promise(promised))
  }

  game.advance()
  for edit hand in game.hands {
    hand = Hand()
    hand.receive(held)
  }

  game
}

expect Game(everyone[..4]) fails :too_few
expect Game(everyone) fails :room_full
expect Game(everyone[..2], ["bot1", "bot2"]) fails :too_few
expect Game(everyone[..7], ["bot1", "bot2"]) fails :room_full

test "anyone may be the traitor" {
  expect Set.of(List.filled_by(200, _ => Game(everyone[..8]).traitor)).size == 8
}

test "a bot is as likely as anyone to be the traitor" {
  traitors = List.filled_by(2000, _ => Game(["ann"], ["bot1", "bot2", "bot3", "bot4"]).traitor)
  for seat in 0..5 {
    expect 300 < traitors.count(traitor => traitor == seat) < 500
  }
}

test "a changed promise asks everyone to be ready again" {
  var game = Game(everyone[..5])
  game.play(0, :ready)
  expect game.play(1, :promise(arc(20, 26))) fails :no_such_spot
  expect game.play(1, :promise(arc(0, 3))) fails :no_such_spot
  expect game.play(1, :draw_all) fails :wrong_phase
  expect not game.board.publicly_awaits(0)
  game.play(1, :promise(arc(20, 2)))
  expect game.board.publicly_awaits(0)
}

test "chalk is dealt after the promises, from one less than a share to two more" {
  var rations = Set<Int>()
  for _ in 0..30 {
    var game = Game(everyone[..6])
    expect game.hands.all(hand => hand.chalk == 0)
    game.advance()
    for hand in game.hands { rations.add(hand.chalk) }
  }

  expect rations.keys().sorted() == [4, 5, 6, 7]
}

test "a drawing has to fit the promise and the chalk" {
  var game = game_at_drawing(5)
  expect game.play(0, :draw_all) fails :not_enough_chalk
  expect game.play(0, :draw([arc(4, 5)])) fails :not_promised
  expect game.play(0, :draw([arc(24, 26)])) fails :no_such_spot
  expect secretly_awaits(game.board, 0, game.hands[0])

  // Going over a spot twice makes one layer, and takes one piece.
  game.play(0, :draw([arc(24, 2), arc(1, 2), arc(4, 4)]))
  expect game.hands[0].drawn == [1, 2, 4, 24, 25]
}

test "thrift under an overlap is safe, and a gap at the wrap isn't" {
  skipped = each(4, 25, 1)
  var game = game_at_drawing(6)
  kept = [24, 25, 1, 2, 3, 4].filter(spot => spot != skipped)
  game.play(0, :draw(kept.map(spot => arc(spot, spot))))
  game.advance()
  match game.board.nights()[0].outcome else panic("no outcome") {
    :held => expect skipped == 4
    :breached(stretch) => expect skipped != 4 and stretch.covers(skipped)
  }
}

test "a latecomer who is short of chalk skips the overlap" {
  var game = game_at_drawing(5)
  game.advance()
  expect game.board.holds() == 1
}

test "the most popular spot is examined, and shows what was drawn and not what was promised" {
  (spot, layers) = each((4, 2), (25, 0), (1, 1))
  var game = game_at_drawing(6)
  game.play(0, :draw([arc(1, 4)]))
  game.advance()
  expect game.play(0, :examine(26)) fails :no_such_spot
  for seat, pick in [10, spot, spot] { game.play(seat, :examine(pick)) }
  game.advance()
  expect game.board.nights()[0].examination == Examination { spot, layers }
}

test "the least trusted sits out one night, and the others get more chalk" {
  var game = game_at_drawing(6)
  while game.board.phase != :voting { game.advance() }
  for seat in 0..5 { game.play(seat, :trust([0, 1, 2, 4])) }
  game.advance()
  expect game.play(3, :promise(arc(1, 5))) fails :sitting_out
  expect game.board.ration_range() == (6, 9)

  game.advance()
  expect game.hands[3].chalk == 1  // This is left from the first night.
  expect game.play(3, :draw([])) fails :sitting_out

  game.advance()
  game.play(3, :examine(1))
  while game.board.phase != :promising { game.advance() }
  expect game.board.publicly_awaits(3)
}

test "three nights win the game for either side" {
  is_closed = each(true, false)
  var game = Game(everyone[..5])
  while game.board.phase != :over {
    if game.board.phase == :drawing {
      for edit hand in game.hands { hand.receive(1) }
      if not is_closed { game.play(2, :draw([])) }
    }

    game.advance()
  }

  expect game.board.nights().size == 3
  expect game.board.winner() == if is_closed { :loyal } else { :traitor }
}
