// The rules of one game. Its secrets are private to this module, so the code that writes to players
// can learn them only from `secrets_of`, `secretly_awaited_seats` and `truth`.
part rules

import ./board { Board, Examination, Night, Phase, nights_breached, nights_held }
import ./bot
import ./chalk { Hand }
import ./circle { Arc }
import ./refusal { Refusal }
import ./tally { Ballot, draw_lots }

pub const min_players = 5
pub const max_players = 8

pub type Move = promise(Arc) | ready | draw(List<Arc>) | draw_all | examine(Int) | trust(List<Int>)

pub type Game {
  pub readonly board: Board,
  traitor: Int,
  hands: List<Hand>,
  past_hands: List<List<Hand>> = [],
}
  claim 5 <= @hands.size <= 8 and @board.names.size == @hands.size
  claim @board.person_count <= @hands.size
  claim 0 <= @traitor < @hands.size
  claim @board.is_done.size == @hands.size and has_seats(@board.tonight, @hands.size)

  // What the board says of each night is true of the hands that are kept for it.
  claim is_true_record(@board.tonight, @hands)
  claim @past_hands.size == @board.past.size
  claim every night in @board.past { night.outcome is not none and night.examination is not none }
  claim every index, night in @board.past {
    @past_hands[index].size == @hands.size and is_true_record(night, @past_hands[index])
  }

  // Nothing is drawn before the promises are fixed, or announced before the drawings are.
  claim if @board.phase == :promising {
    every hand in @hands { hand.drawn.size == 0 and not hand.has_drawn }
  }
  claim (@board.tonight.outcome is none) == (@board.phase is :promising | :drawing)
  claim (@board.tonight.examination is not none) == (@board.phase == :voting)

  // The board never shows who has drawn.
  claim if @board.phase == :drawing { not @board.is_done.has(true) }

  // The game ends on the night that either side wins its third, so by the fifth at the latest.
  claim nights_held(@board.past) < 3 and nights_breached(@board.past) < 3
  claim @board.past.size == nights_held(@board.past) + nights_breached(@board.past)
  claim (@board.phase == :over)
    == (nights_held(@board.past + [@board.tonight]) == 3
      or nights_breached(@board.past + [@board.tonight]) == 3)

// What one apprentice knows that the others don't.
pub data Secrets { is_traitor: Bool, hand: Hand }

// What comes out when the game is over. `hands` has a list for each night.
pub data Truth { traitor: Int, hands: List<List<Hand>> }

pub fn Game.new(people: [Text], bots: [Text] = []) -> Game fails Refusal {
  claim succeeds == (5 <= people.size + bots.size <= 8)
  claim if succeeds {
    result.board.names == people + bots
      and result.board.person_count == people.size
      and result.board.phase == :promising
  }

  claim if succeeds {
    result.board.past.size == 0 and every hand in result.hands { hand.chalk == 0 }
  }

  count = people.size + bots.size
  if count < min_players { fail Refusal.too_few }
  if count > max_players { fail Refusal.room_full }
  var first_board = Board(people, bots)
  first_board.tonight.promises = bot.adjusted_promises(first_board)
  Game { board: first_board, traitor: Random.below(count), hands: List.filled(count, Hand()) }
}

pub fn Game.secrets_of(self, seat: Int) -> Secrets {
  require 0 <= seat < @hands.size
  claim result.is_traitor == @is_traitor(seat) and result.hand == @hand_of(seat)

  Secrets { is_traitor: seat == @traitor, hand: @hands[seat] }
}

// Lists those whose moves the phase really still needs. This shows who has drawn, so what a player
// is told has to come from `Board.publicly_awaited_seats` instead.
pub fn Game.secretly_awaited_seats(self, can_hold_up: [Bool]) -> List<Int> {
  @board.publicly_awaited_seats(can_hold_up)
    .filter(seat => secretly_awaits(@board, seat, @hands[seat]))
}

// Whether the phase really still needs the seat's move. It takes that seat's own hand, and only
// that seat may be told the answer.
pub fn secretly_awaits(board: Board, seat: Int, hand: Hand) -> Bool {
  board.publicly_awaits(seat) and not (board.phase == :drawing and hand.has_drawn)
}

pub fn Game.truth(self) -> Truth? {
  claim (result is not none) == (@board.phase == :over)
  claim if result is some(truth) {
    truth.traitor == @traitor and truth.hands == @past_hands + [@hands]
  }

  // Each night is revealed with the hands that made it turn out as it did.
  claim if result is some(truth) {
    truth.hands.size == @board.nights().size
      and every index, night in @board.nights() { is_true_record(night, truth.hands[index]) }
  }

  if @board.phase != :over { return none }
  Truth { traitor: @traitor, hands: @past_hands + [@hands] }
}

// `is_closing` is set in the last seconds of a phase, when a promise may only grow.
pub fn Game.play(edit self, seat: Int, move: Move, is_closing: Bool = false) fails Refusal {
  require 0 <= seat < @hands.size

  // Whether a move is refused, and why, depends on no secret but the mover's own chalk.
  spec refusal = refusal_for(old @board, seat, (old @hands)[seat].chalk, move, is_closing)
  claim succeeds == (refusal is none)
  claim if fails Refusal(reason) { refusal == reason }
  claim if fails { identical(self, old self) }

  // A move is recorded as the mover's, bots answer a promise from the board alone, and the board
  // doesn't show a drawing at all.
  claim if succeeds { @board == board_after(old @board, seat, move, is_closing) }
  claim @traitor == old @traitor and @past_hands == old @past_hands

  // No move makes chalk, or touches another apprentice's.
  claim every other in 0..@hands.size {
    @hands[other].chalk == (old @hands)[other].chalk
      and (other == seat or @hands[other] == (old @hands)[other])
  }

  claim if move is not :draw(_) | :draw_all { @hands == old @hands }
  claim if succeeds and move is :draw(_) | :draw_all { @hands[seat].has_drawn }

  // What goes on the circle is just what was asked for, and it was promised.
  claim if succeeds and move is :draw(arcs) {
    every spot in 1..=@board.circle_size() {
      @hands[seat].drawn.has(spot) == arcs.any(arc => arc.covers(spot))
    }
  }

  // `draw all` draws the whole promise. A spot takes one piece, however many arcs go over it.
  claim if succeeds {
    @hands[seat].drawn == drawn_after(old @board, seat, (old @hands)[seat].drawn, move)
  }

  claim if succeeds and move is :draw(_) | :draw_all {
    @board.tonight.promises[seat] is some(promised)
      and every spot in @hands[seat].drawn { promised.covers(spot) }
  }

  if @board.phase != phase_of(move) { fail Refusal.wrong_phase }
  if not @board.takes_part(seat) { fail Refusal.sitting_out }
  match move {
    :promise(arc) => return @promise(seat, arc, is_closing)
    :ready => {}
    :draw(arcs) => return @draw(seat, arcs)
    :draw_all => return @draw(seat, [@board.tonight.promises[seat] else fail Refusal.sitting_out])
    :examine(spot) => {
      if not @board.has_spot(spot) { fail Refusal.no_such_spot }
      @board.tonight.picks[seat] = spot
    }
    :trust(seats) => @board.tonight.ballots[seat] = Ballot { trusted: seats + [seat] }
  }

  @board.is_done[seat] = true
}

table phase_of(move: Move) -> Phase {
  :promise(_) or :ready => :promising
  :draw(_) or :draw_all => :drawing
  :examine(_)           => :examining
  :trust(_)             => :voting
}

fn Game.promise(edit self, seat: Int, arc: Arc, is_closing: Bool) {
  require @board.phase == :promising

  if not @board.has_arc(arc) { fail Refusal.no_such_spot }
  if @board.repeats_promise(seat, arc) { return }
  if is_closing and not @board.keeps_promise(seat, arc) { fail Refusal.late_shrink }
  @board.tonight.promises[seat] = arc

  // A promise that grows opens no spot, so all that a bot could do then is give some back.
  if not is_closing { @board.tonight.promises = bot.adjusted_promises(@board) }
  @board.is_done = List.filled(@hands.size, false)  // What they agreed to has changed.
}

fn Game.draw(edit self, seat: Int, arcs: [Arc]) {
  require @board.phase == :drawing

  if not arcs.all(arc => @board.has_arc(arc)) { fail Refusal.no_such_spot }
  spots = circle.spots_of(@board.circle_size(), arcs)
  if not spots.all(spot => @board.tonight.has_promised(seat, spot)) { fail Refusal.not_promised }
  if not @hands[seat].draw(spots) { fail Refusal.not_enough_chalk }
}

// Ends this phase and begins the next, whether or not everyone has moved.
pub fn Game.advance(edit self) {
  claim @traitor == old @traitor
  claim if old @board.phase == :drawing { has_true_outcome(@board.tonight, @hands) }
  claim if old @board.phase == :examining {
    has_true_examination(@board.tonight, @hands) and @hands == old @hands
  }

  // The spot that's examined is one that was picked most.
  claim if old @board.phase == :examining {
    @board.tonight.examination is some(found)
      and tally.is_favorite(5 * @hands.size, @board.tonight.picks, found.spot)
  }

  // The bots' votes follow from the board alone, and count like the people's.
  claim if old @board.phase == :voting {
    @board.past.last() is some(night)
      and bot.is_vote_by_rule(old @board, night.ballots)
      and obeys_vote(@board.tonight, night.ballots)
  }

  // The phases come in order, and what's on the board stays there.
  claim follows(old @board, @board)

  // Chalk comes only from the night's ration, and goes only into what's drawn.
  claim every seat in 0..@hands.size {
    hand_follows(old @board, seat, @traitor, (old @hands)[seat], @hands[seat])
  }

  // A night's hands are saved as they were drawn.
  claim @past_hands
    == if old @board.phase == :voting { old @past_hands + [old @hands] } else { old @past_hands }

  match @board.phase {
    :promising => @deal_chalk()
    :drawing => {
      @draw_for_latecomers()
      @let_spirit_arrive()
    }
    :examining => @examine()
    :voting => {
      @board.tonight.ballots = bot.final_ballots(@board)
      @begin_night(draw_lots(tally.least_trusted(@board.tonight.ballots)))
    }
    :over => {}
  }
}

fn Game.deal_chalk(edit self) {
  require @board.phase == :promising

  (least, most) = @board.ration_range()
  for seat in 0..@hands.size {
    if not @board.tonight.is_sitting_out(seat) {
      @hands[seat].receive(least + Random.below(most - least + 1))
    }
  }

  @board.begin_phase(:drawing)
}

// Whoever hasn't drawn keeps as much of their promise as they can, so that a dropped connection
// doesn't wreck the circle. The bots draw now too, and only a bot is treacherous about it.
fn Game.draw_for_latecomers(edit self) {
  require @board.phase == :drawing
  claim @board == old @board and @traitor == old @traitor and @past_hands == old @past_hands
  claim every seat in 0..@hands.size {
    hand_follows(@board, seat, @traitor, (old @hands)[seat], @hands[seat])
  }

  for seat in 0..@hands.size {
    invariant @hands.size == (old @hands).size
    invariant every later in seat..@hands.size { @hands[later] == (old @hands)[later] }
    invariant every done in 0..seat {
      hand_follows(@board, done, @traitor, (old @hands)[done], @hands[done])
    }

    if secretly_awaits(@board, seat, @hands[seat]) {
      draw_late(edit @hands[seat], @board, seat, seat == @traitor)
    }
  }
}

// This is given no secret but the seat's own.
fn draw_late(edit hand: Hand, board: Board, seat: Int, is_traitor: Bool) {
  claim hand.chalk == old hand.chalk
  claim is_late_drawing(board, seat, is_traitor, hand.chalk, hand.drawn)

  spots = if is_traitor and board.is_bot(seat) {
    bot.treacherous_spots(board, seat)
  } else {
    board.spots_by_need(seat)
  }

  prove bot.lists_its_spots(board, seat, is_traitor and seat >= board.person_count, spots)
  if not hand.draw(spots.first_items(hand.chalk)) { panic("the spots were cut to fit the chalk") }
}

fn Game.let_spirit_arrive(edit self) {
  require @board.phase == :drawing

  entry = chalk.find_entry(@board.circle_size(), @hands)
  @board.tonight.outcome = if entry is some(stretch) { :breached(stretch) } else { :held }
  @board.begin_phase(if @board.winner() is none { :examining } else { :over })
}

fn Game.examine(edit self) {
  require @board.phase == :examining

  spot = draw_lots(tally.favorite_spots(@board.circle_size(), @board.tonight.picks))
    else panic("a circle has spots")
  @board.tonight.examination = Examination { spot, layers: chalk.layers(@hands, spot) }
  @board.begin_phase(:voting)
}

fn Game.begin_night(edit self, sitting_out: Int?) {
  require @board.phase == :voting

  @board.past.push(replace(edit @board.tonight, Night.new(@hands.size, sitting_out)))
  @board.tonight.promises = bot.adjusted_promises(@board)
  @past_hands.push(@hands)
  for edit hand in @hands { hand.begin_night() }
  prove @hands.size == (old @hands).size and @board.names.size == @hands.size
  prove has_seats(@board.tonight, @hands.size)
  @board.begin_phase(:promising)
  prove @board.is_done.size == @hands.size
}
