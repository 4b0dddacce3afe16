// The apprentices that the server plays. They decide from the public board, and this module is
// given no secret but that a bot which is drawing is the traitor.
part bot_rules

import ./board { Board }
import ./circle { Arc }
import ./tally

const max_count = 7
const max_stretch = 3

pub type BotCount = Int where 0 <= it <= max_count

pub fn names(count: BotCount) -> List<Text> { List.filled_by(count, index => "bot{index + 1}") }

pub fn is_name(word: Str) -> Bool { names(max_count).has(word) }

// Returns tonight's promises, with the bots' fitted around the people's.
pub fn adjusted_promises(board: Board) -> List<Arc?> {
  claim result == promises_by_rule(board)

  List.filled_by(board.tonight.promises.size, seat => {
    if board.is_bot(seat) { stretched_arc(board, seat) } else { board.tonight.promises[seat] }
  })
}

fn stretched_arc(board: Board, seat: Int) -> Arc? {
  claim result == arc_by_rule(board, seat)

  size = board.circle_size()
  var arc = try usual_arc(board, seat)
  for _ in 0..max_stretch {
    (back, on) = (circle.previous_spot(size, arc.first), circle.next_spot(size, arc.last))
    if is_open(board, back) { arc.first = back }
    if is_open(board, on) { arc.last = on }
  }

  arc
}

fn usual_arc(board: Board, seat: Int) -> Arc? {
  offered = try board.tonight.offers[seat]
  Arc { ..offered, last: circle.next_spot(board.circle_size(), offered.last) }
}

fn is_open(board: Board, spot: Int) -> Bool {
  claim result == is_open_by_rule(board, spot)

  for seat, promise in board.tonight.promises {
    taken = if board.is_bot(seat) { usual_arc(board, seat) } else { promise }
    if taken is some(arc) and arc.covers(spot) { return false }
  }

  true
}

// Returns what a traitor bot would draw if its chalk lasted, with the most needed spots first.
pub fn treacherous_spots(board: Board, seat: Int) -> List<Int> {
  spots = board.spots_by_need(seat)
  skipped = tally.draw_lots(spots.filter(spot => board.tonight.promised_layers(spot) == 1))
  spots.filter(spot => skipped != spot)
}
