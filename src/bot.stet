// The apprentices that the server plays. They decide from the public board, and this module is
// given no secret but that a bot which is drawing is the traitor.
part bot_rules

import ./board { Board, Night }
import ./circle { Arc }
import ./tally { Ballot }

const max_count = 7
const max_stretch = 3

pub type BotCount = Int where 0 <= it <= max_count

pub fn names(count: BotCount) -> List<Text> { List.filled_by(count, index => "bot{index + 1}") }

pub fn is_name(word: Str) -> Bool { names(max_count).has(word) }

// Returns tonight's promises, with the bots' fitted around the people's.
pub fn adjusted_promises(board: Board) -> List<Arc?> {
  claim result == promises_by_rule(board)

  List.filled_by(board.tonight.promises.size, seat => {
    if board.is_bot(seat) { stretched_arc(board, seat) } else { board.tonight.promises[seat] }
  })
}

fn stretched_arc(board: Board, seat: Int) -> Arc? {
  claim result == arc_by_rule(board, seat)

  size = board.circle_size()
  var arc = try usual_arc(board, seat)
  for _ in 0..max_stretch {
    (back, on) = (circle.previous_spot(size, arc.first), circle.next_spot(size, arc.last))
    if is_open(board, back) { arc.first = back }
    if is_open(board, on) { arc.last = on }
  }

  arc
}

fn usual_arc(board: Board, seat: Int) -> Arc? {
  offered = try board.tonight.offers[seat]
  Arc { ..offered, last: circle.next_spot(board.circle_size(), offered.last) }
}

fn is_open(board: Board, spot: Int) -> Bool {
  claim result == is_open_by_rule(board, spot)

  for seat, promise in board.tonight.promises {
    taken = if board.is_bot(seat) { usual_arc(board, seat) } else { promise }
    if taken is some(arc) and arc.covers(spot) { return false }
  }

  true
}

// Returns what a traitor bot would draw if its chalk lasted, with the most needed spots first.
pub fn treacherous_spots(board: Board, seat: Int) -> List<Int> {
  spots = board.spots_by_need(seat)
  skipped = tally.draw_lots(spots.filter(spot => board.tonight.promised_layers(spot) == 1))
  spots.filter(spot => skipped != spot)
}

// Returns tonight's ballots, with the bots' added to the people's.
pub fn final_ballots(board: Board) -> List<Ballot?> {
  claim is_vote_by_rule(board, result)

  ballots = board.tonight.ballots
  if board.person_count == ballots.size { return ballots }  // With no bots, no lot is drawn.
  suspect = tally.draw_lots(suspects(board))
  seats = List.filled_by(ballots.size, seat => seat)
  seats.map(seat => {
    if board.is_bot(seat) {
      Ballot { trusted: seats.filter(other => other == seat or suspect != other) }
    } else {
      ballots[seat]
    }
  })
}

// Returns those with the most points whom the most people doubt, or nobody if there are no points.
fn suspects(board: Board) -> List<Int> {
  claim every seat: Int { result.has(seat) == is_suspect(board, seat) }
  claim result.is_empty() == is_nobody_suspected(board)

  seats = List.filled_by(board.tonight.ballots.size, seat => seat)
  most_points = seats.map(seat => points(board, seat)).max() else return []
  leaders = seats.filter(seat => most_points > 0 and points(board, seat) == most_points)
  votes = board.tonight.ballots[..board.person_count]
  most_doubts = leaders.map(seat => tally.doubters(votes, seat)).max() else return []
  leaders.filter(seat => tally.doubters(votes, seat) == most_doubts)
}

fn points(board: Board, seat: Int) -> Int {
  claim result == points_by_rule(board, seat)

  board.nights().sum(night => night_points(board.circle_size(), night, seat))
}

fn night_points(size: Size, night: Night, seat: Int) -> Int {
  claim result == night_points_by_rule(size, night, seat)

  promise = night.promises[seat] else return Int(night.outcome is some(:held))
  is_near_breach = night.outcome is some(:breached(stretch))
    and circle.spots_of(size, [stretch]).any(spot => promise.covers(spot))
  is_caught = night.examination is some(found) and found.layers == 0 and promise.covers(found.spot)
  has_shirked = night.offers[seat] is some(offered)
    and circle.spots_of(size, [offered]).any(spot => not promise.covers(spot))
  Int(is_near_breach) + Int(is_caught) + Int(has_shirked)
}
