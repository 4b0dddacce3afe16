// The apprentices that the server plays. They decide from the public board, and this module is
// given no secret but that a bot which is drawing is the traitor.
part bot_rules

import ./board { Board, Night }
import ./circle { Arc }
import ./tally { Ballot }

const max_count = 7
const max_stretch = 3

pub type BotCount = Int where 0 <= it <= max_count

pub fn names(count: BotCount) -> List<Text> { List.filled_by(count, index => "bot{index + 1}") }

pub fn is_name(word: Str) -> Bool { names(max_count).has(word) }

// Returns tonight's promises, with the bots' fitted around the people's.
pub fn adjusted_promises(board: Board) -> List<Arc?> {
  claim result == promises_by_rule(board)

  List.filled_by(board.tonight.promises.size, seat => {
    if board.is_bot(seat) { stretched_arc(board, seat) } else { board.tonight.promises[seat] }
  })
}

fn stretched_arc(board: Board, seat: Int) -> Arc? {
  claim result == arc_by_rule(board, seat)

  size = board.circle_size()
  var arc = try usual_arc(board, seat)
  for _ in 0..max_stretch {
    (back, on) = (circle.previous_spot(size, arc.first), circle.next_spot(size, arc.last))
    if is_open(board, back) { arc.first = back }
    if is_open(board, on) { arc.last = on }
  }

  arc
}

fn usual_arc(board: Board, seat: Int) -> Arc? {
  offered = try board.tonight.offers[seat]
  Arc { ..offered, last: circle.next_spot(board.circle_size(), offered.last) }
}

fn is_open(board: Board, spot: Int) -> Bool {
  claim result == is_open_by_rule(board, spot)

  for seat, promise in board.tonight.promises {
    taken = if board.is_bot(seat) { usual_arc(board, seat) } else { promise }
    if taken is some(arc) and arc.covers(spot) { return false }
  }

  true
}

// Returns what a traitor bot would draw if its chalk lasted, with the most needed spots first.
pub fn treacherous_spots(board: Board, seat: Int) -> List<Int> {
  claim lists_its_spots(board, seat, true, result)

  var spots = board.spots_by_need(seat)
  lone_spots = spots.filter(spot => board.tonight.promised_layers(spot) == 1)
  skipped = tally.draw_lots(lone_spots) else return spots
  _ = spots.remove(spots.find(skipped) else panic("the lot is drawn among these spots"))
  prove not spots.has(skipped) and is_promised_once(board.tonight, skipped)
  spots
}

// Returns tonight's ballots, with the bots' added to the people's.
pub fn final_ballots(board: Board) -> List<Ballot?> {
  claim is_vote_by_rule(board, result)

  ballots = board.tonight.ballots
  if board.person_count == ballots.size { return ballots }  // With no bots, no lot is drawn.
  suspect = tally.draw_lots(suspects(board))
  all_cast = List.filled_by(ballots.size, seat => {
    if board.is_bot(seat) { ballot_of(seat, suspect, ballots.size) } else { ballots[seat] }
  })

  prove if suspect is some(seat) { is_suspect(board, seat) }
  all_cast
}

fn ballot_of(voter: Int, suspect: Int?, seat_count: Size) -> Ballot {
  claim every seat in 0..seat_count {
    result.trusted.has(seat) == (seat == voter or suspect != seat)
  }

  seats = List.filled_by(seat_count, seat => seat)
  Ballot { trusted: seats.filter(seat => seat == voter or suspect != seat) }
}

// Returns those with the most points whom the most people doubt, or nobody if there are no points.
fn suspects(board: Board) -> List<Int> {
  claim every seat: Int { result.has(seat) == is_suspect(board, seat) }
  claim result.is_empty() == is_nobody_suspected(board)

  seats = List.filled_by(board.tonight.ballots.size, seat => seat)
  most_points = seats.map(seat => points(board, seat)).max() else return []
  prove every seat: Int { seats.has(seat) == (0 <= seat < seats.size) }
  prove every seat in 0..seats.size { points_by_rule(board, seat) <= most_points }
  prove any seat in 0..seats.size { points_by_rule(board, seat) == most_points }
  leaders = seats.filter(seat => most_points > 0 and points(board, seat) == most_points)
  prove every seat: Int {
    leaders.has(seat)
      == (0 <= seat < seats.size and most_points > 0 and points_by_rule(board, seat) == most_points)
  }

  most_doubts = leaders.map(seat => doubts(board, seat)).max() else return []
  prove every seat in leaders { doubting_people(board, seat) <= most_doubts }
  prove any seat in leaders { doubting_people(board, seat) == most_doubts }
  leaders.filter(seat => doubts(board, seat) == most_doubts)
}

fn doubts(board: Board, seat: Int) -> Int {
  claim result == doubting_people(board, seat)

  tally.doubters(board.tonight.ballots[..board.person_count], seat)
}

fn points(board: Board, seat: Int) -> Int {
  claim result == points_by_rule(board, seat)

  board.nights().sum(night => night_points(board.circle_size(), night, seat))
}

fn night_points(size: Size, night: Night, seat: Int) -> Int {
  claim result == night_points_by_rule(size, night, seat)

  promise = night.promises[seat] else return Int(night.outcome is some(:held))
  is_near_breach = night.outcome is some(:breached(stretch))
    and circle.spots_of(size, [stretch]).any(spot => promise.covers(spot))
  is_caught = night.examination is some(found) and found.layers == 0 and promise.covers(found.spot)
  has_shirked = night.offers[seat] is some(offered)
    and circle.spots_of(size, [offered]).any(spot => not promise.covers(spot))
  Int(is_near_breach) + Int(is_caught) + Int(has_shirked)
}
