// Puts a room and its game into words. It's given only what's public, and the secrets of the one
// who'll read, until the game is over and the truth comes out.
import ./board { Board, Night, nights_to_win }
import ./bot { BotCount }
import ./chalk { Hand }
import ./chart
import ./circle
import ./game { Move, Secrets, Truth, min_players }
import ./seat_key { SeatKey }
import ./tally { Ballot }
import ./timer { Timer, hurry_time, warning_time }

// Says who is in a room between games.
pub fn lobby(people: [Text], bot_count: BotCount) -> Text {
  missing = min_players - (people.size + bot_count)
  next = if missing > 0 {
    "Waiting for {missing} more. Type `bots {bot_count + missing}` to make five."
  } else {
    "Anyone may type `start`."
  }

  "Here: {(people + bot.names(bot_count)).join(", ")}. {next}"
}

pub fn joined(name: Str, who_is_here: Str) -> Text { "{name} joins. {who_is_here}" }

pub fn bots_set(name: Str, count: BotCount, who_is_here: Str) -> Text {
  "{name} asks for {count.with_noun("bot", "bots")}. {who_is_here}"
}

pub fn left(name: Str) -> Text { "{name} leaves." }

pub fn cut_off(name: Str) -> Text { "{name} is cut off, and has a minute to rejoin." }

pub fn rejoined(name: Str) -> Text { "{name} is back." }

pub fn how_to_rejoin(room_name: Str, key: SeatKey) -> Text {
  "If you're cut off, connect again and type `rejoin {room_name} {key.text}`."
}

pub fn time_limit(phase_time: Duration) -> Text {
  "Each phase ends when everyone has moved, or after {phase_time}."
}

pub const warning: Text = "Hurry! You have {warning_time} left to move."
pub const time_is_up: Str = "Time is up."

// This isn't given who has moved, which is a secret while the circle is drawn.
pub fn hurry_news(
  name: Str,
  running: Timer,
  connected: [Int],
  grace_ends: [MonotonicTime?],
) -> Text {
  count = running.hurry_count(connected)
  var news = "{name} wants to hurry, which makes {count} of {connected.size}."
  if not running.is_hurried() { return news }
  news.add(" Slow players have {hurry_time.seconds()} seconds more.")
  if grace_ends.any(grace_end => grace_end is some(end) and end > running.end) {
    news.add(" Anyone who was cut off still has their minute.")
  }

  news
}

pub fn role(secrets: Secrets) -> Text {
  if secrets.is_traitor {
    "You are the TRAITOR. Let the spirit in on {nights_to_win} nights, and don't get caught."
  } else {
    "You are LOYAL. Close the circle on {nights_to_win} nights. One of the others wants it open."
  }
}

// Tells the room about a move that was just made. There's nothing to tell of a drawing.
pub fn move_made(before: Board, board: Board, seat: Int, move: Move) -> Text? {
  claim (result is none) == (move is :draw(_) | :draw_all)

  name = board.names[seat]
  match move {
    :promise(arc) => {
      changes = "{name} promises {arc}.{bot_changes(before, board)}"
      "{changes} {unpromised(board)} Everyone has to be `ready` again."
    }
    :ready => "{name} is ready."
    :draw(_) | :draw_all => none
    :examine(spot) => "{name} wants to examine spot {spot}."
    :trust(seats) => "{name} {stance(board, Ballot { trusted: seats + [seat] })}."
  }
}

fn bot_changes(before: Board, board: Board) -> Text {
  var text = ""
  for seat in board.person_count..board.names.size {
    if board.tonight.promises[seat] is some(arc) and before.tonight.promises[seat] != arc {
      text.add(" {board.names[seat]} promises {arc}.")
    }
  }

  text
}

// Answers a promise of just the spots that the seat already holds.
pub fn repeated_promise(board: Board, seat: Int) -> Text {
  promise = board.tonight.promises[seat] else panic("whoever sits out can't promise")
  "Your arc is already {promise}, so nothing changes."
}

pub fn own_drawing(board: Board, secrets: Secrets) -> Text {
  drawn = spot_list(board, secrets.hand.drawn)
  "In secret, you draw {drawn}, and keep {secrets.hand.unused()} chalk."
}

// Tells how the last phase ended, just after the board has moved on from it.
pub fn news(board: Board) -> List<Text> {
  claim if board.phase is :examining | :over {
    result.size == 1 and tells_outcome(result[0], board.tonight)
  }

  claim if board.phase == :voting and board.tonight.examination is some(found) {
    result.size == 1
      and result[0].starts_with("Spot {found.spot} has {found.layers.with_commas()} layer")
  }

  match board.phase {
    :promising => if board.past.is_empty() { [] } else { end_of_vote(board) }
    :drawing => ["The promises are made."]
    :examining | :over => [outcome(board.tonight)]
    :voting => findings(board.tonight)
  }
}

// A stretch is read clockwise, so its ends have to come in order.
spec fn tells_outcome(line: Str, night: Night) -> Bool {
  outcome = night.outcome else return false
  match outcome {
    :held => line.ends_with("THE CIRCLE HOLDS.")
    :breached(stretch) => stretch.first == stretch.last
      or line.ends_with("THE SPIRIT GETS IN, somewhere in {stretch.first}-{stretch.last}.")
  }
}

// Shows where things stand, and what the seat should do next.
pub fn scene(board: Board, seat: Int, secrets: Secrets) -> List<Text> {
  if board.phase == :over { return ["", heading(board), prompt(board, seat, secrets)] }

  ["", heading(board), chart.promises(board, board.tonight), prompt(board, seat, secrets)]
}

fn heading(board: Board) -> Text {
  score = "held {board.holds()}, breached {board.breaches()}"
  if board.phase == :over { return "== Game over ({score}) ==" }
  "== Night {board.past.size + 1}: {board.phase.name} ({score}) =="
}

// A phase's clock, as one player sees it.
pub data Countdown { seconds: Int, is_hurried: Bool }

// The answer to `look`.
pub fn status(
  board: Board,
  seat: Int,
  secrets: Secrets,
  publicly_awaited: [Int],
  countdown: Countdown,
) -> List<Text> {
  var lines = scene(board, seat, secrets) + findings(board.tonight)
  lines.push(role(secrets))
  if not secrets.hand.drawn.is_empty() { lines.push(own_drawing(board, secrets)) }
  lines + [time_left(countdown), progress(board, seat, secrets, publicly_awaited)]
}

fn time_left(countdown: Countdown) -> Text {
  hurried = if countdown.is_hurried { "has been hurried" } else { "hasn't been hurried" }
  "{countdown.seconds.with_noun("second", "seconds")} left. This phase {hurried}."
}

fn progress(board: Board, seat: Int, secrets: Secrets, publicly_awaited: [Int]) -> Text {
  if board.phase != :drawing {
    return "Waiting for {names_where(board, other => publicly_awaited.has(other))}."
  }

  if not board.takes_part(seat) { return "You don't draw tonight." }
  if secrets.hand.has_drawn { "You have drawn." } else { "You still have to draw." }
}

// The answer to `history` during a game.
pub fn history(board: Board) -> List<Text> {
  var lines = List<Text>()
  for index, night in board.nights() {
    lines += ["", "-- Night {index + 1} --", chart.promises(board, night)]
    if night.outcome is not none { lines.push(outcome(night)) }
    lines += findings(night)
    lines += votes(board, night, 0)
  }

  lines
}

// The answer to `history` after a game. Whoever asks may not have played in it.
pub fn recap(board: Board, truth: Truth) -> List<Text> {
  winner = board.winner() else panic("the game is over")
  revelation(board, truth) + ["", heading(board), "The {winner.name} won."]
}

// Traces each breach back to the promises that were broken, and names the traitor.
pub fn revelation(board: Board, truth: Truth) -> List<Text> {
  var lines: List<Text> = ["", "At dawn the chalk tells all. An x is a broken promise."]
  for index, night in board.nights() {
    hands = truth.hands[index]
    lines += ["", "-- Night {index + 1} --", chart.drawings(board, night, hands)]
    blame = trace_gaps(board.circle_size(), night, hands)
    for seat, name in board.names {
      broken = blame.by_seat[seat]
      if broken.is_empty() { continue }
      spare = hands[seat].unused()
      excuse = if spare == 0 { "having run out of chalk" } else { "with {spare} chalk to spare" }
      lines.push("{name} left {spot_list(board, broken)} bare, {excuse}.")
    }

    if not blame.unpromised.is_empty() {
      lines.push("Nobody promised {spot_list(board, blame.unpromised)}.")
    }
  }

  lines + ["", "The traitor was {board.names[truth.traitor]}."]
}

// A night's bare spots, by who promised them.
data Blame { by_seat: List<List<Int>>, unpromised: List<Int> }

fn trace_gaps(size: Size, night: Night, hands: [Hand]) -> Blame {
  claim result.by_seat.size == night.promises.size
  claim every seat, promise in night.promises {
    every spot: Int {
      result.by_seat[seat].has(spot)
        == (chalk.is_gap(size, hands, spot) and promise is some(arc) and arc.passes(spot))
    }
  }

  // No gap goes unexplained, and a broken promise is never put down to nobody.
  claim every spot: Int {
    result.unpromised.has(spot)
      == (chalk.is_gap(size, hands, spot)
        and not any promise in night.promises { promise is some(arc) and arc.passes(spot) })
  }

  gaps = chalk.gaps(size, hands)
  Blame {
    by_seat: List.filled_by(
      night.promises.size,
      seat => gaps.filter(spot => night.has_promised(seat, spot)),
    ),
    unpromised: gaps.filter(spot => night.promised_layers(spot) == 0),
  }
}

fn prompt(board: Board, seat: Int, secrets: Secrets) -> Text {
  held = secrets.hand.chalk
  match board.phase {
    :promising => {
      promise = board.tonight.promises[seat] else return "You sit out tonight, but you may talk."
      (least, most) = board.ration_range()
      "Your arc is {promise}. You have {held} chalk saved, and will be dealt {least} to {most}.\n"
        + "Type `promise FIRST-LAST` to change your arc, and `ready` when you agree with them all."
    }
    :drawing => {
      promise = board.tonight.promises[seat] else return "You sit out while the others draw."
      length = board.promised_spots(seat).size
      choices = if length <= held { "Type `draw all`, or pick" } else { "You're short, so pick" }
      "You hold {held} chalk. You promised {promise}, which takes {length}. No talking!\n"
        + "{choices} arcs and spots, as in `draw {example_drawing(board, seat, held)}`."
    }
    :examining => "Type `examine SPOT`. The layers are counted at the most popular spot."
    :voting => {
      "Type `trust NAME NAME ...`, `trust all` or `trust all but NAME`.\n"
        + "The least trusted sits out the next night, if most voters doubt them."
    }
    :over => {
      is_won = (board.winner() == :traitor) == secrets.is_traitor
      "{ending(board)} {if is_won { "You win!" } else { "You lose." }}"
    }
  }
}

// Suggests a drawing that the seat can afford, and that falls short of its promise.
fn example_drawing(board: Board, seat: Int, held: Size) -> Text {
  spots = board.spots_by_need(seat)
  spot_list(board, spots.first_items(min(held, max(spots.size - 1, 1))))
}

fn ending(board: Board) -> Text {
  if board.winner() == :traitor {
    "The spirit has the run of the house, and is putting frogs in all the boots."
  } else {
    "The spirit gives up, and goes off to bother the neighbors."
  }
}

fn outcome(night: Night) -> Text {
  match night.outcome else panic("the spirit has arrived") {
    :held => "The spirit prowls all the way round, and finds no gap. THE CIRCLE HOLDS."
    :breached(stretch) => "A cold giggle! THE SPIRIT GETS IN, somewhere in {stretch}."
  }
}

fn findings(night: Night) -> List<Text> {
  found = night.examination else return []
  layers = found.layers.with_noun("layer", "layers")
  ["Spot {found.spot} has {layers} of chalk, of {night.promised_layers(found.spot)} promised."]
}

// The people's votes were told as they were made.
fn end_of_vote(board: Board) -> List<Text> {
  votes(board, board.past[board.past.size - 1], board.person_count) + [verdict(board)]
}

fn votes(board: Board, night: Night, first_seat: Int) -> List<Text> {
  var lines = List<Text>()
  for seat in first_seat..night.ballots.size {
    if night.ballots[seat] is some(cast) {
      lines.push("{board.names[seat]} {stance(board, cast)}.")
    }
  }

  lines
}

fn verdict(board: Board) -> Text {
  ballots = board.past[board.past.size - 1].ballots
  if tally.turnout(ballots) == 0 { return "Nobody voted, so everyone draws tonight." }
  seat = board.tonight.promises.find_where(promise => promise is none)
    else return "Nobody is doubted by over half of the voters, so everyone draws tonight."
  count = "{tally.doubters(ballots, seat)} of {tally.turnout(ballots)}"
  by_lot = if tally.least_trusted(ballots).size > 1 { ", loses the drawing of lots" } else { "" }
  "{board.names[seat]} is doubted by {count}{by_lot}, and sits out tonight."
}

fn stance(board: Board, ballot: Ballot) -> Text {
  doubted = names_where(board, seat => not ballot.trusted.has(seat))
  if doubted == "" { "trusts everyone" } else { "trusts everyone but {doubted}" }
}

fn unpromised(board: Board) -> Text {
  spots =
    circle.all_spots(board.circle_size()).filter(spot => board.tonight.promised_layers(spot) == 0)
  if spots.is_empty() { "Every spot is promised." } else { "NOBODY has {spot_list(board, spots)}!" }
}

// Words spots as `draw` takes them.
fn spot_list(board: Board, spots: [Int]) -> Text {
  if spots.is_empty() { return "none" }
  circle.arcs_of(board.circle_size(), spots).map(arc => "{arc}").join(" ")
}

fn names_where(board: Board, is_listed: fn(Int) -> Bool) -> Text {
  var names = List<Text>()
  for seat, name in board.names {
    if is_listed(seat) { names.push(name) }
  }

  names.join(", ")
}
