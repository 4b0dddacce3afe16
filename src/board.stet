// All that the whole room knows about a game. A seat is a position in `names`, and in each other
// list that has an item for every apprentice.
import ./circle { Arc }
import ./tally { Ballot }

pub const spots_per_player = 5
pub const nights_to_win = 3

pub type Phase = promising | drawing | examining | voting | over
pub type Side = loyal | traitor
pub type Outcome = held | breached(stretch: Arc)

// An examination must name nobody. This holds only a count, so the words that are made from it
// can't give away who drew on the spot.
pub data Examination { spot: Int, layers: Int }

pub data Night {
  offers: List<Arc?>,    // the arcs that the night began with
  promises: List<Arc?>,  // Whoever sits out has none, and had no offer.
  outcome: Outcome? = none,
  picks: List<Int?>,  // the spot that each wants to examine
  examination: Examination? = none,
  ballots: List<Ballot?>,
}

pub data Board {
  names: List<Text>,
  person_count: Size,  // The people have the first seats, and the bots have the rest.
  phase: Phase = :promising,
  is_done: List<Bool>,  // who has made a public move in this phase, which a drawing isn't
  tonight: Night,
  past: List<Night> = [],
}

pub fn Board.new(people: [Text], bots: [Text] = []) -> Board {
  names = people + bots
  Board {
    names,
    person_count: people.size,
    is_done: List.filled(names.size, false),
    tonight: Night.new(names.size, none),
  }
}

// Promises begin as an even split of the circle, in an order that changes each night.
pub fn Night.new(player_count: Size, sitting_out: Int?) -> Night {
  claim result.promises.size == player_count and result.offers == result.promises
  claim result.picks.size == player_count and every pick in result.picks { pick is none }
  claim result.ballots.size == player_count and every ballot in result.ballots { ballot is none }
  claim result.outcome is none and result.examination is none
  claim every seat, promise in result.promises { (promise is none) == (sitting_out == seat) }

  var order = List<Int>()
  for seat in 0..player_count {
    invariant every other: Int {
      order.has(other) == (0 <= other < seat and sitting_out != other)
    }

    if sitting_out != seat { order.insert(Random.below(order.size + 1), seat) }
  }

  size = player_count * spots_per_player
  var promises: List<Arc?> = List.filled(player_count, none)
  for place, seat in order {
    invariant every other, promise in promises {
      (promise is not none) == order[..place].has(other)
    }

    first = place * size / order.size + 1
    promises[seat] = Arc { first, last: (place + 1) * size / order.size }
  }

  Night {
    offers: promises,
    promises,
    picks: List.filled(player_count, none),
    ballots: List.filled(player_count, none),
  }
}

pub fn Board.begin_phase(edit self, phase: Phase) {
  @phase = phase
  @is_done = List.filled(@names.size, false)
}

pub fn Board.is_bot(self, seat: Int) -> Bool { seat >= @person_count }

pub fn Board.circle_size(self) -> Size { @names.size * spots_per_player }

pub fn Board.has_spot(self, spot: Int) -> Bool { 1 <= spot <= @circle_size() }

pub fn Board.has_arc(self, arc: Arc) -> Bool { @has_spot(arc.first) and @has_spot(arc.last) }

pub fn Board.nights(self) -> List<Night> { @past + [@tonight] }

pub fn Board.holds(self) -> Int { @nights().count(night => night.outcome is some(:held)) }

pub fn Board.breaches(self) -> Int {
  @nights().count(night => night.outcome is some(:breached(_)))
}

pub spec fn nights_held(nights: [Night]) -> Int {
  nights.count(night => night.outcome is some(:held))
}

pub spec fn nights_breached(nights: [Night]) -> Int {
  nights.count(night => night.outcome is some(:breached(_)))
}

pub fn Board.winner(self) -> Side? {
  spec all_nights = @past + [@tonight]
  claim (result == :loyal) == (nights_held(all_nights) >= 3)
  claim (result == :traitor) == (nights_held(all_nights) < 3 and nights_breached(all_nights) >= 3)

  if @holds() >= nights_to_win { return :loyal }
  if @breaches() >= nights_to_win { return :traitor }
  none
}

pub fn Board.takes_part(self, seat: Int) -> Bool {
  match @phase {
    :promising | :drawing => not @tonight.is_sitting_out(seat)
    :examining | :voting => true
    :over => false
  }
}

// Whether this phase still needs a move from the seat, for all that the room knows. While the
// circle is drawn, this stays true after the seat has drawn.
pub fn Board.publicly_awaits(self, seat: Int) -> Bool { @takes_part(seat) and not @is_done[seat] }

// `can_hold_up` says whether each person could keep the phase going by not moving. A bot never can.
pub fn Board.publicly_awaited_seats(self, can_hold_up: [Bool]) -> List<Int> {
  people = List.filled_by(@person_count, seat => seat)
  people.filter(seat => @publicly_awaits(seat) and can_hold_up[seat])
}

// A night's ration is an even share of the circle, give or take a little. It's usually enough, but
// it falls short often enough to give the traitor an excuse.
pub fn Board.ration_range(self) -> (Size, Size) {
  share = @circle_size().ceil_div(@tonight.promises.count(promise => promise is not none))
  (share - 1, share + 2)
}

pub fn Board.promised_spots(self, seat: Int) -> List<Int> {
  circle.spots_of(@circle_size(), [@tonight.promises[seat] else return []])
}

// Whether the arc has every spot that the seat has promised.
pub fn Board.keeps_promise(self, seat: Int, arc: Arc) -> Bool {
  @promised_spots(seat).all(spot => arc.covers(spot))
}

// Whether the arc has just the spots that the seat has promised. The whole circle has many names.
pub fn Board.repeats_promise(self, seat: Int, arc: Arc) -> Bool {
  @promised_spots(seat) == circle.spots_of(@circle_size(), [arc])
}

// The seat's promised spots, beginning with those that the fewest others promised.
pub fn Board.spots_by_need(self, seat: Int) -> List<Int> {
  claim if @tonight.promises.get(seat) is some(some(promise)) {
    is_permutation(result, circle.walk(5 * @names.size, [promise]))
  }

  claim every i in 0..result.size {
    every j in 0..i { result[i] != result[j] }
  }

  @promised_spots(seat).sorted_by(spot => @tonight.promised_layers(spot))
}

pub fn Night.is_sitting_out(self, seat: Int) -> Bool { @promises[seat] is none }

pub fn Night.has_promised(self, seat: Int, spot: Int) -> Bool {
  @promises[seat] is some(arc) and arc.covers(spot)
}

pub fn Night.promised_layers(self, spot: Int) -> Int {
  @promises.count(promise => promise is some(arc) and arc.covers(spot))
}
