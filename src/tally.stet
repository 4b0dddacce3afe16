// Counts the group's votes. Whoever hasn't voted has none.
import ./circle

pub spec fn is_favorite(size: Int, picks: [Int?], spot: Int) -> Bool {
  opaque
  1 <= spot <= size and every other in 1..=size {
    picks.count(pick => pick is some(picked) and picked == other)
      <= picks.count(pick => pick is some(picked) and picked == spot)
  }
}

// Returns the spots that were picked most, which is all of them if nobody picked.
pub fn favorite_spots(size: Size, picks: [Int?]) -> List<Int> {
  claim every spot: Int { result.has(spot) == is_favorite(size, picks, spot) }

  // This follows from that, but `is_favorite` is opaque, so Game.examine's proof is slow without
  // it.
  claim every spot in result { 1 <= spot <= size }

  spots = circle.all_spots(size)
  favorite = spots.max_by(spot => votes_for(picks, spot)) else return []
  spots.filter(spot => votes_for(picks, spot) == votes_for(picks, favorite))
}

fn votes_for(picks: [Int?], spot: Int) -> Int { picks.count(pick => pick == spot) }

// The seats that one voter trusts.
pub data Ballot { trusted: List<Int> }

pub fn doubters(ballots: [Ballot?], seat: Int) -> Int {
  ballots.count(ballot => ballot is some(cast) and not cast.trusted.has(seat))
}

pub fn turnout(ballots: [Ballot?]) -> Int { ballots.count(ballot => ballot is not none) }

// More than half of those who voted doubt the seat, and nobody is doubted by more.
pub spec fn is_least_trusted(ballots: [Ballot?], seat: Int) -> Bool {
  opaque
  0 <= seat < ballots.size
    and 2 * votes_against(ballots, seat) > ballots.count(ballot => ballot is not none)
    and every other in 0..ballots.size {
      votes_against(ballots, other) <= votes_against(ballots, seat)
    }
}

spec fn votes_against(ballots: [Ballot?], seat: Int) -> Int {
  ballots.count(ballot => ballot is some(cast) and not cast.trusted.has(seat))
}

// Returns the seats that the most voters doubt, if that's more than half of those who voted.
pub fn least_trusted(ballots: [Ballot?]) -> List<Int> {
  claim every seat: Int { result.has(seat) == is_least_trusted(ballots, seat) }

  seats = List.filled_by(ballots.size, seat => seat)
  most = seats.map(seat => doubters(ballots, seat)).max() else return []

  // These steps keep the proof quick and steady.
  proof {
    prove every seat in 0..ballots.size { votes_against(ballots, seat) == doubters(ballots, seat) }
    prove every seat in 0..ballots.size { votes_against(ballots, seat) <= most }
    prove any seat in 0..ballots.size { votes_against(ballots, seat) == most }
  }

  if 2 * most <= turnout(ballots) { return [] }
  seats.filter(seat => doubters(ballots, seat) == most)
}

pub fn draw_lots(tied: [Int]) -> Int? {
  if tied.is_empty() { none } else { tied[Random.below(tied.size)] }
}
