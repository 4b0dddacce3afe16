// Counts the group's votes. Whoever hasn't voted has none.
import ./circle

// Returns the spots that were picked most, which is all of them if nobody picked.
pub fn favorite_spots(size: Size, picks: [Int?]) -> List<Int> {
  claim every spot in result { 1 <= spot <= size }
  claim every spot in result {
    every other in 1..=size { votes_for(picks, other) <= votes_for(picks, spot) }
  }

  spots = circle.all_spots(size)
  favorite = spots.max_by(spot => votes_for(picks, spot)) else return []
  spots.filter(spot => votes_for(picks, spot) == votes_for(picks, favorite))
}

fn votes_for(picks: [Int?], spot: Int) -> Int { picks.count(pick => pick == spot) }
