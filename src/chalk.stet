// Each apprentice's secret chalk, and what all of it adds up to on the circle.
import ./circle { Arc }

// One apprentice's chalk for one night. Each spot in `drawn` uses one piece of `chalk`.
pub type Hand {
  pub readonly chalk: Size = 0,
  pub readonly drawn: List<Int> = [],
  pub readonly has_drawn: Bool = false,  // A drawing of no spots counts too.
}
  // Nobody draws more chalk than they hold.
  claim @drawn.size <= @chalk

pub fn Hand.new() -> Hand {
  claim result.chalk == 0 and result.drawn.is_empty() and not result.has_drawn

  Hand {}
}

// Returns false if there isn't enough chalk.
pub fn Hand.draw(edit self, spots: [Int]) -> Bool {
  claim result == (spots.size <= @chalk)
  claim @chalk == old @chalk
  claim @drawn == if result { spots } else { old @drawn }
  claim @has_drawn == (result or old @has_drawn)

  if spots.size > @chalk { return false }
  @drawn = copy spots
  @has_drawn = true
  true
}

pub fn Hand.unused(self) -> Size { @chalk - @drawn.size }

// The old lines fade, and the chalk that went into them is gone.
pub fn Hand.begin_night(edit self) {
  claim @chalk == old @chalk - (old @drawn).size and @drawn.is_empty() and not @has_drawn

  self = Hand { chalk: @unused() }
}

pub fn Hand.receive(edit self, ration: Size) {
  claim @chalk == old @chalk + ration and @drawn == old @drawn and @has_drawn == old @has_drawn

  @chalk += ration
}

pub fn layers(hands: [Hand], spot: Int) -> Int {
  // Chalk that somebody drew is never reported as a gap, nor a gap as chalk.
  claim (result == 0) == every hand in hands { not hand.drawn.has(spot) }

  hands.count(hand => hand.drawn.has(spot))
}

pub spec fn is_gap(size: Int, hands: [Hand], spot: Int) -> Bool {
  1 <= spot <= size and every hand in hands { not hand.drawn.has(spot) }
}

pub fn gaps(size: Size, hands: [Hand]) -> List<Int> {
  claim every spot: Int { result.has(spot) == is_gap(size, hands, spot) }

  circle.all_spots(size).filter(spot => layers(hands, spot) == 0)
}

// This is wide enough to take in two or three apprentices' arcs.
pub const stretch_length = 10

// Returns roughly where the spirit enters, or none if the circle holds. The gap may be anywhere in
// the stretch, so that its ends give nothing away.
pub fn find_entry(size: Size, hands: [Hand]) -> Arc? {
  require size >= stretch_length
  claim (result is none) == every spot in 1..=size {
    any hand in hands { hand.drawn.has(spot) }
  }

  claim if result is some(stretch) {
    any spot in 1..=size { stretch.covers(spot) and is_gap(size, hands, spot) }
  }

  open_spots = gaps(size, hands)
  if open_spots.is_empty() { return none }
  gap = open_spots[Random.below(open_spots.size)]
  circle.arc_around(size, gap, stretch_length, Random.below(stretch_length))
}
