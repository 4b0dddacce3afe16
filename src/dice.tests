// Lets a test choose how some of a game's rolls fall.
import random

// Rolls the same numbers in each run, apart from those in `loaded`, by their position.
pub data LoadedDice { loaded: Map<Int, Int>, rng: random.Rng, roll_count: Int = 0 }

pub LoadedDice is Random {
  fn below(edit self, n: Int) -> Int {
    fair = @rng.below(max(n, 1))
    @roll_count += 1
    @loaded.get(@roll_count - 1) else fair
  }

  fn bytes(edit self, n: Int) -> List<u8> { @rng.bytes(n) }
}
