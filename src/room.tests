// These tests play a game twice with one secret changed, and compare all that one player is told.
import random
import ./circle { Arc }

const names: List<Name> = ["ann", "bob", "cy", "di", "ed"]

// A game's first rolls are five for the order of the arcs, one for the traitor, and then five for
// the first night's chalk.
const traitor_roll = 5
const bobs_first_ration_roll = 7

// Rolls the same numbers in each run, apart from those in `loaded`, by their position.
type LoadedDice { loaded: Map<Int, Int>, rng: random.Rng, roll_count: Int = 0 }

LoadedDice is Random {
  fn below(edit self, n: Int) -> Int {
    fair = @rng.below(max(n, 1))
    @roll_count += 1
    @loaded.get(@roll_count - 1) else fair
  }

  fn bytes(edit self, n: Int) -> List<u8> { @rng.bytes(n) }
}

type Seat = Int where 0 <= it < 5
type Spot = Int where 0 <= it <= 26  // The ends are off the circle.

type Step =
  | promise(Seat, Spot, Spot)
  | ready(Seat)
  | draw(Seat, Spot, Spot)
  | draw_all(Seat)
  | examine(Seat, Spot)
  | doubt(Seat, Seat)
  | look(Seat)
  | history(Seat)
  | time_out

fn Room.take_step(edit self, step: Step) {
  match step {
    :promise(seat, first, last) => @run(ClientId(seat), :play(:promise(Arc { first, last })))
    :ready(seat) => @run(ClientId(seat), :play(:ready))
    :draw(seat, first, last) => @run(ClientId(seat), :play(:draw([Arc { first, last }])))
    :draw_all(seat) => @run(ClientId(seat), :play(:draw_all))
    :examine(seat, spot) => @run(ClientId(seat), :play(:examine(spot)))
    :doubt(seat, other) => @run(ClientId(seat), :trust_all_but([names[other]]))
    :look(seat) => @run(ClientId(seat), :look)
    :history(seat) => @run(ClientId(seat), :history)
    :time_out => @ring_alarm_if_due(Clock.monotonic() + @phase_time)
  }
}

// Returns what each seat is told, up to the step that ends the game.
fn transcripts(seed: u8, loaded: [(Int, Int)], steps: [Step]) -> List<Text> {
  var told = List.filled(names.size, Text(""))
  with Random = LoadedDice { loaded: Map.of_pairs(loaded), rng: random.new(seed) } {
    var attic = Room("attic", 10s)
    for seat, name in names { attic.join(ClientId(seat), name) }
    attic.run(ClientId(0), :start)
    for step in steps + [:look(0)] {
      attic.take_step(step) catch _ {}
      if attic.game is none { break }
      for letter in attic.take_letters() { told[Int(letter.to)].add("{letter.text}\n") }
    }
  }

  told
}

test "a loyal player is told the same, whoever the traitor is" (
  seed: u8,
  rounds: List<List<Step>>,
) {
  steps = [Step.look(0)][..] + rounds.flat_map(round => round + [:time_out])
  with_bob = transcripts(seed, [(traitor_roll, 1)], steps)
  with_cy = transcripts(seed, [(traitor_roll, 2)], steps)
  expect with_bob[1].contains("TRAITOR") and with_cy[2].contains("TRAITOR")
  for seat in [0, 3, 4] { expect with_bob[seat] == with_cy[seat] }
}

// Bob and Cy both promise 1-3, and the others promise the rest. Then the drawing begins.
const overlapping: List<Step> = [
  :promise(1, 1, 3),
  :promise(2, 1, 3),
  :promise(0, 4, 10),
  :promise(3, 11, 17),
  :promise(4, 18, 25),
  :time_out,
]

// This finishes the night with an examination of spot 2, and reaches the next night's drawing.
const afterward: List<Step> = [
  :look(0),
  :time_out,
  :examine(0, 2),
  :time_out,
  :history(0),
  :time_out,
  :time_out,
]

test "nobody else can tell who drew under an overlap" (seed: u8) {
  by_bob = transcripts(seed, [], overlapping + [:draw(1, 1, 3), :draw(2, 1, 1)] + afterward)
  by_cy = transcripts(seed, [], overlapping + [:draw(1, 1, 1), :draw(2, 1, 3)] + afterward)
  expect by_bob[0].contains("Spot 2 has 1 layer of chalk, of 2 promised.")
  expect by_bob[1] != by_cy[1]
  for seat in [0, 3, 4] { expect by_bob[seat] == by_cy[seat] }
}

test "nobody else can tell how much chalk a player holds" (seed: u8) {
  poor = transcripts(seed, [(bobs_first_ration_roll, 0)], overlapping + afterward)
  rich = transcripts(seed, [(bobs_first_ration_roll, 3)], overlapping + afterward)
  expect poor[1].contains("You hold 4 chalk") and rich[1].contains("You hold 7 chalk")
  for seat in [0, 2, 3, 4] { expect poor[seat] == rich[seat] }
}
