import ./board { Examination }
import ./circle { Arc }
import ./command

fn arc(first: Int, last: Int) -> Arc { Arc { first, last } }

fn example() -> Board {
  var made = Board(["ann", "bob", "cy", "di", "ed"])
  made.tonight.promises = [arc(24, 4), arc(4, 8), arc(9, 13), arc(14, 18), arc(19, 22)]
  made
}

test "a promise warns of the spots that nobody has" {
  expect move_made(example(), example(), 4, :promise(arc(19, 22)))
    == "ed promises 19-22. NOBODY has 23! Everyone has to be `ready` again."
}

test "the room is told nothing of a drawing" {
  expect move_made(example(), example(), 0, each(:draw_all, :draw([]), :draw([arc(1, 2)]))) is none
}

test "`look` doesn't ask for a drawing from someone who sits out" {
  var drawing = Board { ..example(), phase: :drawing }
  drawing.tonight.promises[0] = none
  countdown = Countdown { seconds: 60, is_hurried: false }
  expect status(drawing, 0, Secrets { is_traitor: false, hand: Hand() }, [1, 2], countdown).last()
    == "You don't draw tonight."
}

test "an apprentice who is short is shown a drawing that skips the overlap" {
  var hand = Hand()
  hand.receive(5)
  expect prompt(Board { ..example(), phase: :drawing }, 0, Secrets { is_traitor: false, hand })
    == """
      You hold 5 chalk. You promised 24-4, which takes 6. No talking!
      You're short, so pick arcs and spots, as in `draw 24-3`.
      """
}

test "an examination is told without a name" {
  var voting = Board { ..example(), phase: :voting }
  voting.tonight.examination = Examination { spot: 4, layers: 1 }
  expect news(voting) == ["Spot 4 has 1 layer of chalk, of 2 promised."]
}

test "a voter trusts themselves" {
  expect move_made(example(), example(), 0, :trust([1, 3])) == "ann trusts everyone but cy, ed."
}

fn hand_of(held: Size, spots: [Int]) -> Hand {
  var hand = Hand()
  hand.receive(held)
  if not hand.draw(spots) { panic("too little chalk") }
  hand
}

test "the end traces each gap to its promise, and doesn't blame thrift under an overlap" {
  hands = [
    hand_of(6, [24, 25, 1, 2, 3]),
    hand_of(4, [4, 5, 6, 7]),
    hand_of(6, [9, 10, 13]),
    hand_of(5, [14, 15, 16, 17, 18]),
    hand_of(4, [19, 20, 21, 22]),
  ]
  expect revelation(example(), Truth { traitor: 2, hands: [copy hands[..]] })
      .join("\n")
      .lines()[6..]
    == [
      "  ann       24-4  ###x. ..... ..... ..... ...##  held 6",
      "  bob        4-8  ...## ##x.. ..... ..... .....  held 4",
      "  cy        9-13  ..... ...## xx#.. ..... .....  held 6",
      "  di       14-18  ..... ..... ...## ###.. .....  held 5",
      "  ed       19-22  ..... ..... ..... ...## ##...  held 4",
      "  drawn           11111 11011 00111 11111 11011",
      "bob left 8 bare, having run out of chalk.",
      "cy left 11-12 bare, with 3 chalk to spare.",
      "Nobody promised 23.",
      "",
      "The traitor was cy.",
    ]
}

test "when nobody sits out, the news doesn't claim a majority that there wasn't" {
  wary = Ballot { trusted: [0, 1, 2, 3] }
  trusting = Ballot { trusted: [0, 1, 2, 3, 4] }
  var next = Board { ..example(), past: [example().tonight] }
  expect news(next) == ["Nobody voted, so everyone draws tonight."]

  next.past[0].ballots = [wary, wary, trusting, trusting, none]
  expect news(next) == ["Nobody is doubted by over half of the voters, so everyone draws tonight."]
}

// Takes from the game's own lines the words that stand where a player's name could.
fn words_in_place_of_a_name() -> List<Text> {
  var shown = Board { ..example(), past: [example().tonight] }
  no_votes = news(shown)[0]
  shown.tonight.promises[0] = none
  shown.tonight.outcome = :breached(arc(1, 10))
  sitting_out = prompt(shown, 0, Secrets { is_traitor: false, hand: Hand() })
  charts = chart.promises(shown, shown.tonight)
    + "\n{chart.drawings(shown, shown.tonight, List.filled(5, Hand()))}"

  var words = List<Text>()
  for line in [no_votes, unpromised(shown), sitting_out] + charts.lines().map(line => Text(line)) {
    if line.words().first() is some(word) and word[0].is_letter() { words.push(word) }
  }

  words.push(stance(shown, Ballot { trusted: [0, 1, 2, 3, 4] }).trim_prefix("trusts "))
  words.filter(word => not shown.names.has(word))
}

test "no player can take a word that the game puts in place of a name, though a longer one is fine" {
  for word in words_in_place_of_a_name() {
    for name in [word, word.lower_ascii(), word.upper_ascii()] {
      expect command.parse("join attic {name}") fails :reserved_name
      expect command.parse("join attic {name}s") succeeds
    }
  }
}
