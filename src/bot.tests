// Most of these tests play a room with loaded dice, and read what Ann is told.
import random
import tasks
import ./board { Phase }
import ./command { Name }
import ./dice { LoadedDice }
import ./game { Game }
import ./room { ClientId, Room }

const ann = ClientId(0)
const bob = ClientId(1)

// These rolls offer bot1 1-5, ann 6-10, bot2 11-15, bot3 16-20 and bot4 21-25.
const usual_offers: List<Int> = [0, 0, 2, 3, 4]

fn loaded_dice(first_rolls: [Int], seed: Int = 0) -> LoadedDice {
  LoadedDice {
    loaded: Map.of_pairs(List.filled_by(first_rolls.size, index => (index, first_rolls[index]))),
    rng: random.new(seed),
  }
}

// Returns what Ann has been told since the last call.
fn Room.listen(edit self) -> Text {
  @take_letters().filter(letter => letter.to == ann).map(letter => "{letter.text}\n").join("")
}

fn Room.send(edit self, line: Str, sender: ClientId = ann) -> Text {
  some(:in_room(request)) = command.parse(line) else panic("it isn't for a room")
  @run(sender, request)
  @listen()
}

// Returns a room whose game of five has just begun.
fn room_with_bots(people: [Name] = ["ann"]) -> Room {
  var attic = Room("attic", 3m)
  for seat, name in people { attic.join(ClientId(seat), name) }
  _ = attic.send("bots {5 - people.size}")
  attic.run(ann, :start)
  attic
}

// Reads each apprentice's arc from a chart, as in "ann 6-10, bot1 1-6".
fn charted(heard: Str) -> Text {
  rows = heard.lines().filter(line => line.starts_with("  ") and line.has('#'))
  rows.map(row => row.words().list()[..2].join(" ")).join(", ")
}

test "bots begin with their usual arcs, stretch over open spots, and give them back" {
  with Random = loaded_dice(usual_offers) {
    var attic = room_with_bots()
    usual = "ann 6-10, bot1 1-6, bot2 11-16, bot3 16-21, bot4 21-1"
    expect charted(attic.listen()) == usual
    expect attic.send("look").ends_with("Waiting for ann.\n")

    ending = "Every spot is promised. Everyone has to be `ready` again.\n"
    expect attic.send("promise 6-8") == "ann promises 6-8. bot2 promises 9-16. {ending}"
    expect attic.send("promise 6-6")
      == "ann promises 6. bot1 promises 1-9. bot2 promises 8-16. {ending}"
    expect attic.send("promise 6") == "Your arc is already 6, so nothing changes.\n"

    is_closing = each(false, true)
    _ = tasks.sleep(if is_closing { 165s } else { 100s })
    changes = if is_closing { "" } else { "bot1 promises 1-6. bot2 promises 11-16. " }
    expect attic.send("promise 6-10") == "ann promises 6-10. {changes}{ending}"

    drawing = attic.send("ready")
    expect drawing.starts_with("ann is ready.\nThe promises are made.\n\n== Night 1: drawing")
    expect charted(drawing)
      == if is_closing { "ann 6-10, bot1 1-9, bot2 8-16, bot3 16-21, bot4 21-1" } else { usual }
  }
}

test "a bot stretches three spots at most, and never past a person's promise" {
  // These rolls offer bot1 1-5, ann 6-10, bob 11-15, bot2 16-20 and bot3 21-25.
  with Random = loaded_dice([0, 1, 0, 3, 4]) {
    var attic = room_with_bots(["ann", "bob"])
    expect attic.send("promise 1-2").contains("ann promises 1-2. bot1 promises 1-9. NOBODY has 10!")
    expect attic.send("promise 15-15", bob).starts_with("bob promises 15. NOBODY has 10-14!")
    expect charted(attic.send("look")) == "ann 1-2, bob 15, bot1 1-9, bot2 16-21, bot3 21-1"
  }
}

test "a bot stretches across the wrap, in either direction" {
  // Ann is offered 21-25, between bot1's 16-20 and bot4's 1-5.
  with Random = loaded_dice([0, 0, 0, 0, 0]) {
    var attic = room_with_bots()
    expect attic.send("promise 10").contains(" bot1 promises 16-24. bot4 promises 23-6. ")
  }

  // Ann is offered 1-5, between bot4's 21-25 and bot1's 6-10.
  with Random = loaded_dice([0, 1, 2, 3, 4]) {
    var attic = room_with_bots()
    expect attic.send("promise 10").contains(" bot1 promises 3-11. bot4 promises 21-4. ")
  }
}

// The rolls for the traitor's seat, and then for five rations. Bot2 gets `chalk`, and the rest
// get 7.
fn dealt(traitor: Int, chalk: Int = 7) -> List<Int> {
  usual_offers + [traitor, 3, 3, chalk - 4, 3, 3]
}

fn game_with_bots() -> Game { Game(["ann"], names(4)) }

fn Game.advance_to(edit self, phase: Phase) {
  @advance()
  while @board.phase != phase { @advance() }
}

test "a loyal bot draws all that it can, and its overlaps last" {
  (chalk, drawn, kept) = each((4, "11-14", 0), (5, "11-15", 0), (6, "11-16", 0), (7, "11-16", 1))
  with Random = loaded_dice(dealt(0, chalk)) {
    var game = game_with_bots()
    game.advance_to(:examining)
    hand = game.secrets_of(2).hand
    expect "{circle.arcs_of(25, hand.drawn)}" == "[{drawn}]" and hand.unused() == kept
  }
}

test "a traitor bot leaves out any one spot that it alone promised, and draws the rest" {
  (chalk, kept) = each((5, 0), (7, 2))
  var skipped = Set<Int>()
  for seed in 0..60 {
    with Random = loaded_dice(dealt(2, chalk), seed) {
      var game = game_with_bots()
      game.advance_to(:examining)
      hand = game.secrets_of(2).hand
      expect hand.drawn.size == 5 and hand.unused() == kept and game.board.breaches() == 1
      skipped.extend([11, 12, 13, 14, 15, 16].filter(spot => not hand.drawn.has(spot)))
    }
  }

  expect skipped == Set.of([11, 12, 13, 14, 15])
}

test "a traitor bot draws everything if others promised all of its spots" {
  with Random = loaded_dice(dealt(2)) {
    var game = game_with_bots()
    game.play(0, :promise(Arc { first: 6, last: 15 }))
    game.advance_to(:examining)
    expect game.secrets_of(2).hand.drawn.sorted() == [11, 12, 13, 14, 15, 16]
  }
}

test "the spirit comes as soon as Ann draws, and until then nothing shows which bot is the traitor" {
  var transcripts = Set<Text>()
  for traitor in 1..=4 {
    with Random = loaded_dice(dealt(traitor)) {
      var attic = room_with_bots()
      heard = ["look", "ready", "look", "history", "draw all"].map(line => attic.send(line))
      (before, rest) = heard[4].cut_text("A cold giggle! THE SPIRIT GETS IN")
      expect rest is not none
      transcripts.add(heard[..4].join("") + before)
    }
  }

  expect transcripts.size == 1
}
