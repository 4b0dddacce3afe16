// Most of these tests play a room with loaded dice, and read what Ann is told. Ann has seat 0,
// and when she plays alone, each bot's seat is its number.
import random
import tasks
import ./board { Phase }
import ./chart
import ./command { Name }
import ./dice { LoadedDice }
import ./game { Game }
import ./room { ClientId, Room }

const ann = ClientId(0)
const bob = ClientId(1)

fn loaded_dice(first_rolls: [Int], seed: Int = 0) -> LoadedDice {
  LoadedDice {
    loaded: Map.of_pairs(List.filled_by(first_rolls.size, index => (index, first_rolls[index]))),
    rng: random.new(seed),
  }
}

// The rolls that offer the arcs to these apprentices in order, clockwise from spot 1. Each seat
// rolls for its place among the earlier seats, which here are those with earlier names.
fn offers(order: Str) -> List<Int> {
  clockwise = order.words().list()
  clockwise.sorted()
    .map(name => clockwise.filter(other => other <= name).find(name) else panic("it's there"))
}

// These offer bot1 1-5, ann 6-10, bot2 11-15, bot3 16-20 and bot4 21-25.
const usual_offers: List<Int> = offers("bot1 ann bot2 bot3 bot4")

// The chalk that's dealt on the first night.
type Ration = Int where 4 <= it <= 7
data Rations { bot1: Ration = 7, bot2: Ration = 7, bot3: Ration = 7, bot4: Ration = 7 }

// The rolls for the usual offers, the traitor's seat and the first night's chalk. Ann gets 7.
fn dealt(traitor: Int, rations: Rations = Rations {}) -> List<Int> {
  by_seat: List<Int> = [7, rations.bot1, rations.bot2, rations.bot3, rations.bot4]
  usual_offers + [traitor] + by_seat.map(ration => ration - 4)
}

// The roll for a lot that has only one choice.
const sole_choice = 0

// The rolls that follow `dealt`, if a traitor bot leaves out `gap`, and the spirit gets in there
// and is told as 8-17. The spots that the traitor alone promised begin at `first_lone_spot`.
fn breach_at(gap: Int, first_lone_spot: Int = 11) -> List<Int> {
  (skipped, lead) = (gap - first_lone_spot, gap - 8)
  [skipped, sole_choice, lead]
}

// Returns what Ann has been told since the last call.
fn Room.listen(edit self) -> Text {
  @take_letters().filter(letter => letter.to == ann).map(letter => "{letter.text}\n").join("")
}

fn Room.send(edit self, line: Str, sender: ClientId = ann) -> Text {
  some(:in_room(request)) = command.parse(line) else panic("it isn't for a room")
  @run(sender, request)
  @listen()
}

// Returns a room whose game of five has just begun.
fn room_with_bots(people: [Name] = ["ann"]) -> Room {
  var attic = Room("attic", 3m)
  for seat, name in people { attic.join(ClientId(seat), name) }
  _ = attic.send("bots {5 - people.size}")
  attic.run(ann, :start)
  attic
}

// Reads each apprentice's arc from a chart, as in "ann 6-10, bot1 1-6".
fn charted(heard: Str) -> Text {
  rows = heard.lines().filter(line => line.starts_with("  ") and line.has('#'))
  rows.map(row => row.words().list()[..2].join(" ")).join(", ")
}

test "bots begin with their usual arcs, stretch over open spots, and give them back" {
  with Random = loaded_dice(usual_offers) {
    var attic = room_with_bots()
    usual = "ann 6-10, bot1 1-6, bot2 11-16, bot3 16-21, bot4 21-1"
    expect charted(attic.listen()) == usual
    expect attic.send("look").ends_with("Waiting for ann.\n")

    ending = "Every spot is promised. Everyone has to be `ready` again.\n"
    expect attic.send("promise 6-8") == "ann promises 6-8. bot2 promises 9-16. {ending}"
    expect attic.send("promise 6-6")
      == "ann promises 6. bot1 promises 1-9. bot2 promises 8-16. {ending}"
    expect attic.send("promise 6") == "Your arc is already 6, so nothing changes.\n"

    is_closing = each(false, true)
    _ = tasks.sleep(if is_closing { 165s } else { 100s })
    changes = if is_closing { "" } else { "bot1 promises 1-6. bot2 promises 11-16. " }
    expect attic.send("promise 6-10") == "ann promises 6-10. {changes}{ending}"

    drawing = attic.send("ready")
    expect drawing.starts_with("ann is ready.\nThe promises are made.\n\n== Night 1: drawing")
    expect charted(drawing)
      == if is_closing { "ann 6-10, bot1 1-9, bot2 8-16, bot3 16-21, bot4 21-1" } else { usual }
  }
}

test "a bot stretches three spots at most, and never past a person's promise" {
  with Random = loaded_dice(offers("bot1 ann bob bot2 bot3")) {
    var attic = room_with_bots(["ann", "bob"])
    expect attic.send("promise 1-2").contains("ann promises 1-2. bot1 promises 1-9. NOBODY has 10!")
    expect attic.send("promise 15-15", bob).starts_with("bob promises 15. NOBODY has 10-14!")
    expect charted(attic.send("look")) == "ann 1-2, bob 15, bot1 1-9, bot2 16-21, bot3 21-1"
  }
}

test "a bot stretches across the wrap, in either direction" {
  // Ann is offered 21-25, between bot1's 16-20 and bot4's 1-5.
  with Random = loaded_dice(offers("bot4 bot3 bot2 bot1 ann")) {
    var attic = room_with_bots()
    expect attic.send("promise 10").contains(" bot1 promises 16-24. bot4 promises 23-6. ")
  }

  // Ann is offered 1-5, between bot4's 21-25 and bot1's 6-10.
  with Random = loaded_dice(offers("ann bot1 bot2 bot3 bot4")) {
    var attic = room_with_bots()
    expect attic.send("promise 10").contains(" bot1 promises 3-11. bot4 promises 21-4. ")
  }
}

// For two nights Ann draws nothing, and for two she promises the whole circle. The people trust
// everyone. Returns none if the game is over by then.
fn game_at_fifth_night(people: [Text]) -> Game? {
  var game = Game(people, names(4))
  for is_ann_helping in [false, false, true, true] {
    does_ann_draw = game.board.takes_part(0)
    if does_ann_draw and is_ann_helping {
      game.play(0, :promise(Arc { first: 1, last: game.board.circle_size() }))
    }

    game.advance_to(:drawing)
    if does_ann_draw and not is_ann_helping { game.play(0, :draw([])) }
    game.advance()
    if game.board.phase == :over { return none }
    game.advance_to(:voting)
    everyone = List.filled_by(game.board.names.size, seat => seat)
    for seat in 0..people.size { game.play(seat, :trust(everyone)) }
    game.advance_to(:promising)
  }

  game
}

// After a breach the bots have a suspect, and they outvote Ann alone, so someone sits out. It takes
// more people to reach night 5 with nobody sitting out.
test "on night 5 too, every bot begins with its usual arc, even the traitor" {
  people: List<Text> = each(["ann"], ["ann", "bob", "cy", "di"])
  var traitor_bot_count = 0
  for seed in 0..100 {
    with Random = loaded_dice([], seed) {
      game = game_at_fifth_night(people) else continue
      (night, size) = (game.board.tonight, game.board.circle_size())
      expect night.promises.has(none) == (people.size == 1)

      var layers = List.filled(size, Text("1"))
      for seat in people.size..night.offers.size {
        offered = night.offers[seat] else continue
        next_spot = offered.last % size + 1
        expect night.promises[seat] == Arc { ..offered, last: next_spot }
        layers[next_spot - 1] = "2"
        if game.secrets_of(seat).is_traitor { traitor_bot_count += 1 }
      }

      row = chart.promises(game.board, night).cut_text("\n  promised ").1 else panic("no row")
      expect row.replace(" ", "") == layers.join("")
    }
  }

  expect traitor_bot_count >= 5
}

fn game_with_bots() -> Game { Game(["ann"], names(4)) }

fn Game.advance_to(edit self, phase: Phase) {
  @advance()
  while @board.phase != phase { @advance() }
}

test "a loyal bot draws all that it can, and its overlaps last" {
  (chalk, drawn, kept) = each((4, "11-14", 0), (5, "11-15", 0), (6, "11-16", 0), (7, "11-16", 1))
  with Random = loaded_dice(dealt(traitor: 0, rations: Rations { bot2: chalk })) {
    var game = game_with_bots()
    game.advance_to(:examining)
    hand = game.secrets_of(2).hand
    expect "{circle.arcs_of(25, hand.drawn)}" == "[{drawn}]" and hand.unused() == kept
  }
}

test "a traitor bot leaves out any one spot that it alone promised, and draws the rest" {
  (chalk, kept) = each((5, 0), (7, 2))
  var skipped = Set<Int>()
  for seed in 0..60 {
    with Random = loaded_dice(dealt(traitor: 2, rations: Rations { bot2: chalk }), seed) {
      var game = game_with_bots()
      game.advance_to(:examining)
      hand = game.secrets_of(2).hand
      expect hand.drawn.size == 5 and hand.unused() == kept and game.board.breaches() == 1
      skipped.extend([11, 12, 13, 14, 15, 16].filter(spot => not hand.drawn.has(spot)))
    }
  }

  expect skipped == Set.of([11, 12, 13, 14, 15])
}

test "a traitor bot draws everything if others promised all of its spots" {
  with Random = loaded_dice(dealt(traitor: 2)) {
    var game = game_with_bots()
    game.play(0, :promise(Arc { first: 6, last: 15 }))
    game.advance_to(:examining)
    expect game.secrets_of(2).hand.drawn.sorted() == [11, 12, 13, 14, 15, 16]
  }
}

test "the spirit comes as soon as Ann draws, and until then nothing shows which bot is the traitor" {
  var transcripts = Set<Text>()
  for traitor in 1..=4 {
    with Random = loaded_dice(dealt(traitor)) {
      var attic = room_with_bots()
      heard = ["look", "ready", "look", "history", "draw all"].map(line => attic.send(line))
      (before, rest) = heard[4].cut_text("A cold giggle! THE SPIRIT GETS IN")
      expect rest is not none
      transcripts.add(heard[..4].join("") + before)
    }
  }

  expect transcripts.size == 1
}

// Plays night 1 as far as the vote, with an examination of spot 13. Returns all that Ann is told.
fn Room.reach_vote(edit self, promise: Str = "6-10") -> Text {
  ["promise {promise}", "ready", "draw all", "examine 13"].map(line => @send(line)).join("")
}

// Returns the lines for four bots' votes.
fn votes_against(suspect: Str) -> Text {
  names(4)
    .map(name => "{name} trusts everyone{if name == suspect { "" } else { " but {suspect}" }}.\n")
    .join("")
}

test "bots vote against whoever has the most points, even if the clock ends the vote" {
  with Random = loaded_dice(dealt(traitor: 2) + breach_at(13)) {
    var attic = room_with_bots()
    heard = attic.reach_vote()
    expect heard.contains("somewhere in 8-17.") and heard.contains("Spot 13 has 0 layers")
    expect not heard.contains(" trusts ") and not attic.send("history").contains(" trusts ")

    votes = votes_against("bot2")
    if each(true, false) {
      expect attic.send("trust all").starts_with(
        "ann trusts everyone.\n{votes}bot2 is doubted by 3 of 5, and sits out tonight.\n"
      )
    } else {
      for _ in 0..2 { attic.ring_alarm_if_due(Clock.monotonic() + 3m) }  // The first is a warning.
      expect attic.listen()
        .contains("Time is up.\n{votes}bot2 is doubted by 3 of 4, and sits out tonight.\n")
    }

    expect attic.send("history").contains("\n{votes}\n-- Night 2 --")
  }
}

test "points add up over a game, with one for sitting out while the circle holds" {
  (examined, suspect, sitting_out) = (sole_choice, sole_choice, sole_choice)
  first_night = dealt(traitor: 2) + breach_at(13) + [examined, suspect, sitting_out]
  largest_rations = List.filled(4, 3)
  with Random = loaded_dice(first_night + offers("bot4 bot3 bot1 ann") + largest_rations) {
    var game = game_with_bots()
    game.advance_to(:examining)
    game.play(0, :examine(13))
    game.advance_to(:voting)
    expect [0, 1, 2, 3, 4].map(seat => points(game.board, seat)) == [1, 0, 2, 1, 0]

    game.advance_to(:voting)
    expect game.board.tonight.is_sitting_out(2) and game.board.holds() == 1
    expect [0, 1, 2, 3, 4].map(seat => points(game.board, seat)) == [1, 0, 3, 1, 0]
  }
}

test "a tie in points goes to the one whom the most people doubt" {
  with Random = loaded_dice(dealt(traitor: 2) + breach_at(12)) {
    var attic = room_with_bots()
    heard = attic.reach_vote()
    expect heard.contains("somewhere in 8-17.") and heard.contains("Spot 13 has 1 layer")

    // Bot1 has no point, so doubting it too makes no difference.
    expect attic.send("trust all but {each("bot3", "bot1 bot3")}")
      .contains("\n{votes_against("bot3")}bot3 is doubted by 4 of 5, and sits out tonight.\n")
  }
}

test "a tie that's left goes by one lot, which all the bots share" {
  var chosen = Set<Text>()
  for seed in 0..40 {
    with Random = loaded_dice(dealt(traitor: 2) + breach_at(12), seed) {
      var attic = room_with_bots()
      _ = attic.reach_vote()
      heard = attic.send("trust all")
      tied: List<Text> = ["ann", "bot2", "bot3"]
      chosen.add(
        tied.first_where(name => heard.contains(votes_against(name))) else panic("they differ")
      )
    }
  }

  expect chosen.size == 3
}

test "while nobody has a point, the bots trust everyone, whomever the people doubt" {
  with Random = loaded_dice(dealt(traitor: 0)) {
    var attic = room_with_bots()
    expect attic.reach_vote().contains("THE CIRCLE HOLDS")
    heard = attic.send("trust {each("all", "all but bot3")}")
    expect heard.contains(
      names(4).map(name => "\n{name} trusts everyone.").join("") + "\nNobody is doubted"
    )
  }
}

test "giving up an offered spot is a point, and a night that needs no person's drawing passes at once" {
  with Random = loaded_dice(dealt(traitor: 2) + breach_at(12, first_lone_spot: 9)) {
    var attic = room_with_bots()
    heard = attic.reach_vote("6-8")
    expect heard.contains("somewhere in 8-17.") and heard.contains("Spot 13 has 1 layer")

    // She has two points, so she outdoes even those whom she doubts.
    night = attic.send("trust {each("all", "all but bot2 bot3")}")
    expect night.contains(
      "\n{votes_against("ann")}ann is doubted by 4 of 5, and sits out tonight.\n"
    )
    expect night.contains("Night 2: promising") and night.contains("Night 2: drawing")
    expect night.count("THE SPIRIT GETS IN") + night.count("THE CIRCLE HOLDS") == 1
    expect night.ends_with(
      "Type `examine SPOT`. The layers are counted at the most popular spot.\n"
    )
  }
}

type Spot = Int where 1 <= it <= 25
type OneOfFour = Int where 0 <= it < 4

test "whatever Ann promises, bots answer and are shown alike, whatever their roles and chalk" (
  promises: List<(Spot, Spot)>,
  secrets: [(OneOfFour, Rations); 2],
) {
  var transcripts = Set<Text>()
  for (traitor, rations) in secrets {
    with Random = loaded_dice(dealt(traitor + 1, rations)) {
      var attic = room_with_bots()
      lines = promises.map(((first, last)) => "promise {first}-{last}")
      transcripts.add(
        (lines + ["look", "ready", "look", "history"]).map(line => attic.send(line)).join("")
      )
    }
  }

  expect transcripts.size == 1
}

test "bots vote alike, whichever of them made the gap and whatever chalk they hold" (seed: u8) {
  doubted = each("ann", "bot1", "bot2", "bot3")

  // Bot2 leaves out 12 in one game, and bot3 leaves out 17 in the other. Both are told as 8-17.
  less_chalk = Rations { bot1: 6, bot2: 6, bot3: 6, bot4: 6 }
  worlds = [
    dealt(traitor: 2) + breach_at(12),
    dealt(traitor: 3, rations: less_chalk) + breach_at(17, first_lone_spot: 17),
  ]
  var transcripts = Set<Text>()
  for rolls in worlds {
    with Random = loaded_dice(rolls, seed) {
      var attic = room_with_bots()
      heard = attic.reach_vote() + attic.send("history") + attic.send("trust all but {doubted}")
      expect heard.contains("somewhere in 8-17.") and heard.contains("Night 2: promising")
      transcripts.add(heard.cut_text("Night 2: drawing").0)
    }
  }

  expect transcripts.size == 1
}

test "a bot draws the same, whatever the others' roles, chalk and drawings" (
  promise: (Spot, Spot),
  is_traitor: Bool,
  own_ration: Ration,
  others: [(OneOfFour, Rations, Bool); 2],
  seed: u8,
) {
  var drawings = Set<List<Int>>()
  for (other, rations, does_ann_draw) in others {
    traitor = if is_traitor { 2 } else { [0, 1, 3, 4][other] }
    with Random = loaded_dice(dealt(traitor, Rations { ..rations, bot2: own_ration }), seed) {
      var game = game_with_bots()
      game.play(0, :promise(Arc { first: promise.0, last: promise.1 }))
      game.advance()
      if does_ann_draw {
        game.play(0, :draw([Arc { first: promise.0, last: promise.0 }]))
      }

      game.advance()
      drawings.add(game.secrets_of(2).hand.drawn)
    }
  }

  expect drawings.size == 1
}
