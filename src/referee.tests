// Plays whole games in a room by typing lines, and checks what every player is told against a
// referee's own record. The referee knows only the rules, and what was typed and told. It shares no
// code with the game, so that one slip can't change both.
import clock { FakeRandom }
import ./command { Name }
import ./room { ClientId, Room }

const everyone: List<Name> = ["ann", "bob", "cy", "di", "ed", "flo", "gus", "hal"]
const phase_time = 10s

// One apprentice's part in one night. `arc` is as it's typed, and is empty if they sit out.
data Part { arc: Text = "", promised: List<Int> = [], held: Int, drawn: List<Int> = [] }

// `minutes` has the lines that `history` should give for the night, below its chart.
data Record { parts: List<Part> = [], stretch: Text? = none, minutes: List<Text> = [] }

type Referee {
  attic: Room,
  names: List<Name>,
  nights: List<Record> = [],
  sitting_out: Int? = none,
  is_careful: Bool = false,
  traitor: Int = 0,
}

fn Referee.new(player_count: Size) -> Referee {
  var attic = Room("attic", phase_time)
  names = copy everyone[..player_count]
  for seat, name in names { attic.join(ClientId(seat), name) }
  Referee { attic, names }
}

fn Referee.send(edit self, seat: Int, line: Str) {
  some(:in_room(request)) = command.parse(line) else panic("it isn't for a room")
  @attic.run(ClientId(seat), request)
}

// Returns what each player has been told since the last call.
fn Referee.listen(edit self) -> List<Text> {
  var heard = List.filled(@names.size, Text(""))
  for letter in @attic.take_letters() { heard[Int(letter.to)].add("{letter.text}\n") }
  heard
}

// Time runs out if anyone was silent. Otherwise the last move has already ended the phase.
fn Referee.end_phase(edit self, is_anyone_silent: Bool) -> List<Text> {
  if is_anyone_silent { @attic.ring_alarm_if_due(Clock.monotonic() + phase_time) }
  @listen()
}

fn Referee.size(self) -> Int { 5 * @names.size }

fn Referee.spots(self) -> List<Int> { List.filled_by(@size(), index => index + 1) }

// Walks clockwise along an arc such as "24-4", or stays on a spot such as "7".
fn Referee.walk(self, arc: Str) -> List<Int> {
  (first, last) = arc.cut('-')
  var spots: List<Int> = [number(first)]
  while spots[spots.size - 1] != number(last else first) {
    expect spots.size < @size()
    spots.push(spots[spots.size - 1] % @size() + 1)
  }

  spots
}

fn Referee.spots_in(self, arcs: Str) -> List<Int> {
  if arcs == "none" { [] } else { arcs.words().list().flat_map(arc => @walk(arc)).sorted() }
}

fn Referee.share(self) -> Int {
  @size().ceil_div(@names.size - Int(@sitting_out is not none))
}

fn Referee.breaches(self) -> Int { @nights.count(night => night.stretch is not none) }

fn Referee.is_over(self) -> Bool { @breaches() == 3 or @nights.size - @breaches() == 3 }

fn Record.layers(self, spot: Int) -> Int { @parts.count(part => part.drawn.has(spot)) }

fn Record.promised_layers(self, spot: Int) -> Int { @parts.count(part => part.promised.has(spot)) }

fn number(text: Str) -> Int { text.to_int() else panic("that isn't a number") }

fn between(text: Str, opening: Str, closing: Str) -> Text {
  text.cut_text(opening).1?.cut_text(closing).0 else panic("the words are missing")
}

fn one_in(n: Int) -> Bool { Random.below(n) == 0 }

// In some games everyone plays carefully, or the circle would seldom hold.
fn Referee.strays(self, odds: Int) -> Bool { not @is_careful and one_in(odds) }

// Everyone has saved just what they didn't draw. Many lengthen their arcs, and a few move them.
fn Referee.promise(edit self, heard: [Text], edit night: Record) -> List<Text> {
  var is_anyone_silent = false
  for seat in 0..@names.size {
    saved = if @nights.last() is some(last) {
      last.parts[seat].held - last.parts[seat].drawn.size
    } else {
      0
    }

    night.parts.push(Part { held: saved })
    expect heard[seat].contains("You sit out tonight") == (@sitting_out == seat)
    if @sitting_out == seat { continue }

    expect heard[seat].contains("You have {saved} chalk saved")
    expect heard[seat].contains("will be dealt {@share() - 1} to {@share() + 2}.")
    var arc = between(heard[seat], "Your arc is ", ".")
    if @strays(2) {
      offered = @walk(arc)
      first = if one_in(12) { 1 + Random.below(@size()) } else { offered[0] }
      last = (first + offered.size - 1 + Random.below(2)) % @size() + 1
      arc = "{first}-{last}"
      @send(seat, "promise {arc}")
    }

    night.parts[seat] = Part { arc, promised: @walk(arc), held: saved }
  }

  for seat in 0..@names.size {
    if @sitting_out == seat { continue }
    if one_in(20) { is_anyone_silent = true } else { @send(seat, "ready") }
  }

  @end_phase(is_anyone_silent)
}

// Each is dealt about an even share. Most draw all that they can, and some skip spots or are
// silent.
fn Referee.draw(edit self, heard: [Text], edit night: Record) -> List<Text> {
  for seat in 0..@names.size { expect @send(seat, "say psst") fails :silence }
  var silent = List<Int>()
  for seat in 0..@names.size {
    if @sitting_out == seat { continue }
    part = copy night.parts[seat]
    held = number(between(heard[seat], "You hold ", " "))
    expect @share() - 1 <= held - part.held <= @share() + 2
    expect heard[seat].contains("You promised {part.arc}, which takes {part.promised.size}.")

    by_need = part.promised.sorted_by(spot => (night.promised_layers(spot), spot))
    var drawn = copy by_need.first_items(held)
    if held < by_need.size {
      expect @send(seat, "draw all") fails _
      expect @send(seat, "draw {spaced(by_need[..held + 1])}") fails _
    }

    if one_in(8) {
      silent.push(seat)
    } else if held >= by_need.size and not @strays(12) {
      @send(seat, "draw all")
    } else {
      drawn.retain(_ => not @strays(4))
      @send(seat, "draw {spaced(drawn)}")
    }

    night.parts[seat] = Part { ..part, held, drawn }
  }

  told = @end_phase(not silent.is_empty())
  for seat, part in night.parts {
    has_drawn = @sitting_out != seat and not silent.has(seat)
    expect told[seat].count("In secret") == Int(has_drawn)

    // Nothing else is heard until the phase ends.
    ending = if silent.is_empty() { " THE " } else { "Time is up." }
    expect told[seat].lines()[Int(has_drawn)].contains(ending)
    if has_drawn { @check_own_drawing(told[seat], part) }
  }

  told
}

fn spaced(spots: [Int]) -> Text {
  if spots.is_empty() { "none" } else { spots.map(spot => "{spot}").join(" ") }
}

// The spirit gets in just when a spot is bare, and all are told the same ten spots around one.
fn Referee.meet_spirit(self, heard: [Text], edit night: Record) {
  is_open = @spots().any(spot => night.layers(spot) == 0)
  expect heard.all(text => text.contains("THE CIRCLE HOLDS") != is_open)
  expect heard.all(text => text.contains("THE SPIRIT GETS IN") == is_open)
  night.minutes.push(heard[0].lines().first_where(line => line.contains(" THE ")) else "")
  if not is_open { return }

  stretch = between(heard[0], "somewhere in ", ".")
  expect heard.all(text => text.contains("THE SPIRIT GETS IN, somewhere in {stretch}.\n"))
  expect @walk(stretch).size == 10
  expect @walk(stretch).any(spot => night.layers(spot) == 0)
  night.stretch = stretch
}

fn Referee.examine(edit self, edit night: Record) {
  var picks = List<Int>(), announced = ""
  for seat in 0..@names.size {
    if one_in(8) { continue }
    pick = 1 + Random.below(@size())
    picks.push(pick)
    announced.add("{@names[seat]} wants to examine spot {pick}.\n")
    @send(seat, "examine {pick}")
  }

  heard = @end_phase(picks.size < @names.size)
  expect heard.all(text => text.starts_with(announced))
  spot = number(between(heard[0], "\nSpot ", " "))
  expect @spots().has(spot)
  expect picks.all(other => picks.count(pick => pick == other) <= picks.count(pick => pick == spot))
  expect heard.all(text => text.contains("\n{night.findings(spot)}\n"))
  night.minutes.push(night.findings(spot))
}

fn Record.findings(self, spot: Int) -> Text {
  layers = if @layers(spot) == 1 { "1 layer" } else { "{@layers(spot)} layers" }
  "Spot {spot} has {layers} of chalk, of {@promised_layers(spot)} promised."
}

fn Referee.vote(edit self, edit night: Record) -> List<Text> {
  var doubts = List.filled(@names.size, 0), turnout = 0
  odds = 2 + Random.below(4)
  silence_odds = if one_in(6) { 1 + Random.below(2) } else { 8 }  // Some votes draw few or none.
  for seat in 0..@names.size {
    if one_in(silence_odds) { continue }
    var trusted = List<Name>()
    for other, name in @names {
      if not @strays(odds) { trusted.push(name) } else if other != seat { doubts[other] += 1 }
    }

    turnout += 1
    doubted = @names.filter(name => name != @names[seat] and not trusted.has(name))
    but = if doubted.is_empty() { "" } else { " but {doubted.join(", ")}" }
    night.minutes.push("{@names[seat]} trusts everyone{but}.")
    @send(seat, "trust {if trusted.is_empty() { "none" } else { trusted.join(", ") }}")
  }

  heard = @end_phase(turnout < @names.size)
  most = doubts.max() else panic("a game has players")
  @sitting_out = heard.find_where(text => text.contains("You sit out tonight"))
  expect (@sitting_out is not none) == (2 * most > turnout)
  verdict: Text = if @sitting_out is some(seat) {
    expect doubts[seat] == most
    lots = if doubts.count(count => count == most) > 1 { ", loses the drawing of lots" } else { "" }
    "{@names[seat]} is doubted by {most} of {turnout}{lots}, and sits out tonight."
  } else if turnout == 0 {
    "Nobody voted, so everyone draws tonight."
  } else {
    "Nobody is doubted by over half of the voters, so everyone draws tonight."
  }

  expect heard.all(text => text.contains("\n{verdict}\n\n== Night "))
  heard
}

fn Referee.row(self, label: Str, arc: Str, mark: fn(Int) -> Text) -> Text {
  groups = @spots().map(spot => mark(spot)).chunks(5).map(group => group.join(""))
  "  {label.pad_end(8)} {arc.pad_start(5)}  {groups.join(" ")}".trim_end()
}

fn Referee.spirit_rows(self, night: Record) -> List<Text> {
  stretch = night.stretch else return []
  inside = @walk(stretch)
  [@row("spirit", stretch, spot => if inside.has(spot) { "~" } else { " " })]
}

// Returns each night's lines, from below its heading and its ruler to the next blank line.
fn sections(text: Str) -> List<List<Text>> {
  parts = text.split_text("\n-- Night ").list()
  parts[1..].map(part => part.cut_text("\n\n").0.lines()[3..].map(line => Text(line)))
}

// `look` gives each player their own role and drawing.
fn Referee.check_look(edit self, night: Record) {
  for seat, part in night.parts {
    @send(seat, "look")
    heard = @listen()
    expect heard.count(text => text != "") == 1
    expect heard[seat].contains(if seat == @traitor { "the TRAITOR" } else { "are LOYAL" })
    if part.drawn.is_empty() {
      expect not heard[seat].contains("In secret")
    } else {
      @check_own_drawing(heard[seat], part)
    }
  }
}

fn Referee.check_own_drawing(self, heard: Str, part: Part) {
  expect @spots_in(between(heard, "In secret, you draw ", ",")) == part.drawn.sorted()
  expect heard.contains(", and keep {part.held - part.drawn.size} chalk.\n")
}

// `history` gives each earlier night just as it happened, and then tonight.
fn Referee.check_history(edit self) {
  seat = Random.below(@names.size)
  @send(seat, "history")
  told = sections(@listen()[seat])
  expect told.size == @nights.size + 1
  for index, night in @nights {
    var rows = List<Text>()
    for other, part in night.parts {
      if part.arc == "" { continue }
      rows.push(@row(@names[other], part.arc, spot => if part.promised.has(spot) {
        "#"
      } else {
        "."
      }))
    }

    rows.push(@row("promised", "", spot => "{night.promised_layers(spot)}"))
    expect told[index] == rows + @spirit_rows(night) + night.minutes
  }
}

// The reveal shows what each really held and drew on that night, and then whom each gap is down to.
fn Referee.check_reveal(self, night: Record, lines: [Text]) {
  gaps = @spots().filter(spot => night.layers(spot) == 0)
  var rows = List<Text>(), blame = List<Text>()
  for seat, part in night.parts {
    if part.arc == "" { continue }
    marks = @row(@names[seat], part.arc, spot => {
      if part.drawn.has(spot) { "#" } else if part.promised.has(spot) { "x" } else { "." }
    })

    rows.push("{marks}  held {part.held}")
    broken = gaps.filter(spot => part.promised.has(spot))
    spare = part.held - part.drawn.size
    excuse = if spare == 0 { "having run out of chalk" } else { "with {spare} chalk to spare" }
    if not broken.is_empty() {
      blame.push("{@names[seat]} left {spaced(broken)} bare, {excuse}.")
    }
  }

  rows.push(@row("drawn", "", spot => "{night.layers(spot)}"))
  unpromised = gaps.filter(spot => night.promised_layers(spot) == 0)
  if not unpromised.is_empty() { blame.push("Nobody promised {spaced(unpromised)}.") }
  expect lines.map(line => @with_arcs_spelled_out(line)) == rows + @spirit_rows(night) + blame
}

// Turns "cy left 24-1 bare" into "cy left 1 24 25 bare", and likewise for "Nobody promised".
fn Referee.with_arcs_spelled_out(self, line: Str) -> Text {
  if line.starts_with(" ") { return line }
  (opening, closing) = if line.starts_with("Nobody") {
    (" promised ", ".")
  } else {
    (" left ", " bare")
  }

  arcs = between(line, opening, closing)
  line.replace("{opening}{arcs}{closing}", "{opening}{spaced(@spots_in(arcs))}{closing}")
}

// Everyone is shown each night and the traitor, and only the winning side is told that it won.
fn Referee.end_game(self, heard: [Text]) {
  score = "held {@nights.size - @breaches()}, breached {@breaches()}"
  for seat, text in heard {
    revealed = sections(text)
    expect revealed.size == @nights.size
    for index, night in @nights { @check_reveal(night, revealed[index]) }
    expect text.contains("\nThe traitor was {@names[@traitor]}.\n")
    expect text.contains("== Game over ({score}) ==")
    expect text.contains("You win!") == ((seat == @traitor) == (@breaches() == 3))
    expect text.contains("You lose.") != text.contains("You win!")
  }
}

fn Referee.play_game(edit self) {
  @nights = []
  @sitting_out = none
  @is_careful = one_in(3)
  @send(0, "start")
  var heard = @listen()
  @traitor = heard.find_where(text => text.contains("You are the TRAITOR")) else panic("no traitor")
  for seat, text in heard { expect text.contains("You are LOYAL") == (seat != @traitor) }

  loop {
    var night = Record {}
    heard = @promise(heard, edit night)
    heard = @draw(heard, edit night)
    @meet_spirit(heard, edit night)
    @nights.push(night)
    if @is_over() { return @end_game(heard) }
    @check_look(night)
    @examine(edit night)
    heard = @vote(edit night)
    @nights[@nights.size - 1] = night
    @check_history()
  }
}

test "all that players are told agrees with the referee's record" (seed: u16) {
  with Random = FakeRandom { seed } {
    var referee = Referee(5 + seed % 4)
    for _ in 0..2 { referee.play_game() }
  }
}

test "the referee sees either side win, in short games and long ones" {
  var scores = Set<(Int, Int)>()
  with Random = FakeRandom.new() {
    // A clean sweep for the loyal is rare, since the first night's rations so often fall short.
    for game in 0..2000 {
      if game >= 200 and scores.size == 6 { break }
      var referee = Referee(5 + game % 4)
      referee.play_game()
      scores.add((referee.nights.size - referee.breaches(), referee.breaches()))
    }
  }

  expect scores == Set.of([(3, 0), (3, 1), (3, 2), (2, 3), (1, 3), (0, 3)])
}
