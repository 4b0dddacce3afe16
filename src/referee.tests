// Plays whole games in a room by typing lines, and checks what every player is told against a
// referee's own record. The referee knows only the rules, and what was typed and told. It shares no
// code with the game, so that one slip can't change both. It learns the bots' secrets from the
// reveal, and then checks those and each night's news against the rules.
import clock { FakeRandom }
import tasks
import ./command { Name }
import ./room { ClientId, Room }

const everyone: List<Name> = ["ann", "bob", "cy", "di", "ed", "flo", "gus", "hal"]
const bots: List<Name> = ["bot1", "bot2", "bot3", "bot4", "bot5", "bot6", "bot7"]
const phase_time = 10s

// One apprentice's part in one night. `arc` is as it's typed, and is empty if they sit out.
data Part {
  offered: List<Int> = [],
  arc: Text = "",
  promised: List<Int> = [],
  held: Int = 0,
  drawn: List<Int> = [],
}

// `minutes` has the lines that `history` should give for the night, below its chart.
data Record {
  parts: List<Part> = [],
  stretch: Text? = none,
  examined: (Int, Int)? = none,  // the spot, and how many layers it was said to have
  minutes: List<Text> = [],
}

type Referee {
  attic: Room,
  names: List<Name>,
  person_count: Size,
  nights: List<Record> = [],
  sitting_out: Int? = none,
  is_careful: Bool = false,
  traitor: Int? = none,  // If it's a bot, this is none until the reveal.
}

fn Referee.new(person_count: Size, bot_count: Size = 0) -> Referee {
  var attic = Room("attic", phase_time)
  for seat, name in everyone[..person_count] { attic.join(ClientId(seat), name) }
  var referee = Referee { attic, names: everyone[..person_count] + bots[..bot_count], person_count }
  if bot_count > 0 { referee.send(0, "bots {bot_count}") }
  referee
}

fn Referee.send(edit self, seat: Int, line: Str) {
  some(:in_room(request)) = command.parse(line) else panic("it isn't for a room")
  @attic.run(ClientId(seat), request)
}

// Returns what each person has been told since the last call.
fn Referee.listen(edit self) -> List<Text> {
  var heard = List.filled(@person_count, Text(""))
  for letter in @attic.take_letters() { heard[Int(letter.to)].add("{letter.text}\n") }
  heard
}

// Time runs out if anyone was silent. Otherwise the last move has already ended the phase.
fn Referee.end_phase(edit self, is_anyone_silent: Bool) -> List<Text> {
  if is_anyone_silent { @attic.ring_alarm_if_due(Clock.monotonic() + phase_time) }
  @listen()
}

fn Referee.size(self) -> Int { 5 * @names.size }

fn Referee.spots(self) -> List<Int> { List.filled_by(@size(), index => index + 1) }

// Walks clockwise along an arc such as "24-4", or stays on a spot such as "7".
fn Referee.walk(self, arc: Str) -> List<Int> {
  (first, last) = arc.cut('-')
  var spots: List<Int> = [number(first)]
  while spots[spots.size - 1] != number(last else first) {
    expect spots.size < @size()
    spots.push(spots[spots.size - 1] % @size() + 1)
  }

  spots
}

fn Referee.spots_in(self, arcs: Str) -> List<Int> {
  if arcs == "none" { [] } else { arcs.words().list().flat_map(arc => @walk(arc)).sorted() }
}

fn Referee.share(self, night: Record) -> Int {
  @size().ceil_div(night.parts.count(part => part.arc != ""))
}

fn Referee.around(self, spot: Int) -> Int { (spot - 1).floor_mod(@size()) + 1 }

// Whether the only person sits out, so that promising and drawing have passed at once.
fn Referee.is_left_to_bots(self) -> Bool { @person_count == 1 and @sitting_out == 0 }

fn Referee.breaches(self) -> Int { @nights.count(night => night.stretch is not none) }

fn Referee.is_over(self) -> Bool { @breaches() == 3 or @nights.size - @breaches() == 3 }

fn Record.layers(self, spot: Int) -> Int { @parts.count(part => part.drawn.has(spot)) }

fn Record.promised_layers(self, spot: Int) -> Int { @parts.count(part => part.promised.has(spot)) }

fn Record.by_need(self, seat: Int) -> List<Int> {
  @parts[seat].promised.sorted_by(spot => (@promised_layers(spot), spot))
}

fn number(text: Str) -> Int { text.to_int() else panic("that isn't a number") }

fn between(text: Str, opening: Str, closing: Str) -> Text {
  text.cut_text(opening).1?.cut_text(closing).0 else panic("the words are missing")
}

fn one_in(n: Int) -> Bool { Random.below(n) == 0 }

// In some games everyone plays carefully, or the circle would seldom hold.
fn Referee.strays(self, odds: Int) -> Bool { not @is_careful and one_in(odds) }

// The offers split the circle, each bot begins one spot longer than its offer, and each person has
// saved just what they didn't draw.
fn Referee.begin_night(self, heard: [Text]) -> Record {
  var night = Record {}
  for seat, name in @names {
    arc = charted_arc(heard[0], name) else ""
    expect (arc == "") == (@sitting_out == seat)
    promised: List<Int> = if arc == "" { [] } else { @walk(arc) }
    offered = promised.first_items(
      if seat < @person_count { promised.size } else { max(promised.size - 1, 0) }
    )
    night.parts.push(Part { offered, arc, promised })
  }

  expect night.parts.flat_map(part => part.offered).sorted() == @spots()
  for seat, text in heard {
    saved = @nights.last().map(last => last.parts[seat].held - last.parts[seat].drawn.size) else 0
    night.parts[seat].held = saved
    expect text.contains("You sit out tonight") == (@sitting_out == seat)
    if @sitting_out == seat { continue }

    expect text.contains("Your arc is {night.parts[seat].arc}. You have {saved} chalk saved")
    expect text.contains("will be dealt {@share(night) - 1} to {@share(night) + 2}.")
  }

  night
}

// Many lengthen their arcs, and a few move them. Some shorten them, if there are bots to cover. On
// some nights they go on to lengthen them in the closing seconds.
fn Referee.promise(edit self, heard: [Text], edit night: Record) -> List<Text> {
  if @is_left_to_bots() { return heard }
  people = List.filled_by(@person_count, seat => seat).filter(seat => @sitting_out != seat)
  has_bots = @person_count < @names.size
  for seat in if has_bots { people + people } else { people } {
    if not @strays(2) { continue }
    offered = copy night.parts[seat].offered
    first = if one_in(12) { 1 + Random.below(@size()) } else { offered[0] }
    length = if has_bots and one_in(2) {
      1 + Random.below(offered.size)
    } else {
      offered.size + 1 + Random.below(2)
    }

    @change_promise(edit night, seat, first, first + length - 1, is_closing: false)
  }

  if @strays(4) {
    _ = tasks.sleep(phase_time / 2)
    for seat in people {
      held = copy night.parts[seat].promised
      last = held[held.size - 1] + Random.below(3)
      @change_promise(edit night, seat, held[0] - Random.below(3), last, is_closing: true)
    }
  }

  var is_anyone_silent = false
  for seat in people {
    if one_in(20) { is_anyone_silent = true } else { @send(seat, "ready") }
  }

  @end_phase(is_anyone_silent)
}

// The room hears of the promise, of each bot's change, and of the spots that are left after those.
fn Referee.change_promise(
  edit self,
  edit night: Record,
  seat: Int,
  first: Int,
  last: Int,
  is_closing: Bool,
) {
  arc = @arc_between(first, last)
  @send(seat, "promise {arc}")
  heard = @listen()
  if arc == night.parts[seat].arc { return }
  night.parts[seat] = Part { ..night.parts[seat], arc, promised: @walk(arc) }

  var news = "{@names[seat]} promises {arc}. "
  for other in @person_count..@names.size {
    if @sitting_out == other { continue }
    stretched = @bot_arc(night, other, if is_closing { night.parts[other].promised } else { [] })
    if stretched != night.parts[other].arc { news.add("{@names[other]} promises {stretched}. ") }
    night.parts[other] = Part { ..night.parts[other], arc: stretched, promised: @walk(stretched) }
  }

  unpromised = @spots().filter(spot => night.promised_layers(spot) == 0)
  for text in heard {
    if unpromised.is_empty() {
      expect text.starts_with("{news}Every spot is promised.")
    } else {
      expect @spots_in(between(text, "{news}NOBODY has ", "!")) == unpromised
    }
  }
}

// A bot's usual arc, stretched over up to three spots at each end that are open or that it must
// keep.
fn Referee.bot_arc(self, night: Record, seat: Int, kept: [Int]) -> Text {
  var taken = night.parts[..@person_count].flat_map(part => part.promised)
  for part in night.parts[@person_count..] {
    taken += part.offered.flat_map(spot => [spot, @around(spot + 1)])
  }

  taken.retain(spot => not kept.has(spot))
  offered = night.parts[seat].offered
  (first, last) = (offered[0], offered[0] + offered.size)
  lead = [1, 2, 3].find_where(step => taken.has(@around(first - step))) else 3
  tail = [1, 2, 3].find_where(step => taken.has(@around(last + step))) else 3
  @arc_between(first - lead, last + tail)
}

fn Referee.arc_between(self, first: Int, last: Int) -> Text {
  if @around(first) == @around(last) {
    "{@around(first)}"
  } else {
    "{@around(first)}-{@around(last)}"
  }
}

// Each is dealt about an even share. Most draw all that they can, and some skip spots or are
// silent.
fn Referee.draw(edit self, heard: [Text], edit night: Record) -> List<Text> {
  for seat, part in night.parts {
    if part.arc != "" {
      expect heard.all(text => text.contains(@promise_row(seat, part)))
    }
  }

  if @is_left_to_bots() { return heard }
  for seat in 0..@person_count { expect @send(seat, "say psst") fails :silence }
  var silent = List<Int>()
  for seat in 0..@person_count {
    if @sitting_out == seat { continue }
    part = copy night.parts[seat]
    held = number(between(heard[seat], "You hold ", " "))
    expect @share(night) - 1 <= held - part.held <= @share(night) + 2
    expect heard[seat].contains("You promised {part.arc}, which takes {part.promised.size}.")

    by_need = night.by_need(seat)
    var drawn = copy by_need.first_items(held)
    if held < by_need.size {
      expect @send(seat, "draw all") fails _
      expect @send(seat, "draw {spaced(by_need[..held + 1])}") fails _
    }

    if one_in(8) {
      silent.push(seat)
    } else if held >= by_need.size and not @strays(12) {
      @send(seat, "draw all")
    } else {
      drawn.retain(_ => not @strays(4))
      @send(seat, "draw {spaced(drawn)}")
    }

    night.parts[seat] = Part { ..part, held, drawn }
  }

  told = @end_phase(not silent.is_empty())
  for seat, part in night.parts[..@person_count] {
    has_drawn = @sitting_out != seat and not silent.has(seat)
    expect told[seat].count("In secret") == Int(has_drawn)

    // Nothing else is heard until the phase ends.
    ending = if silent.is_empty() { " THE " } else { "Time is up." }
    expect told[seat].lines()[Int(has_drawn)].contains(ending)
    if has_drawn { @check_own_drawing(told[seat], part) }
  }

  told
}

fn spaced(spots: [Int]) -> Text {
  if spots.is_empty() { "none" } else { spots.map(spot => "{spot}").join(" ") }
}

// All are told the same outcome, and the same ten spots.
fn Referee.meet_spirit(self, heard: [Text], edit night: Record) {
  is_open = heard[0].contains("THE SPIRIT GETS IN")
  expect heard.all(text => text.contains("THE CIRCLE HOLDS") != is_open)
  expect heard.all(text => text.contains("THE SPIRIT GETS IN") == is_open)
  night.minutes.push(heard[0].lines().first_where(line => line.contains(" THE ")) else "")
  if not is_open { return }

  stretch = between(heard[0], "somewhere in ", ".")
  expect heard.all(text => text.contains("THE SPIRIT GETS IN, somewhere in {stretch}.\n"))
  expect @walk(stretch).size == 10
  night.stretch = stretch
}

// The spirit got in just if a spot was bare, the stretch had one, and the examination was true.
fn Referee.check_news(self, night: Record) {
  expect (night.stretch is not none) == @spots().any(spot => night.layers(spot) == 0)
  if night.stretch is some(stretch) { expect @walk(stretch).any(spot => night.layers(spot) == 0) }
  if night.examined is some((spot, layers)) { expect layers == night.layers(spot) }
}

fn Referee.examine(edit self, edit night: Record) {
  var picks = List<Int>(), announced = ""
  for seat in 0..@person_count {
    if one_in(8) { continue }
    pick = 1 + Random.below(@size())
    picks.push(pick)
    announced.add("{@names[seat]} wants to examine spot {pick}.\n")
    @send(seat, "examine {pick}")
  }

  heard = @end_phase(picks.size < @person_count)
  expect heard.all(text => text.starts_with(announced) and text.count(" wants ") == picks.size)
  spot = number(between(heard[0], "\nSpot ", " "))
  expect @spots().has(spot)
  expect picks.all(other => picks.count(pick => pick == other) <= picks.count(pick => pick == spot))

  count = number(between(heard[0], "\nSpot {spot} has ", " "))
  layers = if count == 1 { "1 layer" } else { "{count} layers" }
  findings = "Spot {spot} has {layers} of chalk, of {night.promised_layers(spot)} promised."
  expect heard.all(text => text.contains("\n{findings}\n"))
  night.examined = (spot, count)
  night.minutes.push(findings)
}

fn Referee.points(self, seat: Int) -> Int {
  var points = 0
  for night in @nights {
    part = night.parts[seat]
    if night.stretch is some(stretch) {
      if @walk(stretch).any(spot => part.promised.has(spot)) { points += 1 }
    } else if part.arc == "" {
      points += 1
    }

    if night.examined is some((spot, 0)) and part.promised.has(spot) { points += 1 }
    if not part.offered.all(spot => part.promised.has(spot)) { points += 1 }
  }

  points
}

// Returns the lines for the bots' votes, and adds those to the people's `doubts`. The lot that
// settles a tie is read from what was heard.
fn Referee.bot_votes(self, heard: Str, edit doubts: List<Int>) -> List<Text> {
  ranks = List.filled_by(@names.size, seat => (@points(seat), doubts[seat]))
  top = ranks.max() else panic("a game has players")
  for suspect, rank in ranks {
    if rank != top { continue }
    var lines = List<Text>()
    for seat in @person_count..@names.size {
      but = if top.0 == 0 or seat == suspect { "" } else { " but {@names[suspect]}" }
      lines.push("{@names[seat]} trusts everyone{but}.")
    }

    if lines.all(line => heard.contains("\n{line}\n")) {
      doubts[suspect] += lines.count(line => line.contains(" but "))
      return lines
    }
  }

  panic("the bots didn't vote against a suspect")
}

fn Referee.vote(edit self, edit night: Record) -> List<Text> {
  var doubts = List.filled(@names.size, 0), turnout = 0
  odds = 2 + Random.below(4)
  silence_odds = if one_in(6) { 1 + Random.below(2) } else { 8 }  // Some votes draw few or none.
  for seat in 0..@person_count {
    if one_in(silence_odds) { continue }
    var trusted = List<Name>()
    for other, name in @names {
      if not @strays(odds) { trusted.push(name) } else if other != seat { doubts[other] += 1 }
    }

    turnout += 1
    doubted = @names.filter(name => name != @names[seat] and not trusted.has(name))
    but = if doubted.is_empty() { "" } else { " but {doubted.join(", ")}" }
    night.minutes.push("{@names[seat]} trusts everyone{but}.")
    @send(seat, "trust {if trusted.is_empty() { "none" } else { trusted.join(", ") }}")
  }

  heard = @end_phase(turnout < @person_count)
  bot_votes = @bot_votes(heard[0], edit doubts)
  night.minutes += bot_votes
  turnout += bot_votes.size
  expect heard.all(text => text.count(" trusts ") == turnout)

  most = doubts.max() else panic("a game has players")
  @sitting_out = @names.find_where(name => charted_arc(heard[0], name) is none)
  expect (@sitting_out is not none) == (2 * most > turnout)
  verdict: Text = if @sitting_out is some(seat) {
    expect doubts[seat] == most
    lots = if doubts.count(count => count == most) > 1 { ", loses the drawing of lots" } else { "" }
    "{@names[seat]} is doubted by {most} of {turnout}{lots}, and sits out tonight."
  } else if turnout == 0 {
    "Nobody voted, so everyone draws tonight."
  } else {
    "Nobody is doubted by over half of the voters, so everyone draws tonight."
  }

  expect heard.all(text => text.contains("\n{(bot_votes + [verdict]).join("\n")}\n\n== Night "))
  heard
}

fn Referee.row(self, label: Str, arc: Str, mark: fn(Int) -> Text) -> Text {
  groups = @spots().map(spot => mark(spot)).chunks(5).map(group => group.join(""))
  "  {label.pad_end(8)} {arc.pad_start(5)}  {groups.join(" ")}".trim_end()
}

fn Referee.promise_row(self, seat: Int, part: Part) -> Text {
  @row(@names[seat], part.arc, spot => if part.promised.has(spot) { "#" } else { "." })
}

// Reads an apprentice's arc from the first chart in the text.
fn charted_arc(text: Str, name: Str) -> Text? {
  chart = text.cut_text("\n  promised ").0
  Text(try (try chart.cut_text("\n  {name} ").1).words().first())
}

fn Referee.spirit_rows(self, night: Record) -> List<Text> {
  stretch = night.stretch else return []
  inside = @walk(stretch)
  [@row("spirit", stretch, spot => if inside.has(spot) { "~" } else { " " })]
}

// Returns each night's lines, from below its heading and its ruler to the next blank line.
fn sections(text: Str) -> List<List<Text>> {
  parts = text.split_text("\n-- Night ").list()
  parts[1..].map(part => part.cut_text("\n\n").0.lines()[3..].map(line => Text(line)))
}

// `look` gives each player their own role and drawing.
fn Referee.check_look(edit self, night: Record) {
  for seat, part in night.parts[..@person_count] {
    @send(seat, "look")
    heard = @listen()
    expect heard.count(text => text != "") == 1
    expect heard[seat].contains(if @traitor == seat { "the TRAITOR" } else { "are LOYAL" })
    if part.drawn.is_empty() {
      expect not heard[seat].contains("In secret")
    } else {
      @check_own_drawing(heard[seat], part)
    }
  }
}

fn Referee.check_own_drawing(self, heard: Str, part: Part) {
  expect @spots_in(between(heard, "In secret, you draw ", ",")) == part.drawn.sorted()
  expect heard.contains(", and keep {part.held - part.drawn.size} chalk.\n")
}

// `history` gives each earlier night just as it happened, and then tonight.
fn Referee.check_history(edit self) {
  seat = Random.below(@person_count)
  @send(seat, "history")
  told = sections(@listen()[seat])
  expect told.size == @nights.size + 1
  for index, night in @nights {
    var rows = List<Text>()
    for other, part in night.parts {
      if part.arc != "" { rows.push(@promise_row(other, part)) }
    }

    rows.push(@row("promised", "", spot => "{night.promised_layers(spot)}"))
    expect told[index] == rows + @spirit_rows(night) + night.minutes
  }
}

// The reveal shows what each really held and drew on that night, and then whom each gap is down to.
fn Referee.check_reveal(self, night: Record, lines: [Text]) {
  gaps = @spots().filter(spot => night.layers(spot) == 0)
  var rows = List<Text>(), blame = List<Text>()
  for seat, part in night.parts {
    if part.arc == "" { continue }
    marks = @row(@names[seat], part.arc, spot => {
      if part.drawn.has(spot) { "#" } else if part.promised.has(spot) { "x" } else { "." }
    })

    rows.push("{marks}  held {part.held}")
    broken = gaps.filter(spot => part.promised.has(spot))
    spare = part.held - part.drawn.size
    excuse = if spare == 0 { "having run out of chalk" } else { "with {spare} chalk to spare" }
    if not broken.is_empty() {
      blame.push("{@names[seat]} left {spaced(broken)} bare, {excuse}.")
    }
  }

  rows.push(@row("drawn", "", spot => "{night.layers(spot)}"))
  unpromised = gaps.filter(spot => night.promised_layers(spot) == 0)
  if not unpromised.is_empty() { blame.push("Nobody promised {spaced(unpromised)}.") }
  expect lines.map(line => @with_arcs_spelled_out(line)) == rows + @spirit_rows(night) + blame
}

// Turns "cy left 24-1 bare" into "cy left 1 24 25 bare", and likewise for "Nobody promised".
fn Referee.with_arcs_spelled_out(self, line: Str) -> Text {
  if line.starts_with(" ") { return line }
  (opening, closing) = if line.starts_with("Nobody") {
    (" promised ", ".")
  } else {
    (" left ", " bare")
  }

  arcs = between(line, opening, closing)
  line.replace("{opening}{arcs}{closing}", "{opening}{spaced(@spots_in(arcs))}{closing}")
}

// Fills in a bot's chalk and drawings from the reveal. It's dealt and keeps chalk as a person does,
// and draws as a silent one does, except that a traitor leaves out a spot that it alone promised.
fn Referee.learn_secrets(edit self, seat: Int, revealed: [List<Text>]) {
  var saved = 0
  for index, lines in revealed {
    night = copy @nights[index]
    if night.parts[seat].arc == "" { continue }
    row = lines.first_where(line => line.starts_with("  {@names[seat]} ")) else panic("no row")
    words = row.words().list()
    marks = words[2..words.size - 2].join("")
    drawn = @spots().filter(spot => marks[spot - 1] == '#')
    held = number(words[words.size - 1])
    expect @share(night) - 1 <= held - saved <= @share(night) + 2

    by_need = night.by_need(seat)
    lone = by_need.filter(spot => night.promised_layers(spot) == 1)
    plans: List<List<Int>> = if @traitor == seat and not lone.is_empty() {
      lone.map(skipped => by_need.filter(spot => spot != skipped))
    } else {
      [by_need]
    }

    expect plans.any(plan => plan.first_items(held).sorted() == drawn)
    @nights[index].parts[seat] = Part { ..night.parts[seat], held, drawn }
    saved = held - drawn.size
  }
}

// Everyone is shown each night and the traitor, and only the winning side is told that it won.
// Afterward, `history` shows the same, and which side won.
fn Referee.end_game(edit self, heard: [Text]) {
  traitor = @names.find_where(name => heard[0].contains("\nThe traitor was {name}.\n"))
    else panic("no traitor")
  expect @traitor == traitor or (@traitor is none and traitor >= @person_count)
  @traitor = traitor
  for seat in @person_count..@names.size { @learn_secrets(seat, sections(heard[0])) }
  for night in @nights { @check_news(night) }

  score = "held {@nights.size - @breaches()}, breached {@breaches()}"
  for seat, text in heard {
    revealed = sections(text)
    expect revealed.size == @nights.size
    for index, night in @nights { @check_reveal(night, revealed[index]) }
    expect text.contains("\nThe traitor was {@names[traitor]}.\n")
    expect text.contains("== Game over ({score}) ==")
    expect text.contains("You win!") == ((seat == traitor) == (@breaches() == 3))
    expect text.contains("You lose.") != text.contains("You win!")
  }

  @send(0, "history")
  recalled = @listen()[0]
  expect sections(recalled) == sections(heard[0])
  expect recalled.contains("\nThe traitor was {@names[traitor]}.\n")
  expect recalled.ends_with("\nThe {if @breaches() == 3 { "traitor" } else { "loyal" }} won.\n")
}

fn Referee.play_game(edit self) {
  @nights = []
  @sitting_out = none
  @is_careful = one_in(3)
  @send(0, "start")
  var heard = @listen()
  @traitor = heard.find_where(text => text.contains("You are the TRAITOR"))
  for seat, text in heard { expect text.contains("You are LOYAL") == (@traitor != seat) }

  loop {
    var night = @begin_night(heard)
    heard = @promise(heard, edit night)
    heard = @draw(heard, edit night)
    @meet_spirit(heard, edit night)
    @nights.push(night)
    if @is_over() { return @end_game(heard) }
    @check_look(night)
    @examine(edit night)
    @nights[@nights.size - 1] = night
    heard = @vote(edit night)
    @nights[@nights.size - 1] = night
    if not (@is_left_to_bots() and heard[0].contains("== Game over")) { @check_history() }
  }
}

test "all that players are told agrees with the referee's record" (seed: u16) {
  with Random = FakeRandom { seed } {
    var referee = Referee(5 + seed % 4)
    for _ in 0..2 { referee.play_game() }
  }
}

test "all that people are told agrees with the referee's record, with any number of bots" (
  seed: u16,
) {
  with Random = FakeRandom { seed } {
    for person_count in [1, 2 + seed / 4 % 6] {
      var referee = Referee(person_count, max(5 + seed % 4 - person_count, 1))
      for _ in 0..2 { referee.play_game() }
    }
  }
}

test "the referee sees either side win, in short games and long ones" {
  var scores = Set<(Int, Int)>()
  with Random = FakeRandom.new() {
    // A clean sweep for the loyal is rare, since the first night's rations so often fall short.
    for game in 0..2000 {
      if game >= 200 and scores.size == 6 { break }
      var referee = Referee(5 + game % 4)
      referee.play_game()
      scores.add((referee.nights.size - referee.breaches(), referee.breaches()))
    }
  }

  expect scores == Set.of([(3, 0), (3, 1), (3, 2), (2, 3), (1, 3), (0, 3)])
}
