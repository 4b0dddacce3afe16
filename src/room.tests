// Most of these tests play a game twice with one secret changed, and compare all that one player is
// told.
import clock { FakeRandom }
import codec
import random
import tasks
import ./board { Phase }
import ./circle { Arc }
import ./dice { LoadedDice }
import ./seat_key { key_in }

const names: List<Name> = ["ann", "bob", "cy", "di", "ed"]

// A game's first rolls are five for the order of the arcs, one for the traitor, and then five for
// the first night's chalk.
const traitor_roll = 5
const bobs_first_ration_roll = 7

type Seat = Int where 0 <= it < 5
type Spot = Int where 0 <= it <= 26  // The ends are off the circle.

type Step =
  | promise(Seat, Spot, Spot)
  | ready(Seat)
  | draw(Seat, Spot, Spot)
  | draw_none(Seat)
  | draw_all(Seat)
  | examine(Seat, Spot)
  | doubt(Seat, Seat)
  | say(Seat)
  | look(Seat)
  | history(Seat)
  | start(Seat)
  | hurry(Seat)
  | leave(Seat)
  | cut_off(Seat)
  | time_out

// Returns who sends what, or none if nothing is sent.
fn Step.request(self) -> (Seat, RoomCommand)? {
  match self {
    :promise(seat, first, last) => (seat, :play(:promise(Arc { first, last })))
    :ready(seat) => (seat, :play(:ready))
    :draw(seat, first, last) => (seat, :play(:draw([Arc { first, last }])))
    :draw_none(seat) => (seat, :play(:draw([])))
    :draw_all(seat) => (seat, :play(:draw_all))
    :examine(seat, spot) => (seat, :play(:examine(spot)))
    :doubt(seat, other) => (seat, :trust_all_but([names[other]]))
    :say(seat) => (seat, :say("Who, me?"))
    :look(seat) => (seat, :look)
    :history(seat) => (seat, :history)
    :start(seat) => (seat, :start)
    :hurry(seat) => (seat, :hurry)
    :leave(_) | :cut_off(_) | :time_out => none
  }
}

fn Room.is_connected(self, seat: Int) -> Bool { @members[seat].client is not none }

// A sender who has left rejoins first. A refusal is told to them, as the server does, since it
// could give a secret away too.
fn Room.take_step(edit self, step: Step) {
  if step is :leave(seat) {
    if @is_connected(seat) { @leave(ClientId(seat)) }
    return
  }

  if step is :cut_off(seat) {
    if @is_connected(seat) { @cut_off(ClientId(seat), Clock.monotonic()) }
    return
  }

  (seat, request) = step.request() else return @time_out()
  if not @is_connected(seat) {
    _ = @rejoin(ClientId(seat), @members[seat].key?.text else panic("no key"))
  }

  @run(ClientId(seat), request) catch reason { @tell(seat, "! {reason.message}") }
}

fn Room.time_out(edit self) {
  limit = Clock.monotonic() + @phase_time
  if @timer?.stage == :before_warning { @ring_alarm_if_due(limit) }
  @ring_alarm_if_due(limit)
}

// The usual phase here is long enough to hurry, and shorter than a cut-off player's minute.
fn started_room(phase_time: Duration = 35s) -> Room {
  var attic = Room("attic", phase_time)
  for seat, name in names { attic.join(ClientId(seat), name) }
  attic.run(ClientId(0), :start)
  attic
}

// Returns what each seat is told, up to the step that ends the game.
fn transcripts(seed: u8, loaded: [(Int, Int)], steps: [Step]) -> List<Text> {
  var told = List.filled(names.size, Text(""))
  with Random = LoadedDice { loaded: Map.of_pairs(loaded), rng: random.new(seed) } {
    var attic = started_room()
    for step in steps + [:look(0)] {
      attic.take_step(step)
      if attic.game is none { break }
      for letter in attic.take_letters() { told[Int(letter.to)].add("{letter.text}\n") }
    }
  }

  told
}

test "a loyal player is told the same, whoever the traitor is" (
  seed: u8,
  rounds: List<List<Step>>,
) {
  steps = [Step.look(0)][..] + rounds.flat_map(round => round + [:time_out])
  with_bob = transcripts(seed, [(traitor_roll, 1)], steps)
  with_cy = transcripts(seed, [(traitor_roll, 2)], steps)
  expect with_bob[1].contains("TRAITOR") and with_cy[2].contains("TRAITOR")
  for seat in [0, 3, 4] { expect with_bob[seat] == with_cy[seat] }
}

// Bob and Cy both promise 1-3, and the others promise the rest. Then the drawing begins.
const overlapping: List<Step> = [
  :promise(1, 1, 3),
  :promise(2, 1, 3),
  :promise(0, 4, 10),
  :promise(3, 11, 17),
  :promise(4, 18, 25),
  :time_out,
]

// This finishes the night with an examination of spot 2, and reaches the next night's drawing.
const afterward: List<Step> = [
  :look(0),
  :time_out,
  :examine(0, 2),
  :time_out,
  :history(0),
  :time_out,
  :time_out,
]

test "nobody else can tell who drew under an overlap" (seed: u8) {
  by_bob = transcripts(seed, [], overlapping + [:draw(1, 1, 3), :draw(2, 1, 1)] + afterward)
  by_cy = transcripts(seed, [], overlapping + [:draw(1, 1, 1), :draw(2, 1, 3)] + afterward)
  expect by_bob[0].contains("Spot 2 has 1 layer of chalk, of 2 promised.")
  expect by_bob[1] != by_cy[1]
  for seat in [0, 3, 4] { expect by_bob[seat] == by_cy[seat] }
}

test "nobody else can tell how much chalk a player holds" (seed: u8) {
  poor = transcripts(seed, [(bobs_first_ration_roll, 0)], overlapping + afterward)
  rich = transcripts(seed, [(bobs_first_ration_roll, 3)], overlapping + afterward)
  expect poor[1].contains("You hold 4 chalk") and rich[1].contains("You hold 7 chalk")
  for seat in [0, 2, 3, 4] { expect poor[seat] == rich[seat] }
}

// Every kind of request, at every spot on and just off the circle, whether it's allowed or not.
fn prying(seat: Seat) -> List<Step> {
  var steps: List<Step> = [:say(seat), :start(seat), :hurry(seat), :ready(seat), :draw_none(seat)]
  for spot in 0..=26 {
    steps += [:promise(seat, 1, spot), :draw(seat, spot, spot), :draw(seat, 1, spot)]
    steps += [:draw(seat, spot, 25), :examine(seat, spot)]
  }

  for other in 0..5 { steps.push(:doubt(seat, other)) }
  steps + [:draw_all(seat), :examine(seat, 2), :look(seat), :history(seat)]
}

// The seat pries in each phase, from this night's drawing to the next night's.
fn prying_all_night(seat: Seat) -> List<Step> {
  List.filled(4, prying(seat) + [:time_out]).flat_map(phase => phase) + prying(seat)
}

test "while the circle is drawn, no reply or refusal depends on another's drawing" {
  spy = each(0, 2, 3)
  drawing = each(Step.draw_all(1), :draw(1, 1, 1), :draw(1, 2, 3))
  bare = transcripts(0, [], overlapping + [:draw_none(1)] + prying(spy))
  drawn = transcripts(0, [], overlapping + [drawing] + prying(spy))
  expect bare[1] != drawn[1]
  expect bare[spy].contains(Refusal.not_promised.message) and not bare[spy].contains("SPIRIT")
  for seat in [0, 2, 3, 4] { expect bare[seat] == drawn[seat] }
}

test "prying all night doesn't show who drew under an overlap" {
  spying = prying_all_night(each(0, 3))
  by_bob = transcripts(0, [], overlapping + [:draw(1, 1, 3), :draw(2, 1, 1)] + spying)
  by_cy = transcripts(0, [], overlapping + [:draw(1, 1, 1), :draw(2, 1, 3)] + spying)
  expect by_bob[0].contains("Spot 2 has 1 layer") and by_bob[0].contains("Night 2: drawing")
  for seat in [0, 3, 4] { expect by_bob[seat] == by_cy[seat] }
}

test "prying all night doesn't show another's role or chalk" {
  steps = overlapping + prying_all_night(each(0, 3))
  one = transcripts(0, [(traitor_roll, 1), (bobs_first_ration_roll, 0)], steps)
  other = transcripts(0, [(traitor_roll, 2), (bobs_first_ration_roll, 3)], steps)
  expect one[1].contains("TRAITOR") and one[1].contains("You hold 4 chalk")
  expect other[2].contains("TRAITOR") and other[1].contains("You hold 7 chalk")
  expect one[0].contains("Night 2: drawing")
  for seat in [0, 3, 4] { expect one[seat] == other[seat] }
}

test "nobody else can tell that a drawing was changed or refused" (seed: u8) {
  wavering: List<Step> = [:draw(1, 9, 9), :draw_none(1), :draw_all(1), :draw(1, 9, 9)]
  sure = transcripts(seed, [], overlapping + [:draw(1, 1, 2)] + afterward)
  unsure = transcripts(seed, [], overlapping + wavering + [:draw(1, 1, 2)] + afterward)
  expect sure[1].count("In secret") == 1 and unsure[1].count("In secret") == 3
  for seat in [0, 2, 3, 4] { expect sure[seat] == unsure[seat] }
}

test "while the circle is drawn, a player is told the same whether or not the others have drawn" (
  steps: List<Step>,
  viewer: Seat,
  holdout: Seat,
) {
  // The holdout keeps the phase from ending. Where another draws in one game, they only look in the
  // second.
  var drawing = List<Step>(), looking = List<Step>()
  for step in steps + [:draw_none((viewer + 1) % 5), :look(viewer), :history(viewer)] {
    if step == :time_out or step == :leave(holdout) { continue }
    if step.request() is some((seat, :play(:draw(_) | :draw_all))) {
      if seat == holdout { continue }
      looking.push(if seat == viewer { step } else { :look(seat) })
    } else {
      looking.push(step)
    }

    drawing.push(step)
  }

  told = transcripts(0, [], overlapping + drawing)[viewer]
  expect told == transcripts(0, [], overlapping + looking)[viewer]
  expect told.contains("Night 1: drawing") and not told.contains("Night 1: examining")
}

test "leaving and rejoining don't show another's role, chalk or drawing" {
  comings_and_goings: List<Step> = [
    :leave(1),
    :leave(0),
    :cut_off(2),
    :look(2),
    :look(0),
    :look(1),
    :look(3),
    :time_out,
  ]
  night = List.filled(4, comings_and_goings).flat_map(phase => phase)
  one = transcripts(
    0,
    [(traitor_roll, 1), (bobs_first_ration_roll, 0)],
    overlapping + [:draw(1, 1, 1), :draw(2, 1, 3)] + night,
  )
  other = transcripts(
    0,
    [(traitor_roll, 2), (bobs_first_ration_roll, 3)],
    overlapping + [:draw(1, 1, 3), :draw(2, 1, 1)] + night,
  )
  expect one[0].count("ann is back.") == 4 and one[3].count("bob leaves.") == 4
  expect one[3].count("cy is cut off") == 4 and one[1] != other[1]
  for seat in [0, 3, 4] { expect one[seat] == other[seat] }
}

fn Room.is_drawing(self) -> Bool { @game?.board.phase == :drawing }

fn Room.ring_due_alarms(edit self) {
  while @alarm_times().min() is some(at) and at <= Clock.monotonic() { @ring_alarm_if_due(at) }
}

// Returns what a seat has been told, up to the news of the spirit.
fn Room.told_before_spirit(self, seat: Seat) -> Text {
  told =
    @letters.filter(letter => letter.to == ClientId(seat)).map(letter => letter.text).join("\n")
  told.cut_text("A cold giggle!").0.cut_text("The spirit prowls").0
}

type Action = hurry | cut_off | look | draw

table step_of(action: Action, seat: Seat) -> Step {
  :hurry   | _ => :hurry(seat)
  :cut_off | _ => :cut_off(seat)
  :look    | _ => :look(seat)
  :draw    | _ => :draw_none(seat)
}

// Bob has drawn in one room, and not in the other. Both are hurried, and a step comes every 5 s.
test "a hurried drawing shows whether another has drawn only by when it ends" (
  absentee: Seat,
  is_ann_slow: Bool,
  turns: List<(Action, Seat)>,
) with Random = FakeRandom.new() {
  var slow = started_room(3m)
  for step in overlapping { slow.take_step(step) }
  var quick = copy slow
  quick.take_step(:draw_none(1))

  others = [0, 2, 3, 4].filter(seat => seat != absentee)
  var steps = others.filter(seat => seat != 0 or not is_ann_slow).map(seat => Step.draw_none(seat))
  steps.push(:cut_off(absentee))
  steps += others.map(seat => Step.hurry(seat))
  steps += turns.map(((action, seat)) => step_of(action, seat))
  for step in steps + List.filled(36, Step.look(others[0])) {
    _ = tasks.sleep(5s)
    slow.ring_due_alarms()
    quick.ring_due_alarms()
    if slow.is_drawing() and quick.is_drawing() {
      slow.take_step(step)
      quick.take_step(step)
    }

    if slow.is_drawing() != quick.is_drawing() { return }
    for seat in others {
      expect slow.told_before_spirit(seat) == quick.told_before_spirit(seat)
    }

    if not slow.is_drawing() { break }
  }

  expect not slow.is_drawing()
}

table plain_move(phase: Phase, seat: Seat) -> Step {
  :promising       | _ => :ready(seat)
  :drawing         | _ => :draw_none(seat)
  :examining       | _ => :examine(seat, 1)
  :voting or :over | _ => :doubt(seat, seat)
}

fn Room.last_line_of_look(edit self, seat: Seat) -> Text {
  @take_step(:look(seat))
  @take_letters().last()?.text.lines().last() else panic("there's no reply")
}

// While the circle is drawn, each has to look for themselves, and rejoins if they were cut off.
fn Room.awaited_by_look(edit self, viewer: Seat) -> List<Int> {
  if @game?.board.phase == :drawing {
    return [0, 1, 2, 3, 4].filter(seat => {
      @members[seat].is_connected_or_in_grace()
        and @last_line_of_look(seat) == "You still have to draw."
    })
  }

  waiting = @last_line_of_look(viewer).trim_prefix("Waiting for ").trim_suffix(".")
  waiting.split_text(", ").map(name => {
    names.find_where(other => other == name) else panic("that isn't a player")
  })
}

test "a phase ends just when the last of those whom `look` names has moved" (
  steps: List<Step>,
  viewer: Seat,
) with Random = FakeRandom.new() {
  var attic = started_room()
  for step in steps + [:look(viewer)] {
    attic.take_step(step)
    if attic.game is none { return }
  }

  phase = attic.current_game().board.phase
  for seat in attic.awaited_by_look(viewer) {
    expect attic.members[seat].is_connected_or_in_grace() and attic.game?.board.phase == phase
    attic.take_step(plain_move(phase, seat))
  }

  expect attic.game?.board.phase != phase
}

fn Room.spots_promised_by(self, seat: Seat) -> List<Int> {
  @current_game().board.promised_spots(seat)
}

test "a promise is refused just when it gives up a spot in the closing seconds" (
  promises: List<(Seat, Spot, Spot)>,
) with Random = FakeRandom.new() {
  (phase_time, closing_start) = each((10s, 5s), (39s, 19.5s), (40s, 20s), (41s, 21s), (3m, 160s))
  time = each(0s, closing_start - 1ms, closing_start, phase_time - 1ms)
  var attic = started_room(phase_time)
  attic.take_step(:promise(0, 24, 3))
  _ = tasks.sleep(time)
  if each(false, true) { attic.ring_alarm_if_due(Clock.monotonic()) }

  for (seat, first, last) in promises {
    if not (1 <= first <= 25 and 1 <= last <= 25) { continue }
    wanted = List.filled_by((last - first + 25) % 25 + 1, step => (first - 1 + step) % 25 + 1)
    before = copy attic
    request = RoomCommand.play(:promise(Arc { first, last }))
    if time >= closing_start and not attic.spots_promised_by(seat).all(spot => wanted.has(spot)) {
      expect attic.run(ClientId(seat), request) fails _
      expect (attic.game, attic.timer, attic.letters) == (before.game, before.timer, before.letters)
    } else {
      attic.run(ClientId(seat), request)
      expect attic.spots_promised_by(seat) == wanted.sorted() and attic.timer == before.timer
    }
  }
}

// These are few, so that they repeat. The last two are the whole circle.
const some_arcs: List<(Spot, Spot)> = [(1, 5), (1, 6), (24, 3), (7, 7), (1, 25), (9, 8)]

type ArcChoice = Int where 0 <= it < 6

test "a promise is news, and undoes `ready`, just when it changes who has which spots" (
  turns: List<(Seat, ArcChoice, Seat)>,
) with Random = FakeRandom.new() {
  var attic = started_room()
  for (seat, choice, ready_seat) in turns {
    if ready_seat != 0 { attic.take_step(:ready(ready_seat)) }  // Ann keeps the phase from ending.
    _ = attic.take_letters()
    before = copy attic
    (first, last) = some_arcs[choice]
    attic.take_step(:promise(seat, first, last))

    hearers = attic.take_letters().map(letter => Int(letter.to))
    if attic.spots_promised_by(seat) == before.spots_promised_by(seat) {
      expect hearers == [seat] and attic.game == before.game
    } else {
      expect hearers == [0, 1, 2, 3, 4] and attic.awaited_by_look(0) == [0, 1, 2, 3, 4]
    }
  }
}

// Returns the keys in the letters, in the order of the seats.
fn Room.take_keys(edit self) -> List<Text> {
  @take_letters().filter_map(letter => key_in(letter.text, "attic"))
}

test "during a game, a key takes a seat just if this game dealt it for that seat" (
  games: [List<Step>; 3],
) with Random = FakeRandom.new() {
  var attic = started_room(), old_keys = List<Text>()
  for steps in games {
    keys = attic.take_keys()
    expect keys.size == 5
    for step in steps {
      attic.take_step(step)
      if attic.game is none { return }
      for key in old_keys {
        expect (copy attic).rejoin(ClientId(9), key) fails :wrong_key
      }

      for seat, key in keys {
        var taken = copy attic
        _ = taken.rejoin(ClientId(9), key)
        expect taken.seat_of(ClientId(9)) == seat
      }
    }

    // Everyone comes back, and the game is played out.
    for seat in 0..5 { attic.take_step(:look(seat)) }
    while attic.game is not none { attic.take_step(:time_out) }
    old_keys += keys
    attic.run(ClientId(0), :start)
  }
}

test "the keys are just the random bytes that were drawn for them at the start" (seed: u16) {
  with Random = FakeRandom { seed } {
    var attic = Room("attic", 10s)
    for seat, name in names { attic.join(ClientId(seat), name) }
    for _ in 0..2 {
      earlier_count = Random.bytes.calls.size
      attic.run(ClientId(0), :start)
      drawn = Random.bytes.calls[earlier_count..].filter_map(call => codec.hex(try call.result))
      expect attic.take_keys() == drawn and drawn.all(key => key.size == 32)
      while attic.game is not none { attic.take_step(:time_out) }
    }
  }
}

test "nobody has a key before their first game" with Random = FakeRandom.new() {
  var attic = Room("attic", 10s)
  attic.join(ClientId(0), "ann")
  expect attic.members[0].key is none
  expect attic.rejoin(ClientId(1), each("", "none", "ann")) fails :wrong_key
}

fn Room.reply_to(edit self, client: ClientId, request: RoomCommand) -> Text {
  _ = @take_letters()
  @run(client, request) catch reason { return "! {reason.message}" }
  [letter] = @take_letters() else panic("there isn't just one reply")
  expect letter.to == client
  letter.text
}

// Ann stays to the end, so she's told the reveal as it happens.
test "however a game ends, `history` gives all in the room its reveal, until the next begins" (
  seed: u16,
  games: [List<List<Step>>; 2],
) {
  with Random = FakeRandom { seed } {
    var attic = started_room()
    for rounds in games {
      for step in rounds.flat_map(round => round + [:time_out]) + List.filled(18, Step.time_out) {
        if step is :leave(0) | :cut_off(0) { continue }
        expect not attic.reply_to(ClientId(0), :history).contains("traitor")
        attic.take_step(step)
        if attic.game is none { break }
      }

      told = attic.take_letters().filter(letter => letter.to == ClientId(0))
      revealed = told.first_where(letter => letter.text.contains("At dawn"))?.text
        else panic("there's no reveal")
      is_breached = told.any(letter => letter.text.contains(", breached 3) =="))
      ending = if is_breached { "\nThe traitor won." } else { "\nThe loyal won." }

      // Those who were away join again, and until then a `start` is refused.
      for seat, name in names {
        if not attic.members.any(member => member.name == name) {
          expect attic.run(ClientId(0), :start) fails :too_few
          attic.join(ClientId(seat), name)
        }

        history = attic.reply_to(ClientId(seat), :history)
        expect history.starts_with(revealed) and history.ends_with(ending)
      }

      // A step takes each client's number to be their seat.
      attic.members.sort_by(member => names.find(member.name) else panic("that isn't a player"))
      attic.run(ClientId(0), :start)
    }
  }
}
