// A timekeeper works out from the rules alone when each phase ends, and how long each player has
// left. It shares no code with the room, so that one slip can't change both.
import server/scenarios { close }
import ./helpers {
  TimedGame, five, hurried_news, hurry_news, plain_moves, refused, send, start_game, time_left,
  with_phase_time,
}

type Presence = connected | cut_off(until: Duration) | gone

type Timekeeper {
  phase_time: Duration,
  limit: Duration,                                   // The phase never outlasts this.
  hurried_end: Duration? = none,                     // when slow players' time is up
  minute_ends: List<Duration> = List.filled(5, 0s),  // These outlast a `rejoin`.
  has_hurried: List<Bool> = List.filled(5, false),
  seats: List<Presence> = List.filled(5, Presence.connected),
  has_moved: List<Bool> = List.filled(5, false),
  phases_ended: Int = 0,
  last_alarm: Duration = 0s,
}

fn Timekeeper.is_closed(self) -> Bool { @seats.all(presence => presence == :gone) }

fn Timekeeper.awaited(self, now: Duration) -> List<Int> {
  slow = [0, 1, 2, 3, 4].filter(seat => @seats[seat] != :gone and not @has_moved[seat])
  if @hurried_end is some(end) and now >= end {
    slow.filter(seat => now < @minute_ends[seat])
  } else {
    slow
  }
}

fn Timekeeper.end_phase_if_due(edit self, now: Duration) {
  if @is_closed() or (now < @limit and not @awaited(now).is_empty()) { return }
  @phases_ended += 1
  @has_moved = List.filled(5, false)
  @limit = now + @phase_time
  @hurried_end = none
  @has_hurried = List.filled(5, false)
}

// Returns words that the answer must have.
fn Timekeeper.hurry(edit self, seat: Int, now: Duration) -> Text {
  if @hurried_end is not none { return refused(:already_hurried) }
  if now + 30s >= @limit { return refused(:late_hurry) }
  @has_hurried[seat] = true
  here = [0, 1, 2, 3, 4].filter(other => @seats[other] == :connected)
  count = here.count(other => @has_hurried[other])
  if count < here.size - count { return hurry_news(five[seat], "{count} of {here.size}") }
  @hurried_end = now + 30s
  hurried_news(five[seat], "{count} of {here.size}").trim()
}

fn Timekeeper.run_until(edit self, time: Duration) {
  while not @is_closed() {
    var next = @limit
    for end in @minute_ends + [@hurried_end else @limit] {
      if end > @last_alarm { next = min(next, end) }
    }

    if next > time { return }
    for edit presence in @seats {
      if presence == :cut_off(next) { presence = :gone }
    }

    @last_alarm = next
    @end_phase_if_due(next)
  }
}

// Counts the whole seconds until the seat's time is up.
fn Timekeeper.seconds_left(self, seat: Int, now: Duration) -> Int {
  var seconds = 0
  loop {
    later = now + 1s * (seconds + 1)
    has_own_minute = not @has_moved[seat] and later <= @minute_ends[seat]
    if later > @limit or (later > (@hurried_end else @limit) and not has_own_minute) {
      return seconds
    }

    seconds += 1
  }
}

const phase_names: List<Text> = ["promising", "drawing", "examining", "voting"]

fn Timekeeper.check_look(self, seat: Int, now: Duration, heard: Str) {
  look = heard.trim_suffix("Hurry! You have 20s left to move.\n")  // It may come just afterward.
  phase = phase_names[@phases_ended % 4]
  scene = look.split_text("== Night ").last() else panic("there's no scene")
  expect scene.starts_with("{@phases_ended / 4 + 1}: {phase}")
  expect scene.contains(time_left(@seconds_left(seat, now), @hurried_end is not none))
  if phase == "drawing" {
    expect look.ends_with(if @has_moved[seat] { "You have drawn.\n" } else { "to draw.\n" })
  } else {
    expect look.ends_with("Waiting for {@awaited(now).map(other => five[other]).join(", ")}.\n")
  }
}

type Event = hang_up | move | rejoin | quit | hurry
type Pause = Int where 0 <= it <= 3

// In each turn, some of the five do the same thing.
type Turn = (Pause, Event, [Bool; 5])

// The test's clock and the server's can be a millisecond or two apart. No number of these steps
// under 125 comes within 8 ms of a whole second, so both round the time left alike.
const step_time = 208ms

fn TimedGame.take_step(self, edit time: Duration) {
  time += step_time
  @wait_until(time)
}

// Every time limit is a multiple of 30 seconds, and each step comes later in its 30 than the last,
// so that none ties with an alarm.
fn check_turns(turns: [Turn]) {
  with_phase_time(150s, () => {
    attic = start_game()
    var keeper = Timekeeper { phase_time: 150s, limit: 150s }, time = step_time * 3
    for (pause, event, is_chosen) in turns {
      time += 30s * pause
      keeper.run_until(time)
      for seat, name in five {
        if keeper.phases_ended >= 8 { return }  // The third night could end the game.
        if not is_chosen[seat] or (keeper.seats[seat] == :connected) == (event == :rejoin) {
          continue
        }

        attic.take_step(edit time)
        match event {
          :hang_up => {
            close(name)
            keeper.seats[seat] = :cut_off(time + 1m)
            keeper.minute_ends[seat] = time + 1m
          }
          :move => {
            _ = send(name, plain_moves[keeper.phases_ended % 4])
            keeper.has_moved[seat] = true
          }
          :rejoin => {
            reply = send(name, attic.rejoin_line(seat))
            expect reply.ends_with(refused(:wrong_key)) == keeper.is_closed()
            if keeper.is_closed() { return }
            keeper.seats[seat] = :connected
            keeper.check_look(seat, time, reply)
          }
          :quit => {
            _ = send(name, "quit")
            close(name)
            keeper.seats[seat] = :gone
            keeper.minute_ends[seat] = 0s
          }
          :hurry => expect send(name, "hurry").contains(keeper.hurry(seat, time))
        }

        keeper.end_phase_if_due(time)
      }

      for seat, name in five {
        if keeper.seats[seat] != :connected { continue }
        attic.take_step(edit time)
        keeper.check_look(seat, time, send(name, "look"))
      }
    }
  })
}

test "however players come and go, each phase ends just when the rules say" (turns: [Turn; 12])
    with scenarios {
  check_turns(turns)
}

// Random turns seldom bring a `hurry` and a lost connection together, so these begin with both.
test "however players come and go, a hurried phase ends just when the rules say" (
  is_cut_off: [Bool; 5],
  is_back: [Bool; 5],
  turns: [Turn; 8],
) with scenarios {
  hurry: Turn = (0, :hurry, [true; 5])
  hang_up: Turn = (0, :hang_up, is_cut_off)
  opening: List<Turn> = each([hurry, hang_up], [hang_up, hurry])
  check_turns(opening + [(each(0, 1), :rejoin, is_back)] + turns)
}
