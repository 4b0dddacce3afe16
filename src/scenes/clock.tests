// A phase's clock: its limit, its warning, its closing seconds and the time that's left.
import server/scenarios { close, wait, write_bytes }
import ./helpers {
  TimedGame, all_but_ed, all_send, catch_up, five, plain_moves, receive, refused, send, start_game,
  time_left, with_phase_time, with_server,
}

test "those who are slow are warned, and then the game goes on without them" with scenarios {
  with_server(() => {
    _ = start_game()
    _ = send("ann", "ready")
    wait(165s)
    expect receive("ann") == ""
    expect receive("bob") == "ann is ready.\nHurry! You have 20s left to move.\n"
    wait(15s)
    expect receive("ann").starts_with("Time is up.\nThe promises are made.\n")
  })
}

test "a phase ends at its time limit, and not a moment later" with scenarios {
  with_server(() => {
    attic = start_game()
    attic.expect_at(160s, "ann", "Hurry!")
    attic.expect_at(180s, "ann", "Night 1: drawing")
  })
}

type Milliseconds = Int where 0 <= it <= 30_000

test "phases end on time, however long they are and whenever the game begins" (
  extra: Milliseconds,
  delay: Milliseconds,
) with scenarios {
  phase_time = 2s + Duration.from_ms(extra)
  with_phase_time(phase_time, () => {
    wait(Duration.from_ms(delay))
    attic = start_game()
    for index, phase in ["drawing", "examining", "voting"] {
      attic.expect_at(phase_time * (index + 1), "ann", "Night 1: {phase}")
    }
  })
}

test "phases of under a second end on time too" with scenarios {
  phase_time = each(10ms, 100ms, 900ms)
  with_phase_time(phase_time, () => {
    attic = start_game()

    // Five nights have 18 phases at most.
    wait(max(phase_time * 18 - attic.elapsed(), 0s))
    _ = receive("ann")
    expect send("ann", "ready") == refused(:no_game)
  })
}

test "changing a promise doesn't buy time, and a new phase gets all of its own" with scenarios {
  with_server(() => {
    _ = start_game()
    wait(150s)
    _ = send("ann", "promise 1-3")
    wait(30s)
    expect receive("ann").contains("Night 1: drawing")

    wait(150s)
    _ = all_send("draw none")
    wait(150s)
    expect receive("ann") == ""
  })
}

test "a game in which nobody moves still ends" with scenarios {
  with_server(() => {
    _ = start_game()
    for _ in 0..5 { wait(12m) }
    expect receive("ann").ends_with("Anyone may type `start`.\n")
    expect send("ann", "start").contains("Night 1: promising (held 0, breached 0)")
  })
}

fn is_told_to_grow(reply: Str) -> Bool { reply.starts_with("! ") and reply.contains("only grow") }

test "in the last 20 seconds of promising, a promise may only grow" with scenarios {
  with_server(() => {
    attic = start_game()
    _ = send("ann", "promise 1-6")
    catch_up()
    attic.wait_until(158s)
    expect send("ann", "promise 1-5").starts_with("ann promises 1-5.")
    for name in five[1..] { _ = send(name, "ready") }
    attic.wait_until(161s)
    catch_up()

    attic.wait_until(162s)
    for arc in ["1-4", "2-9"] { expect is_told_to_grow(send("ann", "promise {arc}")) }
    for name in five[1..] { expect receive(name) == "" }
    expect send("ann", "look").ends_with("Waiting for ann.\n")

    expect send("ann", "promise 25-6").starts_with("ann promises 25-6.")
    expect send("ann", "look").ends_with("Waiting for ann, bob, cy, di, ed.\n")
    attic.expect_at(180s, "ann", "Night 1: drawing")
    expect send("ann", "rules").contains("only grow")
  })
}

test "in the last half of a short phase, a promise may only grow" with scenarios {
  with_phase_time(10s, () => {
    attic = start_game()
    _ = send("ann", "promise 24-3")
    attic.wait_until(4s)
    expect send("ann", "promise 25-3").starts_with("ann promises 25-3.")
    attic.wait_until(6s)
    expect is_told_to_grow(send("ann", "promise 1-3"))
    expect send("ann", "promise 23-3").starts_with("ann promises 23-3.")
  })
}

// Ed is cut off, and a second later Ann and Bob type `hurry`.
fn TimedGame.hurry_without_ed(self, time: Duration) {
  @wait_until(time - 1s)
  close("ed")
  _ = @hurry_at(time - 500ms, "ann")
  expect @hurry_at(time, "bob").contains("2 of 4. Slow players have 30 seconds more.")
}

test "`rejoin` and `look` say that the phase was hurried, and how long is left" with scenarios {
  with_server(() => {
    attic = start_game()
    for name in all_but_ed { _ = write_bytes(name, "ready\n", 1ms) }
    attic.hurry_without_ed(2s)
    expect attic.send_at(11.5s, "ann", "look").contains(time_left(20, is_hurried: true))
    expect attic.send_at(40s, "ann", "look").contains(time_left(0, is_hurried: true))
    back = attic.send_at(54.5s, "phone", attic.rejoin_line(4))
    expect back.contains(time_left(6, is_hurried: true))
    attic.expect_at(61s, "ann", "Night 1: drawing")
    expect attic.send_at(61s + 99.5s, "ann", "look").contains(time_left(80, is_hurried: false))
  })
}

test "the time left doesn't show whether a player who is cut off has drawn" with scenarios {
  has_ed_drawn = each(true, false)
  with_server(() => {
    var attic = start_game()
    for name in five[1..] { _ = send(name, "ready") }
    attic.begin_phase("ann", "ready")
    before = attic.send_at(500ms, "cy", "look")
    if has_ed_drawn { _ = send("ed", "draw none") }
    attic.hurry_without_ed(2s)
    look = attic.send_at(11.5s, "cy", "look")
    expect look.contains(time_left(20, is_hurried: true))
    expect look
      == before.replace(time_left(179, is_hurried: false), time_left(20, is_hurried: true))
  })
}

test "a player's own minute doesn't count while they sit out" with scenarios {
  with_server(() => {
    var attic = start_game()
    for line in plain_moves[..3] + ["trust all but ed"] {
      for name in five[1..] { _ = send(name, line) }
      attic.begin_phase("ann", line)
    }

    attic.hurry_without_ed(2s)
    back = attic.send_at(11.5s, "phone", attic.rejoin_line(4))
    expect back.contains("You sit out") and back.contains(time_left(20, is_hurried: true))
  })
}
