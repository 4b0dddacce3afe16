// Hurrying a slow player.
import tasks
import server/scenarios { close, wait }
import ../guide
import ./helpers {
  TimedGame, all_but_ed, catch_up, five, hurried_news, hurry_news, plain_moves, receive, refused,
  send, start_game, with_phase_time, with_server, with_the_rest,
}

test "`help` and `rules` tell of `hurry`" {
  expect guide.help.contains("\nhurry ") and guide.rules.contains("Anyone may type `hurry`")
}

test "`hurry` is refused outside a game, and `hurry up` at any time" with scenarios {
  with_server(() => {
    _ = receive("ann")
    expect send("ann", "hurry") == refused(:not_in_a_room)
    expect send("ann", "hurry up") == refused(:unknown_command)
    _ = send("ann", "join attic ann\nbots 4")
    expect send("ann", "hurry") == refused(:no_game)
    expect send("ann", "hurry up") == refused(:unknown_command)
    _ = send("ann", "start")
    expect send("ann", "hurry up") == refused(:unknown_command)

    for _ in 0..5 { wait(12m) }
    _ = receive("ann")
    expect send("ann", "hurry") == refused(:no_game)
  })
}

test "`hurry` is refused in the last 30 seconds, which may be the whole phase" with scenarios {
  (phase_time, time) = each((3m, 150.01s), (3m, 170s), (31s, 2s), (30s, 2s), (10s, 2s))
  with_phase_time(phase_time, () => {
    attic = start_game()
    expect attic.hurry_at(time, "ann") == refused(:late_hurry)
    expect not receive("bob").contains("wants to hurry")
    attic.expect_at(phase_time, "ann", "Night 1: drawing")
  })
}

// All but Ed are ready, and Ann and Bob have typed `hurry` by 30 s.
fn game_with_two_hurries() -> TimedGame {
  attic = start_game()
  for name in all_but_ed { _ = send(name, "ready") }
  expect attic.hurry_at(20s, "ann") == hurry_news("ann", "1 of 5")
  expect attic.hurry_at(25s, "ann") == hurry_news("ann", "1 of 5")
  expect attic.hurry_at(30s, "bob") == hurry_news("bob", "2 of 5")
  expect receive("ed")
    .ends_with("di is ready.\n{hurry_news("ann", "1 of 5").repeat(2)}{hurry_news("bob", "2 of 5")}")
  attic
}

test "the room hears of each `hurry`, and fewer than half change nothing" with scenarios {
  with_server(() => {
    attic = game_with_two_hurries()
    attic.expect_at(160s, "ed", "Hurry!")
    attic.expect_at(180s, "ann", "Night 1: drawing")
    expect send("cy", "hurry").ends_with(hurry_news("cy", "1 of 5"))
  })
}

test "a `hurry` is counted only while its player is connected" with scenarios {
  with_server(() => {
    attic = game_with_two_hurries()
    close("bob")
    expect attic.hurry_at(35s, "ann") == hurry_news("ann", "1 of 4")
    _ = send("phone", attic.rejoin_line(1))
    expect attic.hurry_at(40s, "ann") == hurry_news("ann", "2 of 5")
  })
}

test "leaving doesn't hurry a phase, but the next `hurry` counts again" with scenarios {
  with_server(() => {
    attic = game_with_two_hurries()
    _ = send("di", "quit")
    expect attic.hurry_at(100s, "ann") == hurried_news("ann", "2 of 4")
    attic.expect_at(130s, "ann", "Night 1: drawing")
  })
}

test "whoever sits out counts toward a `hurry`, and whoever quit doesn't" with scenarios {
  with_server(() => {
    var attic = start_game()
    _ = send("ed", "quit")
    for line in plain_moves[..3] + ["trust all but di"] {
      for name in ["bob", "cy", "di"] { _ = send(name, line) }
      attic.begin_phase("ann", line)
    }

    for name in ["ann", "bob"] { _ = send(name, "ready") }
    expect send("di", "ready").ends_with(refused(:sitting_out))
    expect attic.hurry_at(9s, "ann") == hurry_news("ann", "1 of 4")
    expect attic.hurry_at(10s, "di") == hurried_news("di", "2 of 4")
    attic.expect_at(40s, "ann", "Night 2: drawing")
  })
}

test "bots don't count toward a `hurry`, and vote as the hurried vote ends" with scenarios {
  with_server(() => {
    var attic = start_game(["bob", "ann"], bot_count: 3)
    for line in plain_moves[..3] {
      _ = send("bob", line)
      attic.begin_phase("ann", line)
    }

    _ = send("ann", "trust all")
    expect attic.hurry_at(5s, "ann") == hurried_news("ann", "1 of 2")
    attic.expect_at(35s, "ann", "Time is up.\nbot1 trusts ")
    heard = receive("bob")
    expect heard.count(" trusts everyone") == 4
    expect heard.contains(" of 4, ") or heard.contains("Nobody is doubted by over half")
  })
}

test "when everyone types `hurry` at once, the phase is hurried once" with scenarios {
  with_server(() => {
    attic = start_game()
    replies = simulate(only: [], () => tasks.map(five, name => send(name, "hurry")))
    heard = with_the_rest(replies)
    expect heard.all(text => text.count("wants to hurry") == 3 and text.count("Slow players") == 1)
    expect heard.count(text => text.contains(refused(:already_hurried))) == 2
    attic.wait_until(40s)
    expect receive("ann").count("== Night") == 1
  })
}

test "when half have typed `hurry`, the slow are warned, and have 30 seconds" with scenarios {
  with_server(() => {
    attic = game_with_two_hurries()
    offered = send("ed", "look").cut_text("Your arc is ").1?.cut('.').0 else panic("no arc")
    expect attic.hurry_at(40s, "cy") == hurried_news("cy", "3 of 5")
    expect receive("ed") == hurried_news("cy", "3 of 5")
    expect attic.hurry_at(45s, "di") == refused(:already_hurried)
    catch_up()
    attic.expect_at(50s, "ed", "Hurry! You have 20s left to move.\n")
    for name in five { expect receive(name) == "" }
    attic.expect_at(70s, "ann", "Time is up.\nThe promises are made.\n")
    expect receive("ed").contains("You promised {offered},")

    // The drawing begins with no `hurry`, and can be hurried in its turn.
    for name in all_but_ed { _ = send(name, "draw none") }
    expect attic.hurry_at(70s + 60s, "ann") == hurry_news("ann", "1 of 5")
    expect attic.hurry_at(70s + 69s, "bob") == hurry_news("bob", "2 of 5")
    expect attic.hurry_at(70s + 70s, "cy") == hurried_news("cy", "3 of 5")
    attic.expect_at(70s + 100s, "ann", "THE SPIRIT GETS IN")
    _ = receive("ed")
    look = send("ed", "look")
    expect look.contains("you draw {offered},") or look.contains(", and keep 0 chalk.")
  })
}

test "a hurried phase ends sooner if everyone moves, and the next has its whole time"
    with scenarios {
  with_server(() => {
    attic = game_with_two_hurries()
    _ = attic.hurry_at(40s, "cy")
    attic.wait_until(55s)
    expect send("ed", "ready").contains("ed is ready.\nThe promises are made.\n")
    attic.expect_at(55s + 160s, "ann", "Hurry!")
    attic.expect_at(55s + 180s, "ann", "Night 1: examining")
  })
}

test "a changed promise doesn't undo a `hurry`, and the closing seconds come sooner"
    with scenarios {
  with_server(() => {
    attic = start_game()
    _ = send("cy", "promise 1-5")
    _ = attic.hurry_at(9s, "ann")
    _ = attic.hurry_at(10s, "bob")
    attic.wait_until(20s)
    expect send("cy", "promise 1-6").contains("cy promises 1-6.")
    expect attic.hurry_at(30s, "di") == hurried_news("di", "3 of 5")

    attic.wait_until(39s)
    expect send("cy", "promise 1-5").contains("cy promises 1-5.")
    attic.wait_until(40.1s)
    expect send("cy", "promise 1-4").ends_with(refused(:late_shrink))
    expect send("cy", "promise 1-7").starts_with("cy promises 1-7.")
    attic.expect_at(60s, "ann", "Night 1: drawing")
  })
}

test "the third `hurry` shortens the examination only if it comes in time" with scenarios {
  (time, answer, end) = each(
    (145s, hurried_news("cy", "3 of 5"), 175s),
    (149.9s, hurried_news("cy", "3 of 5"), 179.9s),
    (155s, refused(:late_hurry), 180s),
  )
  with_server(() => {
    var attic = start_game()
    for line in plain_moves[..2] {
      for name in five[1..] { _ = send(name, line) }
      attic.begin_phase("ann", line)
    }

    for name in ["ann", "bob"] { _ = send(name, "hurry") }
    expect attic.hurry_at(time, "cy") == answer
    attic.expect_at(end, "ann", "Night 1: voting")
  })
}

test "a hurried phase waits out the minute of a slow player who is cut off" with scenarios {
  with_server(() => {
    attic = game_with_two_hurries()
    attic.wait_until(35s)
    close("ed")
    expect attic.hurry_at(40s, "cy").ends_with(
      "3 of 4. Slow players have 30 seconds more. Anyone who was cut off still has their minute.\n"
    )
    attic.expect_at(95s, "ann", "Time is up.\nThe promises are made.\n")
  })
}

test "the minute holds a hurried phase until its player moves or quits, even once they're back"
    with scenarios {
  last_line = each("ready", "quit", "look")
  with_server(() => {
    attic = game_with_two_hurries()
    _ = send("di", "promise 1-25")  // Now nobody is ready.
    _ = attic.hurry_at(40s, "cy")
    attic.wait_until(45s)
    close("ed")
    attic.wait_until(80s)
    expect send("phone", attic.rejoin_line(4)).ends_with("Waiting for ed.\n")

    // Ed's next move may end the phase, so no spot can be given up.
    expect send("di", "promise 1-24").ends_with(refused(:late_shrink))
    expect send("di", "hurry") == refused(:already_hurried)
    expect not receive("ann").contains("Time is up.")
    _ = send("phone", last_line)
    if last_line == "look" {
      attic.expect_at(105s, "ann", "Time is up.\nThe promises are made.\n")
    } else {
      expect receive("ann").contains("Time is up.\nThe promises are made.\n")
    }
  })
}

test "a hurried phase doesn't wait for one who has moved, or past its own limit" with scenarios {
  (absentee, end) = each(("di", 170s), ("ed", 180s))
  with_server(() => {
    attic = game_with_two_hurries()
    _ = attic.hurry_at(140s, "cy")
    close(absentee)
    attic.expect_at(end, "ann", "Time is up.\nThe promises are made.\n")
  })
}

// The alarms are listed once a second, so the delay puts the limit at each point of that second.
test "a `hurry` with just over 30 seconds left doesn't make the phase longer" with scenarios {
  delay = 100ms * each(0..10)
  with_server(() => {
    wait(delay)
    attic = start_game()
    attic.wait_until(140s)
    close("ed")
    _ = attic.hurry_at(149.4s, "ann")
    expect attic.hurry_at(149.9s, "bob").contains("2 of 4. Slow players have 30 seconds more.")
    attic.wait_until(179s)
    _ = receive("bob")
    attic.expect_at(180s, "ann", "Time is up.\nThe promises are made.\n")
    attic.wait_until(180.3s)
    expect send("bob", "promise 1-25").ends_with(refused(:wrong_phase))
  })
}

type Jitter = Int where 0 <= it <= 2000

test "a hurried phase ends on time, however close its end, a minute's end and its limit are" (
  delay: Jitter,
  cut_off_delay: Jitter,
  hurry_lead: Jitter,
) with scenarios {
  cut_off_time = 118.5s + 1ms * cut_off_delay
  hurry_time = 149.99s - 1ms * hurry_lead
  with_server(() => {
    wait(1ms * delay)
    attic = start_game()
    attic.wait_until(cut_off_time)
    close("ed")
    _ = attic.hurry_at(140s, "ann")
    expect attic.hurry_at(hurry_time, "bob").contains("Slow players have 30 seconds more.")
    attic.expect_at(min(max(hurry_time + 30s, cut_off_time + 1m), 180s), "ann", "Time is up.")
  })
}
