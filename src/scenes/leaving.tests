// Players who quit or are cut off during a game.
import tasks
import server/scenarios { close, wait }
import ./helpers {
  TimedGame, all_send, five, receive, refused, send, start_game, with_phase_time, with_seconds_left,
  with_server,
}

test "a game goes on without those who leave, and then the room is open again" with scenarios {
  with_server(() => {
    _ = start_game()
    _ = send("ann", "ready")
    for name in five[1..] { _ = send(name, "quit") }
    expect receive("ann").contains("Night 1: drawing")

    night: List<Text> = ["draw none", "examine 1", "trust all"]
    heard = (night + ["ready"] + night + ["ready", "draw none"]).map(line => send("ann", line))
    expect heard[heard.size - 1].contains("over (held 0, breached 3)")
    expect heard.find_where(text => text.contains("The traitor was")) == heard.size - 1
    expect send("phone", "join attic bob").contains("Here: ann, bob. Waiting for 3 more.")
  })
}

test "`look` doesn't say that the game is waiting for someone who has left" with scenarios {
  with_server(() => {
    attic = start_game()
    _ = send("bob", "quit")
    _ = receive("ann")
    expect send("ann", "look").ends_with("Waiting for ann, cy, di, ed.\n")
    expect send("phone", attic.rejoin_line(1)).ends_with("Waiting for ann, bob, cy, di, ed.\n")
  })
}

test "a room closes when its last player quits" with scenarios {
  with_server(() => {
    line = start_game().rejoin_line(0)
    for name in five { _ = send(name, "quit") }
    wait(1s)
    expect send("phone", line).ends_with(refused(:wrong_key))
    expect send("flo", "join attic flo").contains("Here: flo.")
  })
}

const all_but_bob: List<Text> = ["ann", "cy", "di", "ed"]

test "nobody waits for a player who quits" with scenarios {
  with_server(() => {
    attic = start_game()
    attic.wait_until(10s)
    expect send("bob", "quit") == "Goodbye.\n"
    expect receive("ann") == "bob leaves.\n"
    attic.wait_until(15s)
    for name in all_but_bob {
      expect send(name, "ready").contains(": drawing") == (name == "ed")
    }
  })
}

// Bob is cut off at 10 s, and the others are ready at 15 s.
fn game_without_bob() -> TimedGame {
  attic = start_game()
  attic.wait_until(10s)
  close("bob")
  expect receive("ann") == "bob is cut off, and has a minute to rejoin.\n"
  attic.wait_until(15s)
  for name in all_but_bob { _ = send(name, "ready") }
  expect send("ann", "look").ends_with("Waiting for bob.\n")
  attic
}

test "a player who is cut off is waited for, but only for a minute" with scenarios {
  with_server(() => {
    attic = game_without_bob()
    attic.expect_at(70s, "ann", "Night 1: drawing")
    for name in all_but_bob {
      expect send(name, "draw none").contains("SPIRIT") == (name == "ed")
    }

    expect send("phone", attic.rejoin_line(1)).ends_with("Waiting for ann, bob, cy, di, ed.\n")
  })
}

test "a player who rejoins is waited for until they move or time is up" with scenarios {
  does_move = each(true, false)
  with_server(() => {
    attic = game_without_bob()
    attic.wait_until(50s)
    expect send("phone", attic.rejoin_line(1)).ends_with("Waiting for bob.\n")
    if does_move {
      attic.wait_until(100s)
      expect receive("ann") == "bob is back.\n"
      expect send("phone", "ready").contains("Night 1: drawing")
    } else {
      attic.expect_at(180s, "ann", "Night 1: drawing")
    }
  })
}

test "nobody waits for a player who rejoins and then quits" with scenarios {
  with_server(() => {
    attic = game_without_bob()
    _ = send("phone", attic.rejoin_line(1))
    _ = send("phone", "quit")
    expect receive("ann").contains("bob leaves.\nThe promises are made.\n")
  })
}

test "the minute runs on into the next phase, and doesn't extend this one" with scenarios {
  with_server(() => {
    attic = start_game()
    for name in all_but_bob { _ = send(name, "ready") }
    attic.wait_until(150s)
    close("bob")
    attic.expect_at(180s, "ann", "Night 1: drawing")
    for name in all_but_bob { _ = send(name, "draw none") }
    attic.expect_at(210s, "ann", "THE SPIRIT GETS IN")
  })
}

test "after a time limit, a phase that waits only for those who left is skipped" with scenarios {
  with_server(() => {
    _ = start_game()
    for line in ["ready", "draw none", "examine 1"] { _ = all_send(line) }
    for name in five[1..] {
      _ = send(name, "trust all but ann")
      close(name)
    }

    // Ann doesn't vote, and then sits out, so there's nobody to promise or draw.
    wait(3m + 1s)
    expect receive("ann").contains("Night 2: examining")
  })
}

test "when four are cut off, the fifth can't play on without them" with scenarios {
  with_server(() => {
    _ = start_game()
    _ = simulate(only: [], () => tasks.map(five[1..], name => close(name)))
    expect not send("ann", "ready").contains(": drawing")
    expect send("ann", "look").ends_with("Waiting for bob, cy, di, ed.\n")
  })
}

test "a game in which all are cut off is kept for a minute" with scenarios {
  is_ann_in_time = each(true, false)
  with_server(() => {
    attic = start_game()
    _ = send("ann", "promise 24-7")
    before = send("ann", "look")
    attic.wait_until(10s)
    for name in five { close(name) }

    attic.wait_until(59s)
    expect send("zed", "join attic zed").ends_with(refused(:game_going_on))
    attic.wait_until(if is_ann_in_time { 60.5s } else { 75s })
    reply = send("phone", attic.rejoin_line(0))
    if is_ann_in_time {
      expect reply.ends_with("ann is back.\n{with_seconds_left(before, 119)}")
    } else {
      expect reply.ends_with(refused(:wrong_key))
      expect send("zed", "join attic zed").starts_with("zed joins. Here: zed.")
    }
  })
}

test "a game with nobody connected plays on by its clock, and its end closes the room"
    with scenarios {
  with_phase_time(2s, () => {
    attic = start_game()
    for name in five { close(name) }
    attic.wait_until(9s)
    expect send("phone", attic.rejoin_line(0)).contains("Night 2: promising")
    close("phone")

    attic.wait_until(37s)  // Five nights have 18 phases at most.
    expect send("zed", "join attic zed").contains("zed joins. Here: zed.")
  })
}
