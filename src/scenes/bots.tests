// Filling a room with bots. How they play is tested in src/bot.tests.
import tasks
import server/scenarios { close, wait }
import ./helpers { five, receive, refused, send, start_game, with_seconds_left, with_server }

test "one person fills the empty seats with bots, which stay for the next game" with scenarios {
  with_server(() => {
    expect send("ann", "help").contains("\nbots N ")
    expect send("ann", "rules").contains("Bots vote last, by points")
    expect send("ann", "bots 4") == refused(:not_in_a_room)
    expect send("ann", "join attic ann")
      == "ann joins. Here: ann. Waiting for 4 more. Type `bots 4` to make five.\n"
    for line in ["bots", "bots 8", "bots -1", "bots two"] {
      expect send("ann", line) == refused(:bad_bots)
    }

    expect send("ann", "bots 2")
      .ends_with("Here: ann, bot1, bot2. Waiting for 2 more. Type `bots 4` to make five.\n")
    expect send("ann", "start") == refused(:too_few)

    lobby = "Here: ann, bot1, bot2, bot3, bot4. Anyone may type `start`.\n"
    expect send("ann", "bots 4") == "ann asks for 4 bots. {lobby}"
    for _ in 0..2 {
      started = send("ann", "start")
      expect started.contains(" 12345 67890 12345 67890 12345\n  ann ")
      for number in 1..=7 { expect started.contains("\n  bot{number} ") == (number <= 4) }
      expect started.count("`rejoin ") == 1
      expect send("ann", "bots 0") == refused(:game_going_on)

      for _ in 0..5 { wait(12m) }
      expect receive("ann").ends_with(lobby)
    }
  })
}

test "a person takes the last bot's place in a full room, but never a bot's name" with scenarios {
  with_server(() => {
    _ = send("ann", "join attic ann")
    expect send("ann", "bots 7").contains("Here: ann, bot1, bot2, bot3, bot4, bot5, bot6, bot7.")
    for line in ["join attic Bot3", "join cellar bot7"] {
      expect send("other", line).ends_with(refused(:reserved_name))
    }

    expect send("other", "join attic ann") == refused(:name_taken)
    expect send("other", "join cellar bot8").starts_with("bot8 joins.")
    expect send("ann", "look").contains("bot7.")

    expect send("bob", "join attic bob")
      .contains("Here: ann, bob, bot1, bot2, bot3, bot4, bot5, bot6.")
    expect send("bob", "bots 7") == refused(:too_many_bots)
    expect send("bob", "bots 1").starts_with("bob asks for 1 bot.")
    expect receive("ann")
      .ends_with("Here: ann, bob, bot1. Waiting for 2 more. Type `bots 3` to make five.\n")

    for name in ["ann", "bob"] { _ = send(name, "quit") }
    expect send("zed", "join attic zed").contains("Here: zed. ")
  })
}

test "when people join and ask for bots at once, all the people get in" with scenarios {
  with_server(() => {
    _ = send("ann", "join attic ann\nbots 7")
    _ = simulate(only: [], () => {
      tasks.map_index(3, i => send("p{i}", "join attic p{i}\nbots {6 - i}"))
    })

    _ = receive("ann")
    here = send("ann", "look")
    expect ["ann, ", "p0, ", "p1, ", "p2, "].all(name => here.contains(name))
    expect here.ends_with(", bot1, bot2, bot3, bot4. Anyone may type `start`.\n")
  })
}

test "nobody waits for a bot, and a vote can name one" with scenarios {
  with_server(() => {
    _ = start_game(["ann"], bot_count: 4)
    expect send("ann", "look").ends_with("Waiting for ann.\n")
    expect send("ann", "ready").starts_with("ann is ready.\nThe promises are made.\n")
    expect send("ann", "draw none").contains("THE SPIRIT GETS IN")
    expect send("ann", "examine 13").starts_with("ann wants to examine spot 13.\nSpot 13 has ")
    expect send("ann", "trust bot5") == refused(:no_such_player)
    expect send("ann", "trust all but bot3").starts_with("ann trusts everyone but bot3.\n")
  })
}

test "bots wait for a person who is cut off" with scenarios {
  with_server(() => {
    attic = start_game(["ann"], bot_count: 4)
    before = send("ann", "look")
    attic.wait_until(10s)
    close("ann")
    attic.wait_until(60.5s)
    expect send("phone", attic.rejoin_line(0))
      .ends_with("ann is back.\n{with_seconds_left(before, 119)}")
  })
}

test "bots don't keep a room open" with scenarios {
  has_quit = each(true, false)
  with_server(() => {
    attic = start_game(["ann"], bot_count: 4)
    attic.wait_until(10s)
    if has_quit {
      _ = send("ann", "quit")
    } else {
      close("ann")
      attic.wait_until(75s)
    }

    expect send("phone", attic.rejoin_line(0)).ends_with(refused(:wrong_key))
    expect send("zed", "join attic zed").contains("zed joins. Here: zed. ")
  })
}
