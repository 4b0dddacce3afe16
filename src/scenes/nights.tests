// Playing a game, from `start` to the reveal, and what stays secret while the circle is drawn.
import tasks
import server/scenarios { close, wait }
import ./helpers {
  all_send, catch_up, five, plain_moves, receive, refused, send, start_game, with_seconds_left,
  with_server, with_the_rest,
}

test "a game needs five, has one traitor, and shuts the door" with scenarios {
  with_server(() => {
    _ = send("zed", "join cellar zed")
    expect send("zed", "start") == refused(:too_few)
    expect send("zed", "ready") == refused(:no_game)

    heard = start_game().heard
    expect heard.count(text => text.contains("You are the TRAITOR")) == 1
    expect heard.count(text => text.contains("You are LOYAL")) == 4
    expect send("bob", "start") == refused(:game_going_on)
    expect send("flo", "join attic flo").ends_with(refused(:game_going_on))
  })
}

test "the chart's columns line up under the longest name" with scenarios {
  with_server(() => {
    heard = start_game(["abcdefghijkl"], bot_count: 4).heard[0]
    expect heard.contains("\n  spot{" ".repeat(16)}12345 67890 12345 67890 12345\n")
    for label in ["abcdefghijkl", "bot1", "bot2", "bot3", "bot4", "promised"] {
      expect heard.lines().first_where(line => line.starts_with("  {label} "))?.size == 51
    }
  })
}

test "a night goes from promises to a vote" with scenarios {
  with_server(() => {
    _ = start_game()
    _ = all_send("promise 25-2")
    expect all_send("ready").all(text => text.contains("You promised 25-2, which takes 3."))

    expect send("ann", "say psst") == refused(:silence)
    expect send("ann", "draw all").contains("you draw 25-2,")
    expect send("bob", "draw 1").starts_with("In secret, you draw 1,")
    expect send("cy", "look").ends_with("You still have to draw.\n")
    for name in ["cy", "di", "ed"] { _ = send(name, "draw none") }
    expect receive("ann").contains("THE SPIRIT GETS IN")

    expect all_send("examine 1")
      .all(text => text.contains("\nSpot 1 has 2 layers of chalk, of 5 promised.\n"))
    expect send("ann", "trust zed") == refused(:no_such_player)
    expect all_send("trust all but di").all(text => text.contains("di is doubted by 4 of 5"))
    expect send("di", "ready") == refused(:sitting_out)
    expect send("di", "history").contains("Spot 1 has 2 layers")
  })
}

test "repeating a promise leaves everyone ready, and only the sender is answered" with scenarios {
  with_server(() => {
    _ = start_game()
    _ = send("ann", "promise 1-5")
    for name in five[1..] { _ = send(name, "ready") }
    catch_up()

    expect send("ann", "promise 1-5") == "Your arc is already 1-5, so nothing changes.\n"
    for name in five[1..] { expect receive(name) == "" }
    expect send("ann", "ready").contains("Night 1: drawing")
  })
}

test "when everyone moves at once, each phase ends once" with scenarios {
  with_server(() => {
    _ = start_game()
    replies = simulate(only: [], () => {
      tasks.map(five, name => ["ready", "draw none"].map(line => send(name, line)).join(""))
    })

    heard = with_the_rest(replies)
    expect heard.all(text => text.count(": drawing") == 1 and text.count("SPIRIT GETS IN") == 1)
  })
}

test "only the one who draws hears of a changed or refused drawing" with scenarios {
  with_server(() => {
    _ = start_game()
    _ = all_send("promise 25-2")
    _ = all_send("ready")
    expect send("ann", "draw 9") == refused(:not_promised)
    expect send("ann", "draw all").starts_with("In secret, you draw 25-2,")
    expect send("ann", "draw 1").starts_with("In secret, you draw 1,")
    expect send("ann", "draw 9") == refused(:not_promised)
    for name in five[1..] { expect receive(name) == "" }
  })
}

test "nobody is told that another has drawn, in the news, in `look` or on rejoining"
    with scenarios {
  with_server(() => {
    line = start_game().rejoin_line(1)
    _ = all_send("ready")
    before = send("bob", "look")
    expect send("ann", "draw none").starts_with("In secret, you draw none,")
    expect receive("bob") == ""
    expect send("bob", "look") == with_seconds_left(before, 178)
    expect send("phone", line).ends_with("bob is back.\n{with_seconds_left(before, 178)}")

    expect before.ends_with("You still have to draw.\n")
    expect send("ann", "look").ends_with("You have drawn.\n")
    for name in ["phone", "cy", "di"] { expect not send(name, "draw none").contains("SPIRIT") }
    expect send("ed", "draw none").contains("THE SPIRIT GETS IN")
  })
}

test "the warning to draw says nothing of who else has drawn" with scenarios {
  drawn_count = each(0, 1, 4)
  with_server(() => {
    _ = start_game()
    _ = all_send("ready")
    for name in five[..drawn_count] { _ = send(name, "draw none") }
    wait(165s)
    for seat, name in five {
      expect receive(name)
        == if seat < drawn_count { "" } else { "Hurry! You have 20s left to move.\n" }
    }
  })
}

// Returns the part of the text that's a game's reveal.
fn reveal_in(heard: Str) -> Text {
  heard.cut_text("At dawn").1?.cut_text("\n\n== Game over").0 else panic("there's no reveal")
}

test "a player who is cut off as the game ends learns from `history` who won" with scenarios {
  with_server(() => {
    attic = start_game()
    traitor = attic.heard.find_where(text => text.contains("the TRAITOR")) else panic("no traitor")
    for line in plain_moves + plain_moves + ["ready"] { _ = all_send(line) }
    for name in five[1..] { _ = send(name, "draw none") }
    close("bob")
    revealed = reveal_in(send("ann", "draw none"))
    expect revealed.count("-- Night ") == 3
    expect revealed.ends_with("The traitor was {five[traitor]}.")

    expect send("phone", attic.rejoin_line(1)).ends_with(refused(:wrong_key))
    expect ["`join`", "`history`"].all(word => refused(:wrong_key).contains(word))
    for name in ["bob", "flo"] {
      _ = send(name, "join attic {name}")
      history = send(name, "history")
      expect reveal_in(history) == revealed and history.ends_with("\nThe traitor won.\n")
    }

    _ = send("ann", "start")
    history = send("ann", "history")
    expect history.starts_with("\n-- Night 1 --\n") and history.count("-- Night ") == 1
    expect ["traitor", "held", "drawn", "x"].all(word => not history.contains(word))

    _ = send("zed", "join cellar zed")
    expect send("zed", "history") == refused(:no_game)
  })
}

test "the last game's reveal outlasts `bots`, but goes with its room" with scenarios {
  with_server(() => {
    start_game().play_to_end()
    for name in five[1..] { _ = send(name, "quit") }
    expect send("ann", "bots 2").contains("ann asks for 2 bots.")
    expect send("ann", "history").ends_with("\nThe traitor won.\n")

    _ = send("ann", "quit")
    expect send("flo", "join attic flo").contains("flo joins. Here: flo. ")
    expect send("flo", "history") == refused(:no_game)
  })
}
