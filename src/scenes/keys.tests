// Keys, and taking back a seat with `rejoin`.
import tasks
import server/scenarios { close, wait, write_bytes }
import ./helpers { catch_up, plain_moves, receive, refused, send, start_game, with_server }

test "only a player's key takes back their seat" with scenarios {
  with_server(() => {
    attic = start_game()
    before = send("bob", "look")
    close("bob")

    expect send("thief", "join attic bob").ends_with(refused(:game_going_on))
    guess = write_bytes("thief", "rejoin attic {"0".repeat(32)}\n", 1s)
    expect guess.bytes() == refused(:wrong_key).bytes and guess.is_closed()

    expect send("phone", attic.rejoin_line(1)).ends_with("bob is back.\n{before}")
    expect receive("ann") == "bob is cut off, and has a minute to rejoin.\nbob is back.\n"
    expect send("ann", attic.rejoin_line(1)) == refused(:in_a_room)
  })
}

test "each player has a key of their own, which nobody else is told" with scenarios {
  with_server(() => {
    attic = start_game()
    keys = attic.keys()
    close("bob")
    _ = send("phone", attic.rejoin_line(1))
    later = send("ann", "start") + send("ann", "look") + send("ann", "history")
    for key in keys {
      expect key.size == 32
      expect attic.heard.count(text => text.contains(key)) == 1 and not later.contains(key)
    }

    // A key is good only whole, and only in its own room.
    _ = send("zed", "join cellar zed")
    expect send("thief", "rejoin cellar {keys[0]}").ends_with(refused(:wrong_key))
    expect send("burglar", "rejoin attic {keys[0][..31]}").ends_with(refused(:wrong_key))
    expect receive("ann") == ""
  })
}

// The five start a game in the attic, one in the cellar, and then a second in the attic. Their
// connections' names begin with `prefix`.
fn keys_of_three_games(prefix: Str) -> List<Text> {
  var attic = start_game(prefix: "{prefix}attic")
  keys = attic.keys() + start_game(room_name: "cellar", prefix: "{prefix}cellar").keys()
  attic.play_to_end()
  attic.start_next_game()
  keys + attic.keys()
}

test "each game has new keys, which a restart doesn't repeat, and the old ones are wrong"
    with scenarios {
  with_server(() => {
    earlier = keys_of_three_games("earlier")
    scenarios.start([])
    keys = keys_of_three_games("")
    expect Set.of(keys).size == 15 and Set.of(earlier + keys).size == 30

    expect send("thief", "rejoin attic {keys[1]}").ends_with(refused(:wrong_key))
    expect send("burglar", "rejoin attic {keys[6]}").ends_with(refused(:wrong_key))
    expect receive("atticbob") == ""
    expect send("phone", "rejoin attic {keys[11]}").contains("bob is back.")
    expect receive("atticbob") == "! You have rejoined from another connection.\n"
  })
}

test "the last game's key still takes the seat of a player who has stayed" with scenarios {
  with_server(() => {
    attic = start_game()
    attic.play_to_end()
    catch_up()
    _ = receive("phone")

    expect send("phone", attic.rejoin_line(1))
      == "bob is back.\nHere: ann, bob, cy, di, ed. Anyone may type `start`.\n"
    expect receive("ann") == "bob is back.\n"
    replaced = write_bytes("bob", "", 1s)
    expect replaced.bytes() == "! You have rejoined from another connection.\n".bytes
    expect replaced.is_closed()
  })
}

test "when several rejoin one seat at once, one connection keeps it" with scenarios {
  with_server(() => {
    line = start_game().rejoin_line(1)
    devices = ["phone", "laptop", "tablet"]
    replies = simulate(only: [], () => tasks.map(devices, device => send(device, line)))
    expect receive("bob").ends_with("! You have rejoined from another connection.\n")

    kept = [0, 1, 2].filter(i => not (replies[i] + receive(devices[i])).contains("have rejoined"))
    expect kept.size == 1
    expect send(devices[kept[0]], "say me") == "<bob> me\n"
    expect receive("ann") == "{"bob is back.\n".repeat(3)}<bob> me\n"
  })
}

test "a player who has rejoined may stay silent, like any other" with scenarios {
  with_server(() => {
    _ = send("phone", start_game().rejoin_line(1))
    wait(11m)
    _ = receive("phone")
    expect send("phone", "history").contains("-- Night 1 --")
  })
}
