// These tests run the real main on a simulated network and clock.
import tasks
import server/scenarios { checkpoint, close, send_sigterm, wait, write_bytes }
import ./scenes/helpers { receive, refused, send, with_server }

test "quitting or dropping the connection frees the name" with scenarios {
  with_server(() => {
    for name in ["ann", "bob", "cy"] { _ = send(name, "join attic {name}") }
    _ = receive("ann")
    expect send("other", "join attic bob").ends_with(refused(:name_taken))

    expect write_bytes("bob", "quit\n", 1s).is_closed()
    close("cy")
    expect receive("ann") == "bob leaves.\ncy leaves.\n"
    expect send("other", "join attic bob").starts_with("bob joins. Here: ann, bob.")
  })
}

test "when nine join at once, eight get in" with scenarios {
  with_server(() => {
    replies = simulate(only: [], () => tasks.map_index(9, i => send("p{i}", "join attic p{i}")))
    expect replies.count(reply => reply.ends_with(refused(:room_full))) == 1
  })
}

test "a silent connection is dropped, unless it's in a room" with scenarios {
  with_server(() => {
    _ = receive("lurker")
    _ = send("ann", "join attic ann")
    wait(11m)
    expect receive("lurker") == "! You were silent for too long.\n"
    expect send("ann", "say still here") == "<ann> still here\n"
  })
}

test "a shutdown tells the players, and doesn't wait for them" with scenarios {
  with_server(() => {
    _ = send("ann", "join attic ann")
    since = checkpoint()
    send_sigterm()
    expect since.exit_codes() == [0]
    expect checkpoint().at - since.at < 4000
    expect receive("ann") == "! The server is shutting down.\n"
  })
}
