// Starting and stopping the server, and getting into a room. The other scenes are in scenes/.
import tasks
import server/scenarios { checkpoint, close, run_command, send_sigterm, wait, write_bytes }
import ./scenes/helpers { receive, refused, send, with_server }

test "with a bad option, the server exits with 2 and doesn't listen" with scenarios {
  arguments = each("--listen 127.0.0.1:8090 --phase-time 0s", "", "--phase-time 90s")
  scenarios.run(main, autostart: false, () => {
    ended = run_command(arguments)
    expect ended.exit_code == 2 and not (ended.stdout + ended.stderr).contains("listening on")
  })
}

test "on a port that's in use, the server exits with 1 and doesn't say that it's listening"
    with scenarios {
  with_server(() => {
    ended = run_command("--listen 127.0.0.1:8090")
    expect ended.exit_code == 1 and not (ended.stdout + ended.stderr).contains("listening on")
  })
}

test "a shutdown tells the players, and doesn't wait for them" with scenarios {
  with_server(() => {
    _ = send("ann", "join attic ann")
    since = checkpoint()
    send_sigterm()
    expect since.exit_codes() == [0]
    expect checkpoint().at - since.at < 4000
    expect receive("ann") == "! The server is shutting down.\n"
  })
}

test "quitting or dropping the connection frees the name" with scenarios {
  with_server(() => {
    for name in ["ann", "bob", "cy"] { _ = send(name, "join attic {name}") }
    _ = receive("ann")
    expect send("other", "join attic bob").ends_with(refused(:name_taken))

    expect write_bytes("bob", "quit\n", 1s).is_closed()
    close("cy")
    expect receive("ann") == "bob leaves.\ncy leaves.\n"
    expect send("other", "join attic bob").starts_with("bob joins. Here: ann, bob.")
  })
}

test "when nine join at once, eight get in" with scenarios {
  with_server(() => {
    replies = simulate(only: [], () => tasks.map_index(9, i => send("p{i}", "join attic p{i}")))
    expect replies.count(reply => reply.ends_with(refused(:room_full))) == 1
  })
}

test "a silent connection is dropped, unless it's in a room" with scenarios {
  with_server(() => {
    _ = receive("lurker")
    _ = send("ann", "join attic ann")
    wait(11m)
    expect receive("lurker") == "! You were silent for too long.\n"
    expect send("ann", "say still here") == "<ann> still here\n"
  })
}
