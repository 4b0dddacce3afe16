// Clients that send too fast, or read too slowly.
import tasks
import server/scenarios { checkpoint, close, wait, write_bytes, write_bytes_until }
import ../seat_key { key_in }
import ./helpers { five, receive, refused, send, start_game, with_server }

test "a flood of lines is slowed, and none is lost" with scenarios {
  with_server(() => {
    for name in ["ann", "bob"] { _ = send(name, "join attic {name}") }
    _ = receive("ann")
    began = checkpoint().at
    flood = write_bytes_until("ann", "say x\n".repeat(150), 30s, reply => {
      reply.bytes().size == "<ann> x\n".size * 150
    })

    expect flood.bytes() == "<ann> x\n".repeat(150).bytes
    expect 10_000 <= checkpoint().at - began < 11_000
  })
}

test "overlong lines are slowed like any others" with scenarios {
  with_server(() => {
    _ = receive("ann")
    replies = refused(:line_too_long).repeat(70)
    began = checkpoint().at
    flood = write_bytes_until("ann", "{"x".repeat(513)}\n".repeat(70), 30s, reply => {
      reply.bytes().size == replies.size
    })

    expect flood.bytes() == replies.bytes
    expect 2000 <= checkpoint().at - began < 3000
  })
}

test "a player can't knock the others off by rejoining for a fresh burst" with scenarios {
  with_server(() => {
    line = start_game().rejoin_line(4)
    burst = "say {"x".repeat(500)}\n".repeat(49)

    // Ann doesn't read for these few seconds.
    for device in 0..8 { _ = write_bytes("device{device}", "{line}\n{burst}", 200ms) }
    backlog = write_bytes_until("ann", "", 1s, reply => reply.is_closed())
    expect not backlog.is_closed()
    expect backlog.bytes().contains("ed is back.\n<ed> x")
  })
}

test "rejoining too soon is delayed and not refused, and slows nobody else" with scenarios {
  with_server(() => {
    line = "{start_game().rejoin_line(4)}\n"
    _ = write_bytes("ed", "say x\n".repeat(50), 1ms)
    _ = simulate(only: [], () => tasks.map_index(5, i => write_bytes("device{i}", line, 1ms)))
    wait(1s)
    expect receive("bob").count("ed is back.") == 5
    expect send("ann", "say y\n".repeat(40)).count("<ann> y") == 40
  })
}

type Arrival = stay | join | rejoin
type Noise = talk | promise | ready | hurry
type Departure = stay | quit | hang_up

// The last of eight players does all that they can to be heard, in a lobby or a game.
test "however a player connects, the room hears from them at no more than the pace" (
  is_in_game: Bool,
  visits: [(Arrival, Noise, Departure); 6],
) with scenarios {
  with_server(() => {
    for name in five + ["flo", "gus"] { _ = send(name, "join attic {name}") }
    began = checkpoint().at
    var device = "hal", heard_count = 0
    _ = send(device, "join attic hal")
    key = key_in(if is_in_game { send(device, "start") } else { "" }, "attic")
    expect (key is not none) == is_in_game
    _ = receive("ann")

    for index, visit in visits {
      (arrival, noise, departure) = visit
      if arrival != :stay { device = "device{index}" }
      var lines: Text = match arrival {
        :stay => ""
        :join => "join attic hal\n"
        :rejoin => "rejoin attic {key else "x"}\n"
      }

      // In a lobby, nothing but talk is heard.
      lines += match if is_in_game { noise } else { Noise.talk } {
        :talk => "say x\n".repeat(40)
        :promise => "promise 1-2\npromise 1-3\n".repeat(20)
        :ready => "ready\n".repeat(40)
        :hurry => "hurry\n".repeat(40)
      }

      if departure == :quit { lines += "quit\n" }
      reply = write_bytes(device, lines, 10ms)
      if departure == :hang_up and not reply.is_closed() { close(device) }

      heard_count += receive("ann")
        .lines()
        .count(line => line != "hal leaves." and not line.starts_with("hal is cut off"))
      expect heard_count <= 50 + (checkpoint().at - began) / 100
    }
  })
}

test "a player who stops reading holds nobody up, and is dropped" with scenarios {
  with_server(() => {
    for name in ["ann", "bob"] { _ = send(name, "join attic {name}") }
    speech = "x".repeat(500)
    lines = "<ann> {speech[..74]}\n".repeat(6) + "<ann> {speech[..56]}\n"
    for _ in 0..300 { expect send("ann", "say {speech}").contains(lines) }

    backlog = write_bytes_until("bob", "", 5s, reply => reply.is_closed())
    expect backlog.bytes().ends_with("! You fell too far behind.\n")
    expect receive("ann") == "bob leaves.\n"
  })
}

// Sends the lines, and then returns all that's heard in 15 seconds, reading it as it comes.
fn paste_and_listen(name: Str, lines: Str) -> Text {
  write_bytes_until(name, lines, 15s, reply => reply.is_closed()).bytes().utf8_lossy()
}

test "a player whose paste is being slowed goes on hearing the room" with scenarios {
  with_server(() => {
    _ = start_game()
    heard = tasks.map(five, name => {
      if name == "ann" { return paste_and_listen(name, "say hello\n".repeat(70)) }
      if name == "ed" { return paste_and_listen(name, "") }
      _ = tasks.sleep(500ms)
      paste_and_listen(name, "say {"x".repeat(500)}\n".repeat(45))
    })

    for text in heard {
      expect not text.contains("too far behind") and not text.contains("cut off")
      expect text.count("<ann> hello\n") == 70 and text.count("x") == 3 * 45 * 500
    }
  })
}

test "a connection that's being slowed is closed when its seat is taken back" with scenarios {
  with_server(() => {
    rejoin = start_game().rejoin_line(0)
    replies = tasks.map(["ann", "phone"], device => {
      if device == "ann" { return paste_and_listen(device, "dance\n".repeat(1000)) }
      _ = tasks.sleep(550ms)
      send(device, rejoin)
    })

    expect replies[0].ends_with("! You have rejoined from another connection.\n")
    expect replies[1].contains("ann is back.") and receive("bob") == "ann is back.\n"
  })
}

type Paste = speech | refused | blank | overlong
type Unfinished = nothing | line | overlong_line
type LineCount = Int where 0 <= it <= 40

table line_of(paste: Paste) -> Text {
  :speech   => "say hello\n"
  :refused  => "dance\n"
  :blank    => "\n"
  :overlong => "{"y".repeat(600)}\n"
}

table reply_to(paste: Paste) -> Text? {
  :speech   => "<ann> hello\n"
  :refused  => refused(:unknown_command)
  :blank    => none
  :overlong => refused(:line_too_long)
}

table start_of(unfinished: Unfinished) -> Text {
  :nothing       => ""
  :line          => "say hel"
  :overlong_line => "y".repeat(600)
}

// With a new connection, it's the seat's pace that slows Ann, and not the connection's.
test "whatever a player is in the middle of sending, they hear all that the room says" (
  pastes: [(Paste, LineCount); 3],
  unfinished: Unfinished,
  is_new_connection: Bool,
) with scenarios {
  with_server(() => {
    rejoin = start_game().rejoin_line(0)
    var device = "ann", lines = ""
    if is_new_connection {
      _ = write_bytes("ann", "look\n".repeat(50), 1ms)
      device = "phone"
      lines = "{rejoin}\n"
    }

    for (paste, count) in pastes { lines += line_of(paste).repeat(count) }
    heard = tasks.map(five[..4], name => {
      if name == "ann" {
        return paste_and_listen(device, lines + start_of(unfinished))
      }

      _ = tasks.sleep(550ms)
      paste_and_listen(name, "say {"z".repeat(500)}\n".repeat(45))
    })

    expect heard.all(text => not text.contains("too far behind") and text.count("z") == 67_500)
    for paste in Paste.all {
      reply = reply_to(paste) else continue
      expect heard[0].count(reply) == pastes.filter(sent => sent.0 == paste).sum(sent => sent.1)
    }
  })
}
