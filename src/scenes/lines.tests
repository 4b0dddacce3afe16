// Reading a player's line, and passing on what they say.
import server/scenarios { write_bytes }
import ../guide
import ./helpers { receive, refused, send, with_server }

test "a mistyped or overlong line is refused, and the connection stays open" with scenarios {
  with_server(() => {
    _ = receive("ann")
    expect send("ann", "dance") == refused(:unknown_command)
    expect send("ann", "say {"x".repeat(5000)}") == refused(:line_too_long)
    expect send("ann", "help") == "{guide.help}\n"
  })
}

test "a `rejoin` with a bad room name is refused, and so is a bare `say`" with scenarios {
  with_server(() => {
    _ = receive("ann")
    expect send("ann", "rejoin 2x abc") == refused(:bad_name)
    expect send("ann", "join attic ann").starts_with("ann joins. Here: ann.")
    expect send("ann", "say") == refused(:unknown_command)
  })
}

test "no part of an overlong line is taken for a command, however it arrives" with scenarios {
  (size, ending) = (each(509, 510, 1020, 100_000), each("\n", "\r\n"))
  is_split = each(false, true)
  with_server(() => {
    _ = receive("ann")
    if is_split {
      expect write_bytes("ann", " ".repeat(size), 200ms).bytes().is_empty()
    }

    padding = " ".repeat(if is_split { 0 } else { size })
    expect send("ann", "{padding}quit{ending}help") == "{refused(:line_too_long)}{guide.help}\n"
  })
}

test "players in a room hear each other, and nobody else does" with scenarios {
  with_server(() => {
    expect receive("ann") == "{guide.welcome}\n"
    expect send("ann", "say hello") == refused(:not_in_a_room)
    expect send("ann", "join attic ann").starts_with("ann joins. Here: ann.")
    expect send("ann", "join cellar ann") == refused(:in_a_room)
    _ = send("bob", "join attic bob")
    _ = send("cy", "join cellar cy")
    _ = receive("ann")

    expect send("bob", "say Hello!\r") == "<bob> Hello!\n"
    expect receive("ann") == "<bob> Hello!\n"
    expect receive("cy") == ""
  })
}

// Returns what Cy hears when Ann says that.
fn speech_heard(text: Str) -> Text {
  for name in ["ann", "bob", "cy"] { _ = send(name, "join attic {name}") }
  _ = send("ann", "say {text}")
  receive("cy")
}

test "padding can't make Ann's words pass for Bob's, or for the news" with scenarios {
  forgery = each("<bob> fine, I left 12 bare", "bob is ready.")
  with_server(() => {
    expect speech_heard("hm{" ".repeat(72)}{forgery}") == "<ann> hm\n<ann> {forgery}\n"
  })
}

test "a word that's too long for a line is broken between characters" with scenarios {
  cases: List<(Text, List<Int>)> = [("x", [74]), ("x", [74, 74, 12]), ("é", [37, 3])]
  (letter, counts) = each(cases)
  with_server(() => {
    expect speech_heard(letter.repeat(counts.sum()))
      == counts.map(count => "<ann> {letter.repeat(count)}\n").join("")
  })
}
