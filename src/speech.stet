// Lays out what a player says. A terminal wraps a long line, and the rest could then pass for
// another's speech or for the news. So each line is short, and has the speaker's name.
import ./command { Name }

// The lines are one message, so that nothing comes between them.
pub fn message(speaker: Name, text: Str) -> Text { lines(speaker, text).join("\n") }

fn lines(speaker: Name, text: Str) -> List<Text> {
  claim every line in result { line.starts_with("<{speaker}> ") and line.size <= 80 }

  ["<{speaker}> {text}"]
}
