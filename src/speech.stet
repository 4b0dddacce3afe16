// Lays out what a player says. A terminal wraps a long line, and the rest could then pass for
// another's speech or for the news. So each line is short, and has the speaker's name.
import ./command { Name }

const terminal_width = 80

// The lines are one message, so that nothing comes between them.
pub fn message(speaker: Name, text: Str) -> Text { lines(speaker, text).join("\n") }

fn lines(speaker: Name, text: Str) -> List<Text> {
  claim every line in result { line.starts_with("<{speaker}> ") and line.size <= 80 }

  label = "<{speaker}> "
  wrap(text, terminal_width - label.size).map(piece => label + piece)
}

fn wrap(text: Str, width: Size) -> List<Text> {
  require width >= 4  // Any one character has to fit.
  claim every piece in result { piece.size <= width }

  var pieces = List<Text>(), rest = text
  while rest.size > width {
    piece = first_piece(rest, width)
    pieces.push(piece)
    rest = rest[piece.size..].trim_start()
  }

  pieces + [rest]
}

// The space at a break isn't sent, so it may be just past the width.
fn first_piece(text: Str, width: Size) -> Str {
  space = text.bytes[..width + 1].find_last(' ') else return text.first_bytes(width)
  text[..space].trim_end()
}
