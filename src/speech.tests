type NameSize = Int where 1 <= it <= 12
type Letter = Int where 0 <= it < 5
type Count = Int where 0 <= it <= 90

// These take from one to four bytes, and the last is a space that a line can't break at.
const letters: List<Text> = ["x", "é", "語", "🐸", "\u{a0}"]

test "speech fills each line as far as it can, and loses only the spaces at a break" (
  name_size: NameSize,
  runs: List<(Letter, Count, Count)>,
) {
  speaker: Name = "a".repeat(name_size)
  width = 80 - "<{speaker}> ".size
  padded = runs.map(((letter, count, spaces)) => letters[letter].repeat(count) + " ".repeat(spaces))
  text = "<{padded.join("")}>"

  var rest = text[..]
  for line in message(speaker, text).split('\n') {
    said = line.strip_prefix("<{speaker}> ") else panic("a line has no name")
    expect line.size <= 80 and said != "" and said == said.trim()
    after = rest.strip_prefix(said) else panic("the words were changed")
    rest = after.trim_start()
    if after.starts_with(" ") {
      next_word = rest.cut(' ').0
      expect said.size + (after.size - rest.size) + next_word.size > width
    } else if after.char_list().first() is some(next) {
      expect not said.has(' ') and said.size + next.utf8_size() > width
    }
  }

  expect rest == ""
}
