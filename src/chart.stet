// Draws the circle unrolled, with a column for each spot and a row for each apprentice.
import ./board { Board, Night }
import ./chalk { Hand }
import ./circle

const columns_per_group = 5

// Shows one night's promises, and where the spirit entered.
pub fn promises(board: Board, night: Night) -> Text {
  var rows = ruler(board)
  for seat, name in board.names {
    promise = night.promises[seat] else continue
    rows.push(row(board, name, "{promise}", spot => if promise.covers(spot) { "#" } else { "." }))
  }

  rows.push(row(board, "promised", "", spot => "{night.promised_layers(spot)}"))
  (rows + spirit_rows(board, night)).join("\n")
}

// Shows what was really drawn, with an x wherever a promise was broken.
pub fn drawings(board: Board, night: Night, hands: [Hand]) -> Text {
  var rows = ruler(board)
  for seat, name in board.names {
    promise = night.promises[seat] else continue
    marks = row(board, name, "{promise}", spot => {
      if hands[seat].drawn.has(spot) { "#" } else if promise.covers(spot) { "x" } else { "." }
    })

    rows.push("{marks}  held {hands[seat].chalk}")
  }

  rows.push(row(board, "drawn", "", spot => "{chalk.layers(hands, spot)}"))
  (rows + spirit_rows(board, night)).join("\n")
}

// A spot's number is read downward, tens above units.
fn ruler(board: Board) -> List<Text> {
  [
    row(board, "", "", spot => if spot < 10 { " " } else { "{spot / 10}" }),
    row(board, "spot", "", spot => "{spot % 10}"),
  ]
}

fn spirit_rows(board: Board, night: Night) -> List<Text> {
  some(:breached(stretch)) = night.outcome else return []
  [row(board, "spirit", "{stretch}", spot => if stretch.covers(spot) { "~" } else { " " })]
}

fn row(board: Board, label: Str, arc: Str, mark: fn(Int) -> Text) -> Text {
  label_width = board.names.map(name => name.size).max() else panic("a game has players")
  var text = "  {label.pad_end(max(label_width, "promised".size))} {arc.pad_start(5)} "
  for spot in circle.all_spots(board.circle_size()) {
    if spot % columns_per_group == 1 { text.add(" ") }
    text.add(mark(spot))
  }

  text.trim_end()
}
