// The places on the bridge that can have the focus, and the keys that do the same on all of them.
import ../board
import ../rules/lattice {
  Index, Line, Square, column_line, index_of, is_row, label, row_line, squares_in,
}

pub type Stop = square(Square) | count(Line)

pub fn Stop.id(self) -> HtmlName {
  match self {
    :square(square) => "square-{square.row}-{square.column}"
    :count(line) => "count-{label(line)}"
  }
}

pub fn Stop.answer_key(self, event: KeyEvent, press: fn()) {
  if event.ctrl or event.meta or event.alt { return }
  match event.key {
    "ArrowUp" => move_focus(@neighbor(down: -1))
    "ArrowDown" => move_focus(@neighbor(down: 1))
    "ArrowLeft" => move_focus(@neighbor(right: -1))
    "ArrowRight" => move_focus(@neighbor(right: 1))
    "Enter" | " " => if not event.repeat { press() }
    else => return
  }

  event.prevent_default()
}

// What's one step away on the largest bridge. A row's count is at its left end, and a column's is
// at its top.
fn Stop.neighbor(self, down: Int = 0, right: Int = 0) -> Stop? {
  match self {
    :square(square) => {
      (row, column) = (square.row + down, square.column + right)
      if row < 0 { return :count(square.column_line()) }
      if column < 0 { return :count(square.row_line()) }
      :square(Square { row: try Index.of(row), column: try Index.of(column) })
    }
    :count(line) => {
      (inward, sideways) = if is_row(line) { (right, down) } else { (down, right) }
      if inward < 0 { return none }
      if inward > 0 { return :square(squares_in(line)[0]) }
      next = try Index.of(index_of(line) + sideways)
      :count(if is_row(line) { row_line(next) } else { column_line(next) })
    }
  }
}

// The focus stays on this bridge, and only a draft's counts can have it.
fn move_focus(to: Stop?) {
  stop = to else return
  is_there = match stop {
    :square(square) => board.clues.lattice.has(square)
    :count(line) => board.is_draft and board.clues.lattice.has_line(line)
  }

  if is_there { Window.focus(stop.id()) }
}
