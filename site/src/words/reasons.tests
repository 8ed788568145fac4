import ../rules/crossings { Crossing, Level }
import ../rules/hints { find_hint }
import ../rules/sketch { Sketch }

// Walks the trail from its square's row, and checks that it ends in that square's column.
fn is_unbroken(trail: Trail) -> Bool {
  var line = trail.square.row_line()
  for link in trail.chain {
    if not link.is_in(line) { return false }
    line = link.across(line)
  }

  line == trail.square.column_line()
}

fn check(hint: Hint, clues: Clues, sketch: Sketch) {
  remark = explain(hint, clues)
  if hint.reason is some(:line_full(line) | :line_short(line)) {
    expect remark.lines == [line]
    return
  }

  trail = remark.trail else panic("a hint about chains shows none")
  square = hint.squares[0]
  unbuilt = trail.chain.filter(link => not sketch.braces.has(link))
  expect is_unbroken(trail)
  match hint.reason {
    some(:would_seize(mark)) => {
      expect trail.square == mark
      expect unbuilt.filter(link => not clues.stiff.has(link)) == [square]
    }
    some(:only_way(mark)) => {
      expect trail.square == mark and unbuilt.has(square)
      expect unbuilt.all(link => clues.has_room_at(link) and not sketch.crosses.has(link))
    }
    some(:dead_end(mark)) => {
      expect trail.square == mark
      expect unbuilt.any(link => link != square and remark.lines.any(line => link.is_in(line)))
    }
    else => expect trail.square == square and unbuilt.is_empty()
  }
}

test "every hint shows the line or the chain that it relies on" {
  level = each(Level.all)
  for number in 1..=min(level.crossings, 25) {
    puzzle = Crossing { level, number }.puzzle()
    var sketch = Sketch {}
    while find_hint(puzzle, sketch) is some(hint) {
      check(hint, puzzle.clues, sketch)
      for square in hint.squares { sketch.put(square, hint.piece) }
    }
  }
}
