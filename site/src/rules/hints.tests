import ./crossings { Numbered }
import ./helpers { names, squares }

fn hint_for(lesson: Int, braces: Str, crosses: Str = "") -> (Text, Piece, Reason?) {
  puzzle = Numbered { level: :lesson, number: lesson }.puzzle()
  sketch = Sketch { braces: squares(braces), crosses: squares(crosses) }
  hint = find_hint(puzzle, sketch) else panic("there's no hint")
  (names(hint.squares), hint.piece, hint.reason)
}

test "a hint doesn't repeat the crosses that the page has drawn" {
  expect hint_for(3, "A1 C1") == ("A2", :cross, :would_seize(squares("C2")[0]))
}

test "a wrong ant or cross comes before anything else, with its reason if one step shows it" {
  expect hint_for(3, "A1 C1 A2") == ("A2", :cross, :would_seize(squares("C2")[0]))
  expect hint_for(2, "A2 C2", crosses: "B1") == ("B1", :brace, :only_way(squares("B2")[0]))
  expect hint_for(3, "B3") == ("B3", :cross, none)
}

test "a wrong cross gets its reason, though an earlier line is short too" {
  column_b = squares("B1")[0].column_line()
  expect hint_for(1, "", crosses: "B1") == ("B1 B2 B3", :brace, :line_short(column_b))
}

test "from any bridge at all, following the hints reaches the answer" (
  crossing: Numbered,
  moves: List<(Square, Piece)>,
) {
  set_time_limit(2m)
  puzzle = crossing.puzzle()
  var sketch = Sketch {}
  for (square, piece) in moves {
    if puzzle.clues.has_room_at(square) { sketch.put(square, piece) }
  }

  for _ in puzzle.clues.lattice.squares() {
    hint = find_hint(puzzle, sketch) else break
    for square in hint.squares { sketch.put(square, hint.piece) }
  }

  expect puzzle.clues.faults(sketch.braces).is_empty()
}
