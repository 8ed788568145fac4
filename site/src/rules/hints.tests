import random
import ./crossings { Level, Numbered }
import ./helpers { count_by_hand, is_stiff_by_flooding, names, random_draft, squares }
import ./homemade { Homemade }
import ./readiness { finish_clues }

fn hint_for(lesson: Int, braces: Str, crosses: Str = "") -> (Text, Piece, Reason?) {
  puzzle = Numbered { level: :lesson, number: lesson }.puzzle()
  sketch = Sketch { braces: squares(braces), crosses: squares(crosses) }
  hint = find_hint(puzzle, sketch) else panic("there's no hint")
  (names(hint.squares), hint.piece, hint.reason)
}

test "a hint doesn't repeat the crosses that the page has drawn" {
  expect hint_for(3, "A1 C1") == ("A2", :cross, :would_seize(squares("C2")[0]))
}

test "a wrong ant or cross comes before anything else, with its reason if one step shows it" {
  expect hint_for(3, "A1 C1 A2") == ("A2", :cross, :would_seize(squares("C2")[0]))
  expect hint_for(2, "A2 C2", crosses: "B1") == ("B1", :brace, :only_way(squares("B2")[0]))
  expect hint_for(3, "B3") == ("B3", :cross, none)
}

test "a wrong cross gets its reason, though an earlier line is short too" {
  column_b = squares("B1")[0].column_line()
  expect hint_for(1, "", crosses: "B1") == ("B1 B2 B3", :brace, :line_short(column_b))
}

test "from any bridge at all, following the hints reaches the answer" (
  crossing: Numbered,
  moves: List<(Square, Piece)>,
) {
  set_time_limit(2m)
  puzzle = crossing.puzzle()
  var sketch = Sketch {}
  for (square, piece) in moves {
    if puzzle.clues.has_room_at(square) { sketch.put(square, piece) }
  }

  for _ in puzzle.clues.lattice.squares() {
    hint = find_hint(puzzle, sketch) else break
    for square in hint.squares { sketch.put(square, hint.piece) }
  }

  expect puzzle.clues.faults(sketch.braces).is_empty()
}

fn is_in_a_full_line(square: Square, ants: [Square], clues: Clues) -> Bool {
  clues.counts.any(
    count => square.is_in(count.line) and count_by_hand(ants, count.line) == count.braces
  )
}

// What a mark settles on a bridge with no mistake, worked out from the pieces that a player sees.
fn settled_by_hand(reason: Reason, clues: Clues, sketch: Sketch) -> List<Square> {
  ants = sketch.braces
  open = clues.lattice.squares().filter(square => {
    clues.has_room_at(square)
      and sketch.piece_at(square) is none
      and not is_in_a_full_line(square, ants, clues)
  })

  match reason {
    :would_seize(mark) => {
      // Acorns are tried as links only when no ant would hold any dewdrop without them.
      is_plain = open.any(
        square => clues.floppy.any(dewdrop => is_stiff_by_flooding(ants + [square], dewdrop))
      )
      links = if is_plain { ants } else { ants + clues.stiff }
      open.filter(square => is_stiff_by_flooding(links + [square], mark))
    }
    :only_way(mark) => open.filter(
      square => not is_stiff_by_flooding(ants + open.filter(other => other != square), mark)
    )
    :dead_end(mark) => open.filter(square => {
      placed = ants + [square]
      room = open.filter(other => not is_in_a_full_line(other, placed, clues))
      not is_stiff_by_flooding(placed + room, mark)
    })
    else => panic("the reason rests on no mark")
  }
}

// Plays the bridge to its end, by hints that are followed in part and by right pieces at random.
fn check_the_marks_hints(puzzle: Puzzle, seed: Int) {
  clues = puzzle.clues
  room = clues.lattice.squares().filter(square => clues.has_room_at(square))
  var rng = random.new(seed), sketch = Sketch {}
  while find_hint(puzzle, sketch) is some(hint) {
    step = next_step(clues, hint.known, hint.known.open, Tactic.all) else panic("there's no step")
    expect hint.reason == step.reason and hint.squares.has(step.squares[0])
    if step.reason is :line_full(_) | :line_short(_) | :redundant {
      expect hint.squares == step.squares
    } else {
      expect names(hint.squares) == names(settled_by_hand(step.reason, clues, sketch))
    }

    (followed, guessed) = (1 + rng.below(hint.squares.size), rng.below(2))
    for square in rng.sample(hint.squares, followed) + rng.sample(room, guessed) {
      sketch.put(square, if puzzle.answer.has(square) { :brace } else { :cross })
    }
  }
}

test "a hint has every square that its mark settles in that way, and no other" {
  set_time_limit(2m)
  level = each(Level.all)
  for number in 1..=min(level.crossings, 100) {
    check_the_marks_hints(Numbered { level, number }.puzzle(), number)
  }
}

test "a homemade bridge's hint has every square that its mark settles, at any size" {
  (rows, columns) = each((2, 2), (2, 8), (7, 3), (8, 8))
  seed = each(0..10)
  homemade = Homemade.from_draft(finish_clues(random_draft(rows, columns, seed)))
  check_the_marks_hints(homemade?.puzzle() else panic("the draft isn't ready"), seed)
}
