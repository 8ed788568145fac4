// Widens a step that rests on a mark to all that the mark settles in the same way.
//
// Only hints do this. The solver's own steps stay as they are, since they fix every bridge's clues.
import ./clues { Clues }
import ./counting { room_after }
import ./grounds { applies, is_settled_alike, is_well_founded, room_left }
import ./groups { Groups }
import ./knowledge { Knowledge, Step, is_forced, is_possible }
import ./lattice { Square, all_but, part_counts_no_more }
import ./links { links_carry_over, more_braces_hold_more }

// Each square is judged by what's `known`, and not by what the others would add to that. They come
// in reading order.
pub fn widened(step: Step, clues: Clues, known: Knowledge) -> Step {
  proved require is_forced(step, clues, known) and is_well_founded(step, clues, known)
  claim result.reason == step.reason and is_forced(result, clues, known)
  claim if step.reason is :line_full(_) | :line_short(_) | :redundant {
    result == step
  } else {
    every square: Square {
      result.squares.has(square)
        == (known.open.has(square) and is_settled_alike(square, step, clues, known))
    }
  }

  claim every square in step.squares { result.squares.has(square) }

  if not step.reason.is_about_a_mark() { return step }
  var squares = List<Square>()
  for at, square in known.open {
    invariant every other: Square {
      squares.has(other)
        == (known.open[..at].has(other) and is_settled_alike(other, step, clues, known))
    }

    invariant every answer: List<Square> {
      if is_possible(answer, clues, known) {
        every other in squares { answer.has(other) == step.places_braces() }
      }
    }

    if is_settled_too(square, step, clues, known) { squares.push(square) }
  }

  spec unsorted = squares
  squares.sort_by(square => (square.row, square.column))
  prove every square: Square { squares.has(square) == unsorted.has(square) }

  // The step's own square is always among them.
  prove squares.has(step.squares[0])
  Step { reason: step.reason, squares }
}

fn is_settled_too(square: Square, step: Step, clues: Clues, known: Knowledge) -> Bool {
  proved require step.reason.is_about_a_mark() and is_well_founded(step, clues, known)
  claim result == is_settled_alike(square, step, clues, known)
  claim every answer: List<Square> {
    if result and is_possible(answer, clues, known) { answer.has(square) == step.places_braces() }
  } by {
    if is_possible(answer, clues, known) and result {
      answer_agrees(answer, square, step, clues, known)
    }
  }

  match step.reason {
    :would_seize(mark) => {
      needs_acorns = not Groups(known.braces + [step.squares[0]]).holds(mark)
      links = if needs_acorns { known.braces + clues.stiff } else { known.braces }
      proof more_braces_hold_more(links + [square], known.braces + clues.stiff + [square], mark)
      Groups(links + [square]).holds(mark)
    }
    :only_way(mark) => not Groups(all_but(known.braces + known.open, square)).holds(mark)
    :dead_end(mark) => not Groups(room_after(clues, known, square)).holds(mark)
    :line_full(_) | :line_short(_) | :redundant => false
  }
}

// An answer that went against the step on this square would get the mark wrong.
proof fn answer_agrees(
  answer: [Square],
  square: Square,
  step: Step,
  clues: Clues,
  known: Knowledge,
) {
  require step.reason.is_about_a_mark() and applies(step.reason, square, clues, known)
  require is_possible(answer, clues, known)
  claim answer.has(square) == step.places_braces()

  if answer.has(square) != step.places_braces() {
    match step.reason {
      :would_seize(mark) => links_carry_over(known.braces + clues.stiff + [square], answer, mark)
      :only_way(mark) => more_braces_hold_more(
        answer,
        (known.braces + known.open).filter(other => other != square),
        mark,
      )
      :dead_end(mark) => {
        part_counts_no_more(known.braces + [square], answer, square.row_line())
        part_counts_no_more(known.braces + [square], answer, square.column_line())
        more_braces_hold_more(answer, room_left(square, clues, known), mark)
      }
      else => {}
    }
  }
}
