// Widens a step that rests on a mark to all that the mark settles in the same way.
//
// Only hints do this. The solver's own steps stay as they are, since they fix every bridge's clues.
import ./clues { Clues }
import ./counting { room_after }
import ./groups { Groups }
import ./knowledge { Knowledge, Step }
import ./lattice { Square, all_but }

// Each square is judged by what's `known`, and not by what the others would add to that. They come
// in reading order.
pub fn widened(step: Step, clues: Clues, known: Knowledge) -> Step {
  if not step.reason.is_about_a_mark() { return step }
  squares = known.open.filter(square => is_settled_too(square, step, clues, known))
  Step { reason: step.reason, squares: squares.sorted_by(square => (square.row, square.column)) }
}

fn is_settled_too(square: Square, step: Step, clues: Clues, known: Knowledge) -> Bool {
  match step.reason {
    :would_seize(mark) => {
      needs_acorns = not Groups(known.braces + [step.squares[0]]).holds(mark)
      links = if needs_acorns { known.braces + clues.stiff } else { known.braces }
      Groups(links + [square]).holds(mark)
    }
    :only_way(mark) => not Groups(all_but(known.braces + known.open, square)).holds(mark)
    :dead_end(mark) => not Groups(room_after(clues, known, square)).holds(mark)
    :line_full(_) | :line_short(_) | :redundant => false
  }
}
