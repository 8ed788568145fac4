// A hint, and what's true of every one. Its parts find one, keep it standing while the player
// moves, and pick the square that it explains. They're one module so that nothing else can make a
// Hint.
import ./clues { Clues, only_the_squares_matter, solves }
import ./grounds { applies, is_settled_alike, is_well_founded, no_step_decides }
import ./headway { is_standstill }
import ./knowledge { Knowledge, Reason, Step, is_possible }
import ./lattice { Square, count_in, different_in, new_squares_add_up }
import ./settling { widened }
import ./sketch { Piece, Sketch, agree_but_for, is_spent }
import ./solver { Puzzle, Tactic, next_step }

part hints_finding
part hints_standing
part hints_example

// Says to put a piece on some squares. Its reason follows from what's `known`, and is none only for
// a mistake that no single step shows up.
pub type Hint {
  pub readonly squares: List<Square>,
  pub readonly piece: Piece,
  pub readonly reason: Reason?,
  pub readonly clues: Clues,
  pub readonly known: Knowledge,
}
  claim not @squares.is_empty()
  claim any answer: List<Square> { is_possible(answer, @clues, @known) }
  // Its reason is true of each of its squares, even once it has been narrowed to fewer.
  claim if @reason is some(reason) {
    (every square in @squares {
      @known.open.has(square) and applies(reason, square, @clues, @known)
    }) and (reason is not :redundant or @squares.size == 1)
  }
