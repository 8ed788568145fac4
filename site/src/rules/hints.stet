// Finds the player's next step, from wherever they have got to.
import ./clues { Clues, only_the_squares_matter, solves }
import ./grounds { applies, is_settled_alike, is_well_founded, no_step_decides }
import ./headway { is_standstill }
import ./knowledge { Knowledge, Reason, Step, is_possible }
import ./lattice { Square, count_in, different_in, new_squares_add_up }
import ./settling { widened }
import ./sketch { Piece, Sketch, agree_but_for, is_spent }
import ./solver { Puzzle, Tactic, next_step }

// Says to put a piece on some squares. Its reason follows from what's `known`, and is none only for
// a mistake that no single step shows up.
pub type Hint {
  pub readonly squares: List<Square>,
  pub readonly piece: Piece,
  pub readonly reason: Reason?,
  pub readonly clues: Clues,
  pub readonly known: Knowledge,
}
  claim not @squares.is_empty()
  claim any answer: List<Square> { is_possible(answer, @clues, @known) }
  // Its reason is true of each of its squares, even once it has been narrowed to fewer.
  claim if @reason is some(reason) {
    (every square in @squares {
      @known.open.has(square) and applies(reason, square, @clues, @known)
    }) and (reason is not :redundant or @squares.size == 1)
  }

spec fn is_mistake(square: Square, sketch: Sketch, puzzle: Puzzle) -> Bool {
  sketch.piece_at(square) is some(piece) and (piece == :brace) != puzzle.answer.has(square)
}

// The square has no piece, no mark and no faint cross.
spec fn is_open(square: Square, sketch: Sketch, clues: Clues) -> Bool {
  clues.has_room_at(square)
    and sketch.piece_at(square) is none
    and not is_spent(clues, sketch.braces, square)
}

pub fn find_hint(puzzle: Puzzle, sketch: Sketch) -> Hint? {
  spec has_mistake = any square: Square { is_mistake(square, sketch, puzzle) }

  // There's a hint for as long as the bridge is unfinished.
  claim result is not none or solves(sketch.braces, puzzle.clues)
  claim never panics
  claim terminates

  // It never asks for a piece that's there already, so following it always gets somewhere.
  claim if result is some(hint) {
    every square in hint.squares { sketch.piece_at(square) != hint.piece }
  }

  // A hint never leads the player astray, even if their bridge has mistakes.
  claim if result is some(hint) {
    not hint.squares.is_empty()
      and every square in hint.squares { puzzle.answer.has(square) == (hint.piece == :brace) }
  }

  // It reasons from just the player's right ants, and from no square that's rightly crossed off.
  claim if result is some(hint) {
    every square: Square {
      piece = sketch.piece_at(square)
      is_braced = puzzle.answer.has(square)
      hint.known.braces.has(square) == (piece == :brace and is_braced)
        and if piece == :cross and not is_braced { not hint.known.open.has(square) }
    }
  }

  // Its reason is true of what's known, and is a reason for that piece and not for the other.
  claim if result is some(hint) and hint.reason is some(reason) {
    (every square in hint.squares { applies(reason, square, puzzle.clues, hint.known) })
      and (hint.piece == :brace) == (reason is :line_short(_) | :only_way(_))
  }

  // A hint about a mistake, a count or a redundant ant is a single one of the solver's steps.
  claim if result is some(hint) and hint.reason is some(reason) {
    if has_mistake or reason is :line_full(_) | :line_short(_) | :redundant {
      is_well_founded(Step { reason, squares: hint.squares }, puzzle.clues, hint.known)
    }
  }

  // With no mistake, it goes by the bridge as the player sees it.
  claim if result is some(hint) and not has_mistake {
    hint.known.braces == sketch.braces and every square: Square {
      hint.known.open.has(square) == is_open(square, sketch, puzzle.clues)
    }
  }

  // It then takes the solver's next step. If that rests on a mark, it has every open square that
  // the mark settles in the same way, and no other.
  claim if result is some(hint) and not has_mistake {
    next_step(puzzle.clues, hint.known, hint.known.open, Tactic.all) is some(step)
      and hint.reason == step.reason
      and if step.reason is :would_seize(_) | :only_way(_) | :dead_end(_) {
        every square: Square {
          hint.squares.has(square)
            == (is_open(square, sketch, puzzle.clues)
              and is_settled_alike(square, step, puzzle.clues, hint.known))
        }
      }
  }

  // A short line lacks as many ants as the hint has squares.
  claim if result is some(hint) and hint.reason is some(:line_short(line)) {
    any count in puzzle.clues.counts {
      count.line == line
        and count.braces == different_in(hint.known.braces, line) + hint.squares.size
    }
  } by {
    if result is some(hint) and hint.reason is some(:line_short(line)) {
      new_squares_add_up(hint.known.braces, hint.known.open, line)
    }
  }

  // It takes a square to be empty only if the player can see that it is.
  claim if result is some(hint) {
    every square: Square {
      is_ruled_out = not puzzle.clues.has_room_at(square)
        or sketch.crosses.has(square)
        or is_spent(puzzle.clues, hint.known.braces, square)
      hint.known.braces.has(square) or hint.known.open.has(square) or is_ruled_out
    }
  }

  claim if result is some(hint) {
    hint.clues == puzzle.clues and is_possible(puzzle.answer, puzzle.clues, hint.known)
  }

  // A mistake comes before anything else.
  claim if has_mistake {
    result is some(hint) and any square in hint.squares { is_mistake(square, sketch, puzzle) }
  }

  // It goes without a reason only to name a mistake, when no single step shows up any of them.
  claim if result is some(hint) and hint.reason is none {
    hint.squares.size == 1
      and is_mistake(hint.squares[0], sketch, puzzle)
      and no_step_decides(
        hint.known.open.filter(square => is_mistake(square, sketch, puzzle)),
        puzzle.clues,
        hint.known,
      )
  }

  // No mistake escapes that by being left out of what's open.
  claim if result is some(hint) {
    every square: Square {
      if is_mistake(square, sketch, puzzle) and puzzle.clues.has_room_at(square) {
        hint.known.open.has(square)
      }
    }
  }

  mistakes = sketch.braces.filter(brace => not puzzle.answer.has(brace))
    + sketch.crosses.filter(cross => puzzle.answer.has(cross) and not sketch.braces.has(cross))
  prove every square: Square { mistakes.has(square) == is_mistake(square, sketch, puzzle) }
  known = rightly_known(puzzle, sketch, mistakes)
  prove mistakes.is_empty() == not has_mistake
  prove if mistakes.is_empty() { known.braces == sketch.braces }
  wanted = known.open.filter(square => mistakes.is_empty() or mistakes.has(square))
  prove if mistakes.is_empty() { wanted == known.open }
  if next_step(puzzle.clues, known, wanted, Tactic.all) is some(step) {
    whole = if mistakes.is_empty() { widened(step, puzzle.clues, known) } else { step }
    return explained(whole, puzzle.clues, known)
  }

  mistake = mistakes.first() else {
    prove is_standstill(known, puzzle.answer, puzzle.clues)
    proof only_the_squares_matter(puzzle.answer, sketch.braces, puzzle.clues)
    return none
  }

  Hint {
    squares: [mistake],
    piece: if puzzle.answer.has(mistake) { :brace } else { :cross },
    reason: none,
    clues: puzzle.clues,
    known,
  }
}

// What's left of a hint that was given for the bridge as it was `before`. It stands until it has
// been carried out, the mistake that it names has gone, it would hide the warning for an ant that
// it ruled out, or something else has changed.
pub fn Hint.remainder(self, before: Sketch, now: Sketch, has_warning: Bool) -> Hint? {
  spec is_defied = @piece == :cross and any square in @squares {
    now.piece_at(square) == :brace and before.piece_at(square) != :brace
  }

  // It never hides a warning once a square that it rules out has gained an ant.
  claim if is_defied and has_warning { result is none }

  // It gives the same advice, for just the squares where that's still to be followed.
  claim if result is some(hint) {
    identical(hint, Hint { ..self, squares: hint.squares })
      and not hint.squares.is_empty()
      and every square: Square {
        hint.squares.has(square) == (@squares.has(square) and now.piece_at(square) != @piece)
      }
  }

  // A piece that it calls a mistake is on the bridge.
  claim if result is some(hint) and hint.reason is none {
    every square in hint.squares { now.piece_at(square) is some(piece) and piece != hint.piece }
  }

  // The pieces that it reasons from haven't moved.
  claim if result is not none {
    every square: Square {
      @squares.has(square) or now.piece_at(square) == before.piece_at(square)
    }
  }

  // It otherwise stays while there's something left to do, whatever is done on its own squares.
  claim if agree_but_for(@squares, before, now)
      and not (is_defied and has_warning)
      and any square in @squares { now.piece_at(square) != @piece } {
    result is not none
      or (@reason is none and any square in @squares { now.piece_at(square) is none })
  }

  left = @squares.filter(square => now.piece_at(square) != @piece)
  is_taken_back = @reason is none and left.any(square => now.piece_at(square) is none)
  is_stale = now.without(@squares) != before.without(@squares)
  has_new_ant = left.any(square => now.braces.has(square) and not before.braces.has(square))
  if left.is_empty() or is_taken_back or is_stale or (has_new_ant and has_warning) { return none }
  Hint { ..self, squares: left }
}

// The squares to choose among, since a mark rules each of them out for a reason of its own.
pub fn Hint.choices(self) -> List<Square> {
  if @reason is some(:would_seize(_) | :dead_end(_)) and @squares.size > 1 { @squares } else { [] }
}

// The square that it explains.
pub fn Hint.example(self, chosen: Square?) -> Square {
  claim @squares.has(result)
  claim every square in @squares {
    if chosen == square { result == square }
  }

  claim result == chosen or result == @squares[0]

  @squares.first_where(square => square == chosen) else @squares[0]
}

fn explained(step: Step, clues: Clues, known: Knowledge) -> Hint {
  proved require not step.squares.is_empty()
  proved require step.reason is not :redundant or step.squares.size == 1
  proved require every square in step.squares {
    known.open.has(square) and applies(step.reason, square, clues, known)
  }

  proved require any answer: List<Square> { is_possible(answer, clues, known) }

  Hint {
    squares: step.squares,
    piece: if step.places_braces() { :brace } else { :cross },
    reason: step.reason,
    clues,
    known,
  }
}

// All that's right on the player's bridge, including the crosses that the page draws for them.
fn rightly_known(puzzle: Puzzle, sketch: Sketch, mistakes: [Square]) -> Knowledge {
  claim is_possible(puzzle.answer, puzzle.clues, result)
  claim result.braces == sketch.braces.filter(brace => puzzle.answer.has(brace))
  claim every square: Square {
    is_crossed = (sketch.crosses.has(square) and not puzzle.answer.has(square))
      or is_spent(puzzle.clues, result.braces, square)
    result.open.has(square)
      == (puzzle.clues.has_room_at(square)
        and not result.braces.has(square)
        and (mistakes.has(square) or not is_crossed))
  }

  clues = puzzle.clues
  braces = sketch.braces.filter(brace => puzzle.answer.has(brace))
  var open = clues.lattice.squares().filter(square => {
    is_crossed = (sketch.crosses.has(square) and not puzzle.answer.has(square))
      or is_spent(clues, braces, square)
    clues.has_room_at(square) and (mistakes.has(square) or not is_crossed)
  })

  // The tactics take the first square that they can decide. So the squares go first whose lines
  // are nearest to being forced.
  candidates = braces + open
  spec unsorted = open
  open.sort_by(square => slack(clues, candidates, square))
  prove every square: Square { open.has(square) == unsorted.has(square) }
  Knowledge.partway(braces, open)
}

// How many more squares have to be ruled out before the count of this one's row, or of its column,
// forces the rest.
fn slack(clues: Clues, candidates: [Square], square: Square) -> Int {
  (row, column) = (square.row_line(), square.column_line())
  min(
    count_in(candidates, row) - (clues.count_for(row) else 0),
    count_in(candidates, column) - (clues.count_for(column) else 0),
  )
}
