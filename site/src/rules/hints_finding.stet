// Finds the player's next step, from wherever they have got to.
part of hints

pub fn find_hint(puzzle: Puzzle, sketch: Sketch) -> Hint? {
  spec has_mistake = any square: Square { is_mistake(square, sketch, puzzle) }

  // There's a hint for as long as the bridge is unfinished.
  claim result is not none or solves(sketch.braces, puzzle.clues)
  claim never panics
  claim terminates

  // Whichever hint it is, it can be trusted.
  claim if result is some(hint) { gives_right_advice(hint, sketch, puzzle) }
  claim if result is some(hint) { goes_by_the_right_pieces(hint, sketch, puzzle) }
  claim if result is some(hint) { gives_a_true_reason(hint, puzzle.clues) } by {
    if result is some(hint) and hint.reason is some(:line_short(line)) {
      new_squares_add_up(hint.known.braces, hint.known.open, line)
    }
  }

  // A mistake comes before anything else.
  claim if has_mistake {
    result is some(hint) and points_out_a_mistake(hint, sketch, puzzle)
  }

  claim if result is some(hint) and not has_mistake { takes_the_next_step(hint, sketch, puzzle) }

  mistakes = sketch.braces.filter(brace => not puzzle.answer.has(brace))
    + sketch.crosses.filter(cross => puzzle.answer.has(cross) and not sketch.braces.has(cross))
  prove every square: Square { mistakes.has(square) == is_mistake(square, sketch, puzzle) }
  known = rightly_known(puzzle, sketch, mistakes)
  prove mistakes.is_empty() == not has_mistake
  prove if mistakes.is_empty() { known.braces == sketch.braces }
  wanted = known.open.filter(square => mistakes.is_empty() or mistakes.has(square))
  prove if mistakes.is_empty() { wanted == known.open }
  if next_step(puzzle.clues, known, wanted, Tactic.all) is some(step) {
    whole = if mistakes.is_empty() { widened(step, puzzle.clues, known) } else { step }
    return explained(whole, puzzle.clues, known)
  }

  mistake = mistakes.first() else {
    prove is_standstill(known, puzzle.answer, puzzle.clues)
    proof only_the_squares_matter(puzzle.answer, sketch.braces, puzzle.clues)
    return none
  }

  Hint {
    squares: [mistake],
    piece: if puzzle.answer.has(mistake) { :brace } else { :cross },
    reason: none,
    clues: puzzle.clues,
    known,
  }
}

fn explained(step: Step, clues: Clues, known: Knowledge) -> Hint {
  proved require not step.squares.is_empty()
  proved require step.reason is not :redundant or step.squares.size == 1
  proved require every square in step.squares {
    known.open.has(square) and applies(step.reason, square, clues, known)
  }

  proved require any answer: List<Square> { is_possible(answer, clues, known) }

  Hint {
    squares: step.squares,
    piece: if step.places_braces() { :brace } else { :cross },
    reason: step.reason,
    clues,
    known,
  }
}

// All that's right on the player's bridge, including the crosses that the page draws for them.
fn rightly_known(puzzle: Puzzle, sketch: Sketch, mistakes: [Square]) -> Knowledge {
  claim is_possible(puzzle.answer, puzzle.clues, result)
  claim result.braces == sketch.braces.filter(brace => puzzle.answer.has(brace))
  claim every square: Square {
    is_crossed = (sketch.crosses.has(square) and not puzzle.answer.has(square))
      or is_spent(puzzle.clues, result.braces, square)
    result.open.has(square)
      == (puzzle.clues.has_room_at(square)
        and not result.braces.has(square)
        and (mistakes.has(square) or not is_crossed))
  }

  clues = puzzle.clues
  braces = sketch.braces.filter(brace => puzzle.answer.has(brace))
  var open = clues.lattice.squares().filter(square => {
    is_crossed = (sketch.crosses.has(square) and not puzzle.answer.has(square))
      or is_spent(clues, braces, square)
    clues.has_room_at(square) and (mistakes.has(square) or not is_crossed)
  })

  // The tactics take the first square that they can decide. So the squares go first whose lines
  // are nearest to being forced.
  candidates = braces + open
  spec unsorted = open
  open.sort_by(square => slack(clues, candidates, square))
  prove every square: Square { open.has(square) == unsorted.has(square) }
  Knowledge.partway(braces, open)
}

// How many more squares have to be ruled out before the count of this one's row, or of its column,
// forces the rest.
fn slack(clues: Clues, candidates: [Square], square: Square) -> Int {
  (row, column) = (square.row_line(), square.column_line())
  min(
    count_in(candidates, row) - (clues.count_for(row) else 0),
    count_in(candidates, column) - (clues.count_for(column) else 0),
  )
}

// The rest of this file says what `find_hint`'s claims mean, in their order.

spec fn is_mistake(square: Square, sketch: Sketch, puzzle: Puzzle) -> Bool {
  sketch.piece_at(square) is some(piece) and (piece == :brace) != puzzle.answer.has(square)
}

// The square has no piece, no mark and no faint cross.
spec fn is_open(square: Square, sketch: Sketch, clues: Clues) -> Bool {
  clues.has_room_at(square)
    and sketch.piece_at(square) is none
    and not is_spent(clues, sketch.braces, square)
}

// It never leads the player astray, even if their bridge has mistakes. Nor does it ask for a piece
// that's there already, so following it always gets somewhere.
spec fn gives_right_advice(hint: Hint, sketch: Sketch, puzzle: Puzzle) -> Bool {
  every square in hint.squares {
    puzzle.answer.has(square) == (hint.piece == :brace) and sketch.piece_at(square) != hint.piece
  }
}

// It reasons from just the clues and the player's right ants, and from no square that's rightly
// crossed off. It takes a square to be empty only if the player can see that it is, and no mistake
// escapes by being left out of what's open.
spec fn goes_by_the_right_pieces(hint: Hint, sketch: Sketch, puzzle: Puzzle) -> Bool {
  (clues, known) = (puzzle.clues, hint.known)
  hint.clues == clues and is_possible(puzzle.answer, clues, known) and every square: Square {
    (piece, is_braced) = (sketch.piece_at(square), puzzle.answer.has(square))
    looks_empty = not clues.has_room_at(square)
      or sketch.crosses.has(square)
      or is_spent(clues, known.braces, square)
    known.braces.has(square) == (piece == :brace and is_braced)
      and (if piece == :cross and not is_braced { not known.open.has(square) })
      and (known.braces.has(square) or known.open.has(square) or looks_empty)
      and (if is_mistake(square, sketch, puzzle) and clues.has_room_at(square) {
        known.open.has(square)
      })
  }
}

// Its reason is true of what's known, and is a reason for that piece and not for the other. One
// about a count or a redundant ant is a single one of the solver's steps, and a short line lacks as
// many ants as the hint has squares.
spec fn gives_a_true_reason(hint: Hint, clues: Clues) -> Bool {
  reason = hint.reason else return true
  (every square in hint.squares { applies(reason, square, clues, hint.known) })
    and (hint.piece == :brace) == (reason is :line_short(_) | :only_way(_))
    and (if reason is :line_full(_) | :line_short(_) | :redundant {
      is_well_founded(Step { reason, squares: hint.squares }, clues, hint.known)
    })
    and (if reason is :line_short(line) {
      any count in clues.counts {
        count.line == line
          and count.braces == different_in(hint.known.braces, line) + hint.squares.size
      }
    })
}

// It's a single step that shows up a mistake. It just names one, with no reason, only when no
// single step shows up any of them.
spec fn points_out_a_mistake(hint: Hint, sketch: Sketch, puzzle: Puzzle) -> Bool {
  (clues, known) = (puzzle.clues, hint.known)
  mistakes = known.open.filter(square => is_mistake(square, sketch, puzzle))
  (any square in hint.squares { is_mistake(square, sketch, puzzle) }) and match hint.reason {
    some(reason) => is_well_founded(Step { reason, squares: hint.squares }, clues, known)
    none => hint.squares.size == 1 and no_step_decides(mistakes, clues, known)
  }
}

// It goes by the bridge as the player sees it, and takes the solver's next step. If that rests on a
// mark, it has every open square that the mark settles in the same way, and no other.
spec fn takes_the_next_step(hint: Hint, sketch: Sketch, puzzle: Puzzle) -> Bool {
  (clues, known) = (puzzle.clues, hint.known)
  known.braces == sketch.braces
    and (every square: Square { known.open.has(square) == is_open(square, sketch, clues) })
    and next_step(clues, known, known.open, Tactic.all) is some(step)
    and hint.reason == step.reason
    and if step.reason is :would_seize(_) | :only_way(_) | :dead_end(_) {
      every square: Square {
        hint.squares.has(square)
          == (is_open(square, sketch, clues) and is_settled_alike(square, step, clues, known))
      }
    }
}
