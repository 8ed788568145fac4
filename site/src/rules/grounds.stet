// What each reason for a step asserts, and so what has to be true for a hint to give it.
//
// Nothing here runs, and none of it is shared with the code that looks for steps.
import ./clues { Clues }
import ./knowledge { Knowledge, Reason, Step, is_forced }
import ./lattice { Line, Square, different_in }
import ./links { is_stiff }

// The line has a count, and that many of these squares are in it.
pub spec fn meets_count(squares: [Square], line: Line, clues: Clues) -> Bool {
  any count in clues.counts {
    count.line == line and count.braces == different_in(squares, line)
  }
}

// The squares that would have braces, or could still get them, if this one had one.
pub spec fn room_left(square: Square, clues: Clues, known: Knowledge) -> [Square] {
  braces = known.braces + [square]
  fills_row = meets_count(braces, square.row_line(), clues)
  fills_column = meets_count(braces, square.column_line(), clues)
  braces + known.open.filter(
    other => not (fills_row and other.row == square.row)
      and not (fills_column and other.column == square.column)
  )
}

// What the reason says about this square is true of what's known.
pub spec fn applies(reason: Reason, square: Square, clues: Clues, known: Knowledge) -> Bool {
  candidates = known.braces + known.open
  match reason {
    :line_full(line) => square.is_in(line) and meets_count(known.braces, line, clues)
    :line_short(line) => square.is_in(line) and meets_count(candidates, line, clues)
    :redundant => is_stiff(known.braces, square)
    :would_seize(mark) =>
      clues.floppy.has(mark) and is_stiff(known.braces + clues.stiff + [square], mark)
    :only_way(mark) =>
      clues.stiff.has(mark) and not is_stiff(candidates.filter(other => other != square), mark)
    :dead_end(mark) => clues.stiff.has(mark) and not is_stiff(room_left(square, clues, known), mark)
  }
}

pub spec fn settles_none(
  reason: Reason,
  squares: [Square],
  clues: Clues,
  known: Knowledge,
) -> Bool {
  every square in squares { not applies(reason, square, clues, known) }
}

// No single step decides any of these squares.
pub spec fn no_step_decides(squares: [Square], clues: Clues, known: Knowledge) -> Bool {
  every reason: Reason { settles_none(reason, squares, clues, known) }
}

// The step's reason is true of its squares. They're all that's open in a line, or else just one.
pub spec fn is_well_founded(step: Step, clues: Clues, known: Knowledge) -> Bool {
  (every square in step.squares {
    known.open.has(square) and applies(step.reason, square, clues, known)
  })
    and match step.reason {
      :line_full(line) | :line_short(line) =>
        step.squares == known.open.filter(square => square.is_in(line))
      else => step.squares.size == 1
    }
}

// What every search for a step promises: all the answers agree with the step, its reason is true,
// and it decides one of the squares that were asked about.
pub spec fn soundly_decides_one_of(
  among: [Square],
  step: Step,
  clues: Clues,
  known: Knowledge,
) -> Bool {
  is_forced(step, clues, known)
    and is_well_founded(step, clues, known)
    and any square in step.squares { among.has(square) }
}

// The step's mark settles this square too, and counts acorns as links only if the step has to.
pub spec fn is_settled_alike(square: Square, step: Step, clues: Clues, known: Knowledge) -> Bool {
  applies(step.reason, square, clues, known)
    and if step.reason is :would_seize(mark) and is_stiff(known.braces + [step.squares[0]], mark) {
      is_stiff(known.braces + [square], mark)
    }
}
