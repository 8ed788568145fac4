// Why a player can't get stuck where the solver didn't: a step that was there to be taken is still
// there for anyone who knows more, in whatever order they came to know it.
//
// Nothing here runs.
import ./clues { Clues, solves }
import ./grounds { applies, is_well_founded, meets_count, no_step_decides, room_left, settles_none }
import ./knowledge { Knowledge, Reason, Step, is_possible }
import ./lattice { Line, Square, different_in, part_counts_no_more }
import ./links { more_braces_hold_more }

// All that's known is right, and no step goes on from it.
pub spec fn is_standstill(known: Knowledge, answer: [Square], clues: Clues) -> Bool {
  is_possible(answer, clues, known)
    and (every square in known.open { clues.has_room_at(square) })
    and no_step_decides(known.open, clues, known)
}

pub spec fn knows_as_much(more: Knowledge, less: Knowledge) -> Bool {
  every square in more.open { less.open.has(square) }
}

// Someone who knows as much as a step starts from, and can go no further, has taken that step.
pub proof fn standstill_is_past(
  step: Step,
  less: Knowledge,
  more: Knowledge,
  answer: [Square],
  clues: Clues,
) {
  require is_possible(answer, clues, less) and is_well_founded(step, clues, less)
  require is_standstill(more, answer, clues) and knows_as_much(more, less)
  claim every square in step.squares { not more.open.has(square) } by {
    if more.open.has(square) {
      reason_lasts(step.reason, square, less, more, answer, clues)
      prove settles_none(:line_full(square.row_line()), more.open, clues, more)
      prove settles_none(:line_full(square.column_line()), more.open, clues, more)
    }
  }
}

// A reason still applies when more is known, unless one of the square's lines has filled up since.
proof fn reason_lasts(
  reason: Reason,
  square: Square,
  less: Knowledge,
  more: Knowledge,
  answer: [Square],
  clues: Clues,
) {
  require is_possible(answer, clues, less) and is_possible(answer, clues, more)
  require knows_as_much(more, less) and more.open.has(square)
  require applies(reason, square, clues, less)
  claim applies(reason, square, clues, more)
    or meets_count(more.braces, square.row_line(), clues)
    or meets_count(more.braces, square.column_line(), clues)

  prove every brace in less.braces { more.braces.has(brace) }

  (many, few) = (less.braces + less.open, more.braces + more.open)
  prove every other in few { many.has(other) }
  match reason {
    :line_full(line) => {
      part_counts_no_more(less.braces, more.braces, line)
      part_counts_no_more(more.braces, answer, line)
    }
    :line_short(line) => {
      part_counts_no_more(answer, few, line)
      part_counts_no_more(few, many, line)
    }
    :redundant => more_braces_hold_more(less.braces, more.braces, square)
    :would_seize(mark) => more_braces_hold_more(
      less.braces + clues.stiff + [square],
      more.braces + clues.stiff + [square],
      mark,
    )
    :only_way(mark) => more_braces_hold_more(
      few.filter(other => other != square),
      many.filter(other => other != square),
      mark,
    )
    :dead_end(mark) => if not meets_count(more.braces, square.row_line(), clues)
        and not meets_count(more.braces, square.column_line(), clues) {
      line_still_fills(square, square.row_line(), less.braces, more.braces, answer, clues)
      line_still_fills(square, square.column_line(), less.braces, more.braces, answer, clues)
      more_braces_hold_more(room_left(square, clues, more), room_left(square, clues, less), mark)
    }
  }
}

// A line that lacked one brace, and isn't full yet, has gained none.
proof fn line_still_fills(
  square: Square,
  line: Line,
  before: [Square],
  now: [Square],
  answer: [Square],
  clues: Clues,
) {
  require solves(answer, clues) and not meets_count(now, line, clues)
  require (every brace in before { now.has(brace) }) and every brace in now { answer.has(brace) }
  claim if meets_count(before + [square], line, clues) {
    meets_count(now + [square], line, clues) and every brace in now {
      if brace.is_in(line) { before.has(brace) }
    }
  }

  part_counts_no_more(before, now, line)
  part_counts_no_more(now, answer, line)
}
