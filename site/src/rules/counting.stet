// The steps that follow from one line's count.
import ./clues { Clues, Count, solves }
import ./grounds { meets_count, room_left, settles_none, soundly_decides_one_of }
import ./knowledge { Knowledge, Step, is_possible }
import ./lattice { Line, Square, count_in, part_counts_no_more }

pub fn find_full_line(clues: Clues, known: Knowledge, among: [Square]) -> Step? {
  proved require every square in among { known.open.has(square) }
  claim if result is some(step) { soundly_decides_one_of(among, step, clues, known) }
  claim if result is none {
    every line: Line { settles_none(:line_full(line), among, clues, known) }
  }

  for count in clues.counts {
    is_wanted = among.any(square => square.is_in(count.line))
    if is_wanted and count_in(known.braces, count.line) == count.braces {
      squares = known.open.filter(square => square.is_in(count.line))
      prove every answer: List<Square> {
        if is_possible(answer, clues, known) {
          every square in squares { not answer.has(square) }
        }
      } by {
        part_counts_no_more(known.braces, answer, count.line)
      }

      return Step { reason: :line_full(count.line), squares }
    }
  }

  none
}

pub fn find_short_line(clues: Clues, known: Knowledge, among: [Square]) -> Step? {
  proved require every square in among { known.open.has(square) }
  claim if result is some(step) { soundly_decides_one_of(among, step, clues, known) }
  claim if result is none {
    every line: Line { settles_none(:line_short(line), among, clues, known) }
  }

  candidates = known.braces + known.open
  for count in clues.counts {
    is_wanted = among.any(square => square.is_in(count.line))
    if is_wanted and count_in(candidates, count.line) == count.braces {
      squares = known.open.filter(square => square.is_in(count.line))
      prove every answer: List<Square> {
        if is_possible(answer, clues, known) {
          every square in squares { answer.has(square) }
        }
      } by {
        part_counts_no_more(answer, candidates, count.line)
      }

      return Step { reason: :line_short(count.line), squares }
    }
  }

  none
}

// The squares that could still end up with braces if this one had one. That leaves out the rest of
// its row and its column, if it would fill them.
pub fn room_after(clues: Clues, known: Knowledge, square: Square) -> List<Square> {
  claim result == room_left(square, clues, known)
  claim every answer: List<Square> {
    if is_possible(answer, clues, known) and answer.has(square) {
      every brace in answer { result.has(brace) }
    }
  }

  braces = known.braces + [square]
  (row, column) = (square.row_line(), square.column_line())
  (fills_row, fills_column) = (is_full(clues, braces, row), is_full(clues, braces, column))
  braces + known.open.filter(
    open => not (fills_row and open.is_in(row)) and not (fills_column and open.is_in(column))
  )
}

pub fn is_full(clues: Clues, braces: [Square], line: Line) -> Bool {
  claim result == meets_count(braces, line, clues)
  claim every answer: List<Square> {
    if result and solves(answer, clues) and (every brace in braces { answer.has(brace) }) {
      every brace in answer {
        if brace.is_in(line) { braces.has(brace) }
      }
    }
  }

  clues.counts.has(Count { line, braces: count_in(braces, line) })
}
