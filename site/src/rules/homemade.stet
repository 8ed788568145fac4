// The bridges that players make. Each goes by a code such as "x2-xx1-ooooao", which has the rows'
// counts, the columns' counts and the squares, and nothing of the answer.
import ./clues { Clues, Count, solves }
import ./draft { Draft, Length }
import ./lattice {
  Lattice, Line, Square, column_line, count_in, index_of, is_row, max_side, row_line,
}
import ./readiness { is_fit_to_share, is_ready }
import ./solver { Puzzle, Tactic }

pub type Homemade { pub readonly code: Text }
  claim @code.size <= 2 * (max_side + 1) + max_side * max_side
  claim puzzle_in(@code) is not none

// It's none unless some ready draft has this code.
pub fn Homemade.parse(code: Str) -> Homemade? {
  claim if result is some(homemade) { homemade.code == code }

  if puzzle_in(code) is none { none } else { Homemade { code } }
}

pub fn Homemade.from_draft(draft: Draft) -> Homemade? {
  claim (result is not none) == is_fit_to_share(draft)

  // Whoever opens it gets the maker's clues, and their one answer is the maker's ants.
  claim if result is some(homemade) {
    puzzle = homemade.puzzle()
    puzzle.clues == draft.clues()
      and every square: Square { puzzle.answer.has(square) == draft.ants.has(square) }
  }

  if not is_ready(draft) { return none }
  Homemade.parse(write_code(draft.clues()))
}

pub fn Homemade.puzzle(self) -> Puzzle {
  claim spells(@code, result.clues) and not result.answer.is_empty()

  puzzle_in(@code) else panic("the code was checked when it was read")
}

fn puzzle_in(code: Str) -> Puzzle? { solve_with_an_ant(try read_code(code)) }

fn solve_with_an_ant(clues: Clues) -> Puzzle? {
  claim if result is some(puzzle) { puzzle.clues == clues and not puzzle.answer.is_empty() }
  claim every draft: Draft {
    if draft.clues() == clues and is_fit_to_share(draft) { result is not none }
  }

  puzzle = try Puzzle.solve(clues, Tactic.all)
  prove every draft: Draft {
    if draft.clues() == clues and is_fit_to_share(draft) { puzzle.answer.has(draft.ants[0]) }
  } by {
    prove solves(draft.ants, puzzle.clues) and draft.ants.has(draft.ants[0])
  }

  if puzzle.answer.is_empty() { none } else { puzzle }
}

// The code has a letter for each row, each column and each square, and nothing else.
spec fn spells(code: Str, clues: Clues) -> Bool {
  (rows, some(rest)) = code.cut('-') else return false
  (columns, some(squares)) = rest.cut('-') else return false
  spells_counts(rows, columns, clues) and spells_marks(squares, clues)
}

spec fn spells_counts(rows: Str, columns: Str, clues: Clues) -> Bool {
  rows.size == clues.lattice.rows and columns.size == clues.lattice.columns and every line: Line {
    if clues.lattice.has_line(line) { letter_for(line, rows, columns) == count_letter(clues, line) }
  }
}

spec fn spells_marks(squares: Str, clues: Clues) -> Bool {
  squares.size == clues.lattice.rows * clues.lattice.columns
    and every at, square in clues.lattice.squares() { squares[at] == mark_letter(clues, square) }
}

fn write_code(clues: Clues) -> Text {
  proved require every count in clues.counts { 0 <= count.braces <= 9 }
  claim spells(result, clues)

  var rows = "", columns = "", squares = ""
  for row in 0..clues.lattice.rows { rows.push(count_letter(clues, row_line(row))) }
  for column in 0..clues.lattice.columns { columns.push(count_letter(clues, column_line(column))) }
  for square in clues.lattice.squares() { squares.push(mark_letter(clues, square)) }
  "{rows}-{columns}-{squares}"
}

fn count_letter(clues: Clues, line: Line) -> u8 {
  clues.count_for(line).map(braces => u8('0' + braces)) else 'x'
}

fn mark_letter(clues: Clues, square: Square) -> u8 {
  if clues.stiff.has(square) { 'a' } else if clues.floppy.has(square) { 'd' } else { 'o' }
}

fn read_code(code: Str) -> Clues? {
  claim if result is some(clues) { spells(code, clues) }
  claim every draft: Draft {
    if spells(code, draft.clues()) { result == draft.clues() }
  }

  (rows, some(rest)) = code.cut('-') else return none
  (columns, some(squares)) = rest.cut('-') else return none
  lattice = Lattice { rows: try Length.of(rows.size), columns: try Length.of(columns.size) }
  counts = try read_counts(lattice, rows, columns)
  (stiff, floppy) = try read_marks(lattice, squares)
  Clues { lattice, counts, stiff, floppy }
}

fn read_counts(lattice: Lattice, rows: Str, columns: Str) -> List<Count>? {
  proved require rows.size == lattice.rows and columns.size == lattice.columns
  claim every clues: Clues {
    if clues.lattice == lattice and result == clues.counts { spells_counts(rows, columns, clues) }
  }

  claim every draft: Draft {
    if spells_counts(rows, columns, draft.clues()) { result == draft.clues().counts }
  }

  shown = lattice.lines().filter(line => letter_for(line, rows, columns) != 'x')
  prove every draft: Draft {
    if spells_counts(rows, columns, draft.clues()) {
      shown == lattice.lines().filter(line => not draft.hidden.has(line)) and every line in shown {
        letter_for(line, rows, columns) == '0' + count_in(draft.ants, line)
      }
    }
  } by {
    prove draft.clues().lattice == lattice
    prove every line in lattice.lines() {
      letter_for(line, rows, columns)
        == if draft.hidden.has(line) { 'x' } else { '0' + count_in(draft.ants, line) }
    }
  }

  if not shown.all(line => letter_for(line, rows, columns).is_digit()) { return none }
  shown.map(line => Count { line, braces: Int(letter_for(line, rows, columns)) - '0' })
}

// Returns the acorns and the dewdrops.
fn read_marks(lattice: Lattice, letters: Str) -> (List<Square>, List<Square>)? {
  claim every clues: Clues {
    if clues.lattice == lattice and result == (clues.stiff, clues.floppy) {
      spells_marks(letters, clues)
    }
  }

  claim every draft: Draft {
    clues = draft.clues()
    if clues.lattice == lattice and spells_marks(letters, clues) {
      result == (clues.stiff, clues.floppy)
    }
  }

  squares = lattice.squares()
  if letters.size != squares.size or letters.bytes.any(letter => letter is not 'a' | 'd' | 'o') {
    return none
  }

  stiff = squares.filter(at => letters[at.row * lattice.columns + at.column] == 'a')
  floppy = squares.filter(at => letters[at.row * lattice.columns + at.column] == 'd')
  prove every draft: Draft {
    clues = draft.clues()
    if clues.lattice == lattice and spells_marks(letters, clues) {
      stiff == clues.stiff and floppy == clues.floppy
    }
  } by {
    clues = draft.clues()
    prove every at in squares {
      letters[at.row * lattice.columns + at.column] == mark_letter(clues, at)
    }

    prove stiff == squares.filter(square => clues.stiff.has(square))
    prove every at in squares {
      (letters[at.row * lattice.columns + at.column] == 'd') == clues.floppy.has(at)
    }
  }

  (stiff, floppy)
}

fn letter_for(line: Line, rows: Str, columns: Str) -> u8 {
  if is_row(line) { rows[index_of(line)] } else { columns[index_of(line)] }
}
