// The bridges that players make. Each goes by a code such as "x2-xx1-ooooao", which has the rows'
// counts, the columns' counts and the squares, and nothing of the answer.
import ./clues { Clues, Count, solves }
import ./draft { Draft, Length }
import ./lattice { Lattice, Line, Square, is_row, max_side }
import ./readiness { is_ready }
import ./solver { Puzzle, Tactic }

pub type Homemade { pub readonly code: Text }
  claim puzzle_in(@code) is not none

// It's none unless some ready draft has this code.
pub fn Homemade.parse(code: Str) -> Homemade? {
  claim if result is some(homemade) { homemade.code == code }

  if puzzle_in(code) is none { none } else { Homemade { code } }
}

pub fn Homemade.from_draft(draft: Draft) -> Homemade? {
  claim (result is not none) == is_ready(draft)

  // Whoever opens it gets the maker's clues, and their one answer is the maker's ants.
  claim if result is some(homemade) {
    puzzle = homemade.puzzle()
    puzzle.clues == draft.clues()
      and every square: Square { puzzle.answer.has(square) == draft.ants.has(square) }
  }

  if is_ready(draft) { Homemade { code: write_code(draft.clues()) } } else { none }
}

pub fn Homemade.puzzle(self) -> Puzzle {
  claim never panics

  puzzle_in(@code) else panic("the code was checked when it was read")
}

fn puzzle_in(code: Str) -> Puzzle? {
  puzzle = try Puzzle.solve(try read_code(code), Tactic.all)
  if puzzle.answer.is_empty() { none } else { puzzle }
}

fn write_code(clues: Clues) -> Text {
  var rows = "", columns = "", squares = ""
  for row in 0..clues.lattice.rows { rows.push(count_letter(clues, row)) }
  for column in 0..clues.lattice.columns { columns.push(count_letter(clues, max_side + column)) }
  for square in clues.lattice.squares() { squares.push(mark_letter(clues, square)) }
  "{rows}-{columns}-{squares}"
}

fn count_letter(clues: Clues, line: Line) -> u8 {
  clues.count_for(line).map(braces => u8('0' + braces)) else 'x'
}

fn mark_letter(clues: Clues, square: Square) -> u8 {
  if clues.stiff.has(square) { 'a' } else if clues.floppy.has(square) { 'd' } else { 'o' }
}

fn read_code(code: Str) -> Clues? {
  (rows, some(rest)) = code.cut('-') else return none
  (columns, some(squares)) = rest.cut('-') else return none
  lattice = Lattice { rows: try Length.of(rows.size), columns: try Length.of(columns.size) }
  if squares.size != rows.size * columns.size { return none }

  counts = lattice.lines().filter_map(line => {
    letter = if is_row(line) { rows[line] } else { columns[line - max_side] }
    Count { line, braces: try letter.to_digit(10) }
  })

  clues = Clues {
    lattice,
    counts,
    stiff: lattice.squares().filter(at => squares[at.row * columns.size + at.column] == 'a'),
    floppy: lattice.squares().filter(at => squares[at.row * columns.size + at.column] == 'd'),
  }

  // Any other letter would give the same clues a second name.
  if write_code(clues) == code { clues } else { none }
}
