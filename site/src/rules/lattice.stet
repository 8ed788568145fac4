// The rows, columns and squares of a bridge.
import json { Json }

pub const max_side = 8
pub const line_count = 2 * max_side

pub type Index = Int where 0 <= it < max_side
pub type Side = Int where 1 <= it <= max_side

// A line is a row or a column. The rules treat the two alike, so they share one numbering, in which
// the rows come first. Other files go between lines, rows and columns by the functions below.
pub type Line = Int where 0 <= it < line_count

pub data Square is Json { row: Index, column: Index }
pub data Lattice { rows: Side, columns: Side }

pub fn is_row(line: Line) -> Bool { line < max_side }

pub fn row_line(row: Index) -> Line { row }
pub fn column_line(column: Index) -> Line { max_side + column }

// Which row or which column it is, counting from 0.
pub fn index_of(line: Line) -> Index {
  if is_row(line) { line } else { line - max_side }
}

pub fn Square.row_line(self) -> Line { row_line(@row) }
pub fn Square.column_line(self) -> Line { column_line(@column) }

pub fn Square.is_in(self, line: Line) -> Bool { @row_line() == line or @column_line() == line }

// The line that crosses the given one at this square.
pub fn Square.across(self, line: Line) -> Line {
  if is_row(line) { @column_line() } else { @row_line() }
}

// The rules and the code are both written in terms of lines, so this says what they have to mean.
pub proof fn lines_are_rows_and_columns(square: Square, other: Square, line: Line) {
  claim is_row(square.row_line()) and not is_row(square.column_line())
  claim index_of(square.row_line()) == square.row
    and index_of(square.column_line()) == square.column
  claim other.is_in(square.row_line()) == (other.row == square.row)
  claim other.is_in(square.column_line()) == (other.column == square.column)
  claim square.is_in(line) == (line == square.row_line() or line == square.column_line())
  claim if square.is_in(line) {
    square.is_in(square.across(line)) and square.across(line) != line
  }
}

// The squares along a line, as far as the largest bridge goes.
pub fn squares_in(line: Line) -> List<Square> {
  claim every square: Square { result.has(square) == square.is_in(line) }
  claim result.all_distinct(square => square)

  if is_row(line) {
    List.filled_by(max_side, column => Square { row: index_of(line), column })
  } else {
    List.filled_by(max_side, row => Square { row, column: index_of(line) })
  }
}

// How many different squares of the list are in the line.
pub spec fn different_in(squares: [Square], line: Line) -> Int {
  last = squares.last() else return 0
  earlier = squares[..squares.size - 1]
  different_in(earlier, line) + if last.is_in(line) and not earlier.has(last) { 1 } else { 0 }
}

pub fn count_in(squares: [Square], line: Line) -> Int {
  claim result == different_in(squares, line) and 0 <= result <= max_side
  claim if squares.all_distinct(square => square) {
    result == squares.count(square => square.is_in(line))
  }

  along = squares_in(line)
  proof counting_along_agrees(along, squares, line)
  along.count(square => squares.has(square))
}

// Going along the line counts the same squares as going through the list does.
proof fn counting_along_agrees(along: [Square], squares: [Square], line: Line) {
  require along.all_distinct(square => square)
  require every square: Square { along.has(square) == square.is_in(line) }
  claim along.count(square => squares.has(square)) == different_in(squares, line)

  if squares.last() is some(last) {
    earlier = squares[..squares.size - 1]
    counting_along_agrees(along, earlier, line)
  }
}

// A part has no more squares in a line than the whole does, and as many only if it has them all.
pub proof fn part_counts_no_more(part: [Square], whole: [Square], line: Line) {
  require every square in part { whole.has(square) }
  claim different_in(part, line) <= different_in(whole, line)
  claim if different_in(part, line) == different_in(whole, line) {
    every square in whole {
      if square.is_in(line) { part.has(square) }
    }
  }

  counting_along_agrees(squares_in(line), part, line)
  counting_along_agrees(squares_in(line), whole, line)
}

pub proof fn new_squares_add_up(earlier: [Square], new: [Square], line: Line) {
  require new.all_distinct(square => square) and every square in new { not earlier.has(square) }
  claim different_in(earlier + new, line)
    == different_in(earlier, line) + new.filter(square => square.is_in(line)).size

  if new.size > 0 { new_squares_add_up(earlier, new[..new.size - 1], line) }
}

pub fn all_but(squares: [Square], left_out: Square) -> List<Square> {
  claim every square: Square {
    result.has(square) == (squares.has(square) and square != left_out)
  }

  squares.filter(square => square != left_out)
}

pub fn Lattice.has(self, square: Square) -> Bool { square.row < @rows and square.column < @columns }

// Every square, in reading order.
pub fn Lattice.squares(self) -> List<Square> {
  claim every square: Square { result.has(square) == @has(square) }
  claim result.all_distinct(square => square)
  claim result.size == @rows * @columns
  claim every at, square in result { at == square.row * @columns + square.column }

  var squares = List<Square>()
  for row in 0..@rows {
    invariant squares.all_distinct(square => square)
      and every square in squares { square.row < row }

    for column in 0..@columns { squares.push(Square { row, column }) }
  }

  squares
}

pub fn Lattice.has_line(self, line: Line) -> Bool {
  if is_row(line) { line < @rows } else { line - max_side < @columns }
}

pub fn Lattice.lines(self) -> List<Line> {
  claim every line: Line { result.has(line) == @has_line(line) }
  claim result.all_distinct(line => line)

  var lines = List<Line>()
  for row in 0..@rows { lines.push(row_line(row)) }
  for column in 0..@columns { lines.push(column_line(column)) }
  lines
}

// Rows have numbers and columns have letters, as on a map.
pub fn label(line: Line) -> Text {
  if is_row(line) { "{index_of(line) + 1}" } else { "{Char(u8('A' + index_of(line)))}" }
}

pub fn line_name(line: Line) -> Text {
  if is_row(line) { "row {label(line)}" } else { "column {label(line)}" }
}

pub fn Square.name(self) -> Text { label(@column_line()) + label(@row_line()) }

expect Square { row: 2, column: 1 }.name() == "B3"
expect Lattice { rows: 2, columns: 1 }.lines().map(line_name) == ["row 1", "row 2", "column A"]
