import random
import ./clues { Clues }
import ./draft { Draft, Length }
import ./lattice { Line, Square, is_row, max_side }

// Reads a list of names, such as "A1 C2".
pub fn squares(names: Str) -> List<Square> {
  names.words().list().map(name => Square { row: Int(name[1] - '1'), column: Int(name[0] - 'A') })
}

pub fn names(squares: [Square]) -> Text { squares.map(square => square.name()).join(" ") }

// A draft with every count shown.
pub fn drafted(rows: Length, columns: Length, ants: Str, marks: Str = "") -> Draft {
  var draft = Draft()
  draft.resize(rows, columns)
  for ant in squares(ants) { draft.toggle_ant(ant) }
  for mark in squares(marks) { draft.toggle_clue(:mark(mark)) }
  draft
}

// A draft that has some ants and wastes none, with any number of marks and hidden counts.
pub fn random_draft(rows: Length, columns: Length, seed: Int) -> Draft {
  var rng = random.new(seed), draft = drafted(rows, columns, "")
  var all = draft.lattice().squares()
  rng.shuffle(edit all)
  (most_ants, marked, hidden) = (rows + columns - 1 - rng.below(3), rng.below(4), rng.below(5))
  for square in all {
    if draft.ants.size < most_ants and not is_stiff_by_flooding(draft.ants, square) {
      draft.toggle_ant(square)
    } else if rng.below(8) < marked {
      draft.toggle_clue(:mark(square))
    }
  }

  for line in draft.lattice().lines() {
    if rng.below(4) < hidden { draft.toggle_clue(:count(line)) }
  }

  draft
}

// Draws the clues as `Clues.from_picture` reads them. It shows all that a player sees of them, and
// nothing of the order that they're stored in.
pub fn picture(clues: Clues) -> Text {
  columns = clues.lattice.lines().filter(line => not is_row(line))
  var drawn = "  " + columns.map(column => count_symbol(clues, column)).join(" ")
  for square in clues.lattice.squares() {
    if square.column == 0 { drawn.add("\n{count_symbol(clues, square.row_line())}") }
    drawn.add(
      if clues.stiff.has(square) { " #" } else if clues.floppy.has(square) { " ~" } else { " ." }
    )
  }

  drawn
}

fn count_symbol(clues: Clues, line: Line) -> Text {
  clues.count_for(line).map(braces => "{braces}") else "."
}

// The rules again, in code that shares nothing with the solver.
pub fn is_stiff_by_flooding(braces: [Square], square: Square) -> Bool {
  var rows = Set.of([square.row]), columns = Set<Int>()
  for _ in braces {
    for brace in braces {
      if rows.has(brace.row) or columns.has(brace.column) {
        rows.add(brace.row)
        columns.add(brace.column)
      }
    }
  }

  columns.has(square.column)
}

pub fn count_by_hand(braces: [Square], line: Line) -> Int {
  braces.count(brace => line == brace.row or line == max_side + brace.column)
}

pub fn wastes_no_ant(braces: [Square]) -> Bool {
  braces.all(brace => not is_stiff_by_flooding(braces.filter(other => other != brace), brace))
}

fn meets(braces: [Square], clues: Clues) -> Bool {
  clues.counts.all(count => count_by_hand(braces, count.line) == count.braces)
    and clues.stiff.all(mark => not braces.has(mark) and is_stiff_by_flooding(braces, mark))
    and clues.floppy.all(mark => not is_stiff_by_flooding(braces, mark))
}

// Tries every set of braces against the counts and the marks. Some that pass may waste an ant.
pub fn sets_that_meet(clues: Clues) -> List<List<Square>> {
  (all, width) = (clues.lattice.squares(), clues.lattice.columns)
  var sets = List<List<Square>>()
  for bits in 0..1 << all.size {
    braces = all.filter(square => (bits >> (width * square.row + square.column)) & 1 == 1)
    if meets(braces, clues) { sets.push(braces) }
  }

  sets
}
