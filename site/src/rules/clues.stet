// What the player is told, and what it takes to solve it.
import ./groups { Groups }
import ./lattice { Lattice, Line, Square, all_but, count_in, index_of, is_row, part_counts_no_more }
import ./links { is_stiff, more_braces_hold_more }

pub data Count { key line: Line, braces: Int }

// A line may have no count. A mark fills its square, so a marked square never has a brace.
pub data Clues { lattice: Lattice, counts: List<Count>, stiff: List<Square>, floppy: List<Square> }

// A place for a clue.
pub type Clue = count(Line) | mark(Square)

pub fn Clues.has_room_at(self, square: Square) -> Bool {
  @lattice.has(square) and not @stiff.has(square) and not @floppy.has(square)
}

pub fn Clues.count_for(self, line: Line) -> Int? {
  claim if result is some(braces) { @counts.has(Count { line, braces }) }
  claim (result is none) == every count in @counts { count.line != line }

  @counts.first_where(count => count.line == line)?.braces
}

// A brace is redundant if its square would be stiff without it.
pub spec fn is_redundant(braces: [Square], brace: Square) -> Bool {
  is_stiff(braces.filter(other => other != brace), brace)
}

// The rules of the puzzle.
pub spec fn solves(braces: [Square], clues: Clues) -> Bool {
  (every brace in braces { clues.has_room_at(brace) and not is_redundant(braces, brace) })
    and (every count in clues.counts { count_in(braces, count.line) == count.braces })
    and (every square in clues.stiff { is_stiff(braces, square) })
    and (every square in clues.floppy { not is_stiff(braces, square) })
}

// The rules take no notice of the order of the braces, or of one that's listed twice.
pub proof fn only_the_squares_matter(answer: [Square], braces: [Square], clues: Clues) {
  require solves(answer, clues)
    and every square: Square { braces.has(square) == answer.has(square) }
  claim solves(braces, clues)

  // Each rule in turn.
  prove every brace in braces { not is_redundant(braces, brace) } by {
    more_braces_hold_more(
      braces.filter(other => other != brace),
      answer.filter(other => other != brace),
      brace,
    )
  }

  prove every count in clues.counts { count_in(braces, count.line) == count.braces } by {
    part_counts_no_more(braces, answer, count.line)
    part_counts_no_more(answer, braces, count.line)
  }

  prove every mark in clues.stiff { is_stiff(braces, mark) } by {
    more_braces_hold_more(answer, braces, mark)
  }

  prove every mark in clues.floppy { not is_stiff(braces, mark) } by {
    more_braces_hold_more(braces, answer, mark)
  }
}

// All the ways in which some braces fall short of the rules.
pub data Faults {
  misplaced: List<Square>,
  redundant: List<Square>,
  missed_counts: List<Count>,
  // Squares that are marked stiff, but fold.
  folding: List<Square>,
  // Squares that are marked floppy, but are held.
  seized: List<Square>,
}

pub fn Faults.is_empty(self) -> Bool {
  @misplaced.is_empty()
    and @redundant.is_empty()
    and @missed_counts.is_empty()
    and @folding.is_empty()
    and @seized.is_empty()
}

pub fn Clues.faults(self, braces: [Square]) -> Faults {
  claim result.is_empty() == solves(braces, self)

  // This doesn't go through `has_room_at`, which the code shares with `solves`.
  claim every square: Square {
    is_outside = square.row >= @lattice.rows or square.column >= @lattice.columns
    is_marked = @stiff.has(square) or @floppy.has(square)
    result.misplaced.has(square) == (braces.has(square) and (is_outside or is_marked))
  }

  claim every count: Count {
    result.missed_counts.has(count)
      == (@counts.has(count) and count_in(braces, count.line) != count.braces)
  }

  claim every square: Square {
    result.redundant.has(square) == (braces.has(square) and is_redundant(braces, square))
  }

  claim every square: Square {
    result.folding.has(square) == (@stiff.has(square) and not is_stiff(braces, square))
  }

  claim every square: Square {
    result.seized.has(square) == (@floppy.has(square) and is_stiff(braces, square))
  }

  groups = Groups(braces)
  Faults {
    misplaced: braces.filter(brace => not @has_room_at(brace)),
    redundant: braces.filter(brace => Groups(all_but(braces, brace)).holds(brace)),
    missed_counts: @counts.filter(count => count_in(braces, count.line) != count.braces),
    folding: @stiff.filter(square => not groups.holds(square)),
    seized: @floppy.filter(square => groups.holds(square)),
  }
}

// Reads clues from a picture. Its first line has the columns' counts, and each later line has a
// row's count and then its squares. `#` is a stiff mark, `~` is a floppy one, and `.` is no clue.
pub fn Clues.from_picture(picture: Str) -> Clues {
  lines = picture.lines().map(line => line.words().list())
  lattice = Lattice { rows: lines.size - 1, columns: lines[0].size }
  var counts = List<Count>()
  for line in lattice.lines() {
    word = if is_row(line) { lines[index_of(line) + 1][0] } else { lines[0][index_of(line)] }
    if word.to_int() is some(braces) { counts.push(Count { line, braces }) }
  }

  Clues {
    lattice,
    counts,
    stiff: lattice.squares().filter(square => lines[square.row + 1][square.column + 1] == "#"),
    floppy: lattice.squares().filter(square => lines[square.row + 1][square.column + 1] == "~"),
  }
}
