import ./lattice { max_side }

const small = Recipe {
  lattice: Lattice { rows: 3, columns: 4 },
  groups: 2,
  hidden_counts: 2,
  tactics: Tactic.all,
}

// The rules again, in code that shares nothing with the solver.
fn is_stiff_by_flooding(braces: [Square], square: Square) -> Bool {
  var rows = Set.of([square.row]), columns = Set<Int>()
  for _ in braces {
    for brace in braces {
      if rows.has(brace.row) or columns.has(brace.column) {
        rows.add(brace.row)
        columns.add(brace.column)
      }
    }
  }

  columns.has(square.column)
}

fn obeys(braces: [Square], clues: Clues) -> Bool {
  clues.counts.all(
    count => count.braces
      == braces.count(brace => count.line == brace.row or count.line == max_side + brace.column)
  )
    and clues.stiff.all(mark => not braces.has(mark) and is_stiff_by_flooding(braces, mark))
    and clues.floppy.all(mark => not is_stiff_by_flooding(braces, mark))
    and braces.all(brace => not is_stiff_by_flooding(braces.filter(other => other != brace), brace))
}

test "trying every set of braces finds the setter's answer and no other" {
  puzzle = set_puzzle(small, each(0..40))
  squares = small.lattice.squares()
  var answers = List<List<Square>>()
  for bits in 0..1 << squares.size {
    braces = squares.filter(square => (bits >> (4 * square.row + square.column)) & 1 == 1)
    if obeys(braces, puzzle.clues) { answers.push(braces) }
  }

  expect answers == [squares.filter(square => puzzle.answer.has(square))]
}

test "an answer has as many groups as its recipe asks for" (seed: Int) {
  expect set_puzzle(small, seed).answer.size == 3 + 4 - 2
}

test "the solver can't do without any mark that's left" {
  clues = set_puzzle(small, each(0..40)).clues
  for mark in clues.stiff + clues.floppy {
    expect Puzzle.solve(without(clues, :mark(mark)), small.tactics) is none
  }
}
