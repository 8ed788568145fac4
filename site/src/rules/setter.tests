import ./helpers { count_by_hand, is_stiff_by_flooding, wastes_no_ant }

const small = Recipe {
  lattice: Lattice { rows: 3, columns: 4 },
  groups: 2,
  hidden_counts: 2,
  tactics: Tactic.all,
}

fn obeys(braces: [Square], clues: Clues) -> Bool {
  clues.counts.all(count => count_by_hand(braces, count.line) == count.braces)
    and clues.stiff.all(mark => not braces.has(mark) and is_stiff_by_flooding(braces, mark))
    and clues.floppy.all(mark => not is_stiff_by_flooding(braces, mark))
    and wastes_no_ant(braces)
}

test "trying every set of braces finds the setter's answer and no other" {
  puzzle = set_puzzle(small, each(0..40))
  squares = small.lattice.squares()
  var answers = List<List<Square>>()
  for bits in 0..1 << squares.size {
    braces = squares.filter(square => (bits >> (4 * square.row + square.column)) & 1 == 1)
    if obeys(braces, puzzle.clues) { answers.push(braces) }
  }

  expect answers == [squares.filter(square => puzzle.answer.has(square))]
}

test "an answer has as many groups as its recipe asks for" (seed: Int) {
  expect set_puzzle(small, seed).answer.size == 3 + 4 - 2
}

test "the solver can't do without any mark that's left" {
  clues = set_puzzle(small, each(0..40)).clues
  for mark in clues.stiff + clues.floppy {
    expect Puzzle.solve(without(clues, :mark(mark)), small.tactics) is none
  }
}
