import ./helpers { sets_that_meet, wastes_no_ant }

const small = Recipe {
  lattice: Lattice { rows: 3, columns: 4 },
  groups: 2,
  hidden_counts: 2,
  tactics: Tactic.all,
}

test "trying every set of braces finds the setter's answer and no other" {
  puzzle = set_puzzle(small, each(0..40))
  answers = sets_that_meet(puzzle.clues).filter(braces => wastes_no_ant(braces))
  expect answers == [small.lattice.squares().filter(square => puzzle.answer.has(square))]
}

test "an answer has as many groups as its recipe asks for" (seed: Int) {
  expect set_puzzle(small, seed).answer.size == 3 + 4 - 2
}

test "the solver can't do without any mark that's left" {
  clues = set_puzzle(small, each(0..40)).clues
  for mark in clues.stiff + clues.floppy {
    expect Puzzle.solve(without(clues, :mark(mark)), small.tactics) is none
  }
}
