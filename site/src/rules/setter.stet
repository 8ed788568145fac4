// Makes puzzles. It draws an answer, starts with every clue that's true of it, and takes clues away
// for as long as the rest still force every brace. None of this has to be trusted, since only the
// solver can turn clues into a Puzzle.
import random { Rng }
import ./chains { chain_holding }
import ./clues { Clue, Clues, Count }
import ./groups { Groups }
import ./lattice { Lattice, Square, count_in }
import ./solver { Puzzle, Tactic }

pub data Recipe {
  lattice: Lattice,
  // How many groups the answer's braces lock the lines into.
  groups: Int,
  // The most counts that may be left out.
  hidden_counts: Int,
  tactics: List<Tactic>,
}

// It sets this many puzzles, and keeps the best.
const attempts = 8

// The same recipe and seed always give the same puzzle.
pub fn set_puzzle(recipe: Recipe, seed: Int) -> Puzzle {
  var rng = random.new(seed), puzzles = List<Puzzle>()
  for _ in 0..attempts {
    answer = draw_answer(recipe, edit rng)
    puzzles.push(pare_down(all_clues(recipe.lattice, answer), recipe, edit rng))
  }

  puzzles.max_by(puzzle => (has_both_marks(puzzle.clues), interest(puzzle)))
    else panic("there were no attempts")
}

// Deals the lines into teams, and braces each team into one group.
fn draw_answer(recipe: Recipe, edit rng: Rng) -> List<Square> {
  row_teams = deal(recipe.lattice.rows, recipe.groups, edit rng)
  column_teams = deal(recipe.lattice.columns, recipe.groups, edit rng)
  var squares = recipe.lattice.squares(), braces = List<Square>()
  rng.shuffle(edit squares)
  for square in squares {
    is_in_team = row_teams[square.row] == column_teams[square.column]
    if is_in_team and not Groups(braces).holds(square) { braces.push(square) }
  }

  braces
}

// Gives each team one line, and the rest at random, with a lean toward the first team. Long chains
// need a large group.
fn deal(lines: Size, teams: Int, edit rng: Rng) -> List<Int> {
  var dealt = List<Int>()
  for at in 0..lines {
    dealt.push(if at < teams { at } else { min(rng.below(teams), rng.below(teams + 1)) })
  }

  rng.shuffle(edit dealt)
  dealt
}

fn all_clues(lattice: Lattice, answer: [Square]) -> Clues {
  groups = Groups(answer)
  empty = lattice.squares().filter(square => not answer.has(square))
  Clues {
    lattice,
    counts: lattice.lines().map(line => Count { line, braces: count_in(answer, line) }),
    stiff: empty.filter(square => groups.holds(square)),
    floppy: empty.filter(square => not groups.holds(square)),
  }
}

fn pare_down(clues: Clues, recipe: Recipe, edit rng: Rng) -> Puzzle {
  var marks = clues.stiff + clues.floppy
  rng.shuffle(edit marks)
  counts = rng.sample(clues.counts, recipe.hidden_counts)

  var puzzle = Puzzle.solve(clues, recipe.tactics) else panic("every clue together is too few")
  for clue in counts.map(count => Clue.count(count.line)) + marks.map(mark => Clue.mark(mark)) {
    if Puzzle.solve(without(puzzle.clues, clue), recipe.tactics) is some(harder) { puzzle = harder }
  }

  puzzle
}

fn without(clues: Clues, clue: Clue) -> Clues {
  var fewer = clues
  match clue {
    :count(line) => fewer.counts.retain(count => count.line != line)
    :mark(mark) => {
      fewer.stiff.retain(other => other != mark)
      fewer.floppy.retain(other => other != mark)
    }
  }

  fewer
}

fn has_both_marks(clues: Clues) -> Bool {
  not clues.stiff.is_empty() and not clues.floppy.is_empty()
}

// A good puzzle has few marks, uses each kind of reasoning about chains, and has a stiff mark that
// is held from far away.
fn interest(puzzle: Puzzle) -> Int {
  (clues, steps) = (puzzle.clues, puzzle.steps)
  uses = [
    steps.count(step => step.reason is :redundant),
    steps.count(step => step.reason is :would_seize(_)),
    steps.count(step => step.reason is :only_way(_)),
    steps.count(step => step.reason is :dead_end(_)),
  ]
  variety = uses.sum(count => if count == 0 { 0 } else { 2 + min(count, 4) })
  chains = clues.stiff.filter_map(mark => chain_holding(puzzle.answer, mark))
  longest = chains.map(chain => Int(chain.size)).max() else 0
  variety + longest - clues.stiff.size - clues.floppy.size
}
