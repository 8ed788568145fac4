// Solves a puzzle as a person would, by one forced step after another and without guessing.
import ./chaining { find_dead_end, find_only_way, find_redundant, find_seizure }
import ./clues { Clues, only_the_squares_matter, solves }
import ./counting { find_full_line, find_short_line }
import ./grounds { no_step_decides, settles_none, soundly_decides_one_of }
import ./headway { is_standstill, knows_as_much, standstill_is_past }
import ./knowledge { Knowledge, Reason, Step, is_possible }
import ./lattice { Square }

// The kinds of reasoning, from the easiest to see to the hardest.
pub type Tactic =
  | full_line
  | short_line
  | redundant
  | seizure
  | only_way
  | seizure_by_marks
  | dead_end

// Whether the tactic misses no step that has this reason.
spec fn covers(tactic: Tactic, reason: Reason) -> Bool {
  match reason {
    :line_full(_) => tactic == :full_line
    :line_short(_) => tactic == :short_line
    :redundant => tactic == :redundant
    :would_seize(_) => tactic == :seizure_by_marks
    :only_way(_) => tactic == :only_way
    :dead_end(_) => tactic == :dead_end
  }
}

// Looks for a step that decides one of the open squares that are `among` these.
pub fn Tactic.find(self, clues: Clues, known: Knowledge, among: [Square]) -> Step? {
  proved require every square in among { known.open.has(square) }
  claim if result is some(step) { soundly_decides_one_of(among, step, clues, known) }
  claim if result is none {
    every reason: Reason {
      if covers(self, reason) { settles_none(reason, among, clues, known) }
    }
  }

  match self {
    :full_line => find_full_line(clues, known, among)
    :short_line => find_short_line(clues, known, among)
    :redundant => find_redundant(clues, known, among)
    :seizure => find_seizure(clues, known, among, known.braces)
    :only_way => find_only_way(clues, known, among)
    :seizure_by_marks => find_seizure(clues, known, among, known.braces + clues.stiff)
    :dead_end => find_dead_end(clues, known, among)
  }
}

// Returns a step by the first of the tactics that finds one.
pub fn next_step(clues: Clues, known: Knowledge, among: [Square], tactics: [Tactic]) -> Step? {
  proved require every square in among { known.open.has(square) }
  claim if result is some(step) { soundly_decides_one_of(among, step, clues, known) }
  claim if result is none and tactics == Tactic.all { no_step_decides(among, clues, known) }

  for tactic in tactics {
    if tactic.find(clues, known, among) is some(step) { return step }
  }

  none
}

// A puzzle's clues have exactly one answer.
pub type Puzzle {
  pub readonly clues: Clues,
  pub readonly answer: List<Square>,
  pub readonly steps: List<Step>,
}
  claim solves(@answer, @clues)
  claim every other: List<Square> {
    if solves(other, @clues) {
      every square: Square { other.has(square) == @answer.has(square) }
    }
  }
  // However much of it has been worked out, and in whatever order, there's a step to take next.
  claim every known: Knowledge {
    if is_standstill(known, @answer, @clues) { known.open.is_empty() }
  }

// This is the only way to make a Puzzle. It's none unless these tactics decide every square.
pub fn Puzzle.solve(clues: Clues, tactics: [Tactic]) -> Puzzle? {
  claim if result is some(puzzle) { puzzle.clues == clues }

  // If the clues have an answer, it only gives up when the steps run out with a square still open.
  claim every answer: List<Square> {
    if result is none and tactics == Tactic.all and solves(answer, clues) {
      any known: Knowledge {
        is_standstill(known, answer, clues) and not known.open.is_empty()
      }
    }
  }

  (known, steps) = work_out(clues, tactics)
  prove every answer: List<Square> {
    if known.open.is_empty() and solves(answer, clues) { solves(known.braces, clues) }
  } by {
    only_the_squares_matter(answer, known.braces, clues)
  }

  if not known.open.is_empty() or not clues.faults(known.braces).is_empty() { return none }
  Puzzle { clues, answer: known.braces, steps }
}

// Takes steps from an empty bridge until none is left, and returns what's then known.
pub fn work_out(clues: Clues, tactics: [Tactic]) -> (Knowledge, List<Step>) {
  claim every answer: List<Square> {
    if solves(answer, clues) { is_possible(answer, clues, result.0) }
  }

  claim every square in result.0.open { clues.has_room_at(square) }
  claim if tactics == Tactic.all { no_step_decides(result.0.open, clues, result.0) }

  // Whoever else runs out of steps has decided all that this has.
  claim every answer: List<Square> {
    every other: Knowledge {
      if is_standstill(other, answer, clues) { knows_as_much(other, result.0) }
    }
  }

  var known = Knowledge(clues), steps = List<Step>()
  while not known.open.is_empty() {
    invariant every square in known.open { clues.has_room_at(square) }
    invariant every answer: List<Square> {
      if solves(answer, clues) { is_possible(answer, clues, known) }
    }

    invariant every answer: List<Square> {
      every other: Knowledge {
        if is_standstill(other, answer, clues) { knows_as_much(other, known) }
      }
    }

    step = next_step(clues, known, known.open, tactics) else break
    prove every answer: List<Square> {
      every other: Knowledge {
        if is_standstill(other, answer, clues) {
          every square in step.squares { not other.open.has(square) }
        }
      }
    } by {
      standstill_is_past(step, known, other, answer, clues)
    }

    known.learn(step)
    steps.push(step)
  }

  (known, steps)
}
