import ./clues { Clues }
import ./helpers { sets_that_meet, wastes_no_ant }
import ./hints { find_hint }
import ./sketch { Sketch }
import ./solver { Puzzle, Tactic }

// The reasoning that each lesson brings in.
const ideas: List<List<Tactic>> = [
  [:full_line, :short_line],
  [:only_way],
  [:seizure],
  [:redundant],
  [:seizure_by_marks],
  [:dead_end],
]

fn taught_in_first(count: Int) -> List<Tactic> { ideas[..count].flat_map(idea => idea) }

test "each lesson takes its own idea to solve, and no later one" {
  at = each(0..lessons.size)
  clues = Clues.from_picture(lessons[at].picture)
  expect Puzzle.solve(clues, taught_in_first(at)) is none
  expect Puzzle.solve(clues, taught_in_first(at + 1)) is not none
}

test "each lesson's hints use its own idea before the bridge is finished, and no later one" {
  at = each(0..lessons.size)
  clues = Clues.from_picture(lessons[at].picture)
  puzzle = Puzzle.solve(clues, Tactic.all) else panic("the lesson can't be solved")
  var sketch = Sketch {}, used = List<Tactic>()
  while not clues.faults(sketch.braces).is_empty() {
    hint = find_hint(puzzle, sketch) else panic("there's no hint")
    used.push(
      Tactic.all.first_where(
        tactic => tactic.find(clues, hint.known, hint.known.open)?.reason == hint.reason
      ) else panic("no tactic gives that hint")
    )
    for square in hint.squares { sketch.put(square, hint.piece) }
  }

  expect used.any(tactic => ideas[at].has(tactic))
  expect used.all(tactic => taught_in_first(at + 1).has(tactic))
}

test "Lesson 4 has one answer, but would have more if ants could be redundant" {
  clues = Clues.from_picture(lessons[3].picture)
  expect clues.lattice.rows <= 4 and clues.lattice.columns <= 4
  sets = sets_that_meet(clues)
  expect sets.count(braces => wastes_no_ant(braces)) == 1 and sets.size > 1
}
