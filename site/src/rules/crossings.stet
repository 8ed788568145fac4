// The bridges that there are to play. Each has a name, such as "gully-12", which is all that it
// takes to set the same puzzle again.
import ./clues { Clues }
import ./lattice { Lattice }
import ./lessons { Lesson, lessons }
import ./setter { Recipe, set_puzzle }
import ./solver { Puzzle, Tactic }

pub table Level | title: Str | crossings: Int {
  lesson        | "Lessons"  | lessons.size
  brook         | "Brook"    | 999
  gully         | "Gully"    | 999
  ravine        | "Ravine"   | 999
}

pub data Crossing { level: Level, number: Int } where 1 <= number <= level.crossings

pub const first_crossing = Crossing { level: :lesson, number: 1 }

pub fn Crossing.numbered(level: Level, number: Int) -> Crossing? {
  if 1 <= number <= level.crossings { Crossing { level, number } } else { none }
}

pub fn Crossing.parse(name: Str) -> Crossing? {
  (level, some(number)) = name.cut('-') else return none
  Crossing.numbered(try Level.from_name(level), try number.to_int())
}

pub fn Crossing.name(self) -> Text { "{@level.name}-{@number}" }

// A link opens the bridge that it was copied from, and no two bridges share a saved game.
pub proof fn names_read_back(crossing: Crossing, other: Crossing) {
  claim Crossing.parse(crossing.name()) == crossing
  claim if crossing.name() == other.name() { crossing == other }
}

pub fn Crossing.title(self) -> Text {
  if @level == :lesson { "Lesson {@number}" } else { "{@level.title} {@number}" }
}

pub fn Crossing.lesson(self) -> Lesson? {
  if @level == :lesson { lessons[@number - 1] } else { none }
}

pub fn Crossing.previous(self) -> Crossing? { Crossing.numbered(@level, @number - 1) }

// The last bridge of one level leads to the first of the next.
pub fn Crossing.next(self) -> Crossing? {
  if @number < @level.crossings { return Crossing { level: @level, number: @number + 1 } }
  Crossing { level: try Level.all.get(Int(@level) + 1), number: 1 }
}

pub fn Crossing.puzzle(self) -> Puzzle {
  match @level {
    :lesson => Puzzle.solve(Clues.from_picture(lessons[@number - 1].picture), Tactic.all)
      else panic("a lesson's clues don't force its braces")
    :brook => set_puzzle(brook, @number)
    :gully => set_puzzle(gully, @number)
    :ravine => set_puzzle(ravine, @number)
  }
}

const brook = Recipe {
  lattice: Lattice { rows: 4, columns: 5 },
  groups: 2,
  hidden_counts: 1,
  tactics: [:full_line, :short_line, :redundant, :seizure, :only_way],
}

const gully = Recipe {
  lattice: Lattice { rows: 5, columns: 6 },
  groups: 2,
  hidden_counts: 2,
  tactics: brook.tactics + [Tactic.seizure_by_marks],
}

const ravine = Recipe {
  lattice: Lattice { rows: 6, columns: 7 },
  groups: 3,
  hidden_counts: 3,
  tactics: Tactic.all,
}
