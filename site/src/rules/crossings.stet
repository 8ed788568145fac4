// The bridges that there are to play. Each has a name, such as "gully-12" or
// "own-x2-xx1-ooooao", which is all that it takes to set the same puzzle again.
import ./clues { Clues }
import ./homemade { Homemade }
import ./lattice { Lattice }
import ./lessons { Lesson, lessons }
import ./setter { Recipe, set_puzzle }
import ./solver { Puzzle, Tactic }

pub table Level | title: Str | crossings: Int {
  lesson        | "Lessons"  | lessons.size
  brook         | "Brook"    | 999
  gully         | "Gully"    | 999
  ravine        | "Ravine"   | 999
}

// One of a level's bridges.
pub data Numbered { level: Level, number: Int } where 1 <= number <= level.crossings

pub type Crossing = numbered(Numbered) | homemade(Homemade)

pub const first_crossing = Crossing.numbered(Numbered { level: :lesson, number: 1 })

pub fn Numbered.find(level: Level, number: Int) -> Numbered? {
  if 1 <= number <= level.crossings { Numbered { level, number } } else { none }
}

pub fn Numbered.parse(name: Str) -> Numbered? {
  (level, some(number)) = name.cut('-') else return none
  Numbered.find(try Level.from_name(level), try number.to_int())
}

// A homemade bridge has to be solved before its name is accepted. So to sort names into levels, use
// `Numbered.parse`.
pub fn Crossing.parse(name: Str) -> Crossing? {
  if name.cut('-') is ("own", some(code)) { return :homemade(try Homemade.parse(code)) }
  :numbered(try Numbered.parse(name))
}

pub fn Crossing.name(self) -> Text {
  match self {
    :numbered(bridge) => "{bridge.level.name}-{bridge.number}"
    :homemade(bridge) => "own-{bridge.code}"
  }
}

// A link opens the bridge that it was copied from, and no two bridges share a saved game.
pub proof fn names_read_back(crossing: Crossing, other: Crossing) {
  claim Crossing.parse(crossing.name()) == crossing
  claim Numbered.parse(crossing.name()) == crossing.as_numbered()
  claim if crossing.name() == other.name() { crossing == other }
}

pub fn Crossing.as_numbered(self) -> Numbered? {
  if self is :numbered(bridge) { bridge } else { none }
}

pub fn Crossing.level(self) -> Level? { @as_numbered()?.level }

pub fn Crossing.title(self) -> Text {
  Numbered { level, number } = @as_numbered() else return "Homemade bridge"
  if level == :lesson { "Lesson {number}" } else { "{level.title} {number}" }
}

pub fn Crossing.lesson(self) -> Lesson? {
  Numbered { level, number } = try @as_numbered()
  if level == :lesson { lessons[number - 1] } else { none }
}

pub fn Crossing.previous(self) -> Crossing? {
  Numbered { level, number } = try @as_numbered()
  :numbered(try Numbered.find(level, number - 1))
}

// The last bridge of one level leads to the first of the next.
pub fn Crossing.next(self) -> Crossing? {
  Numbered { level, number } = try @as_numbered()
  if number < level.crossings { return :numbered(Numbered { level, number: number + 1 }) }
  :numbered(Numbered { level: try Level.all.get(Int(level) + 1), number: 1 })
}

pub fn Crossing.puzzle(self) -> Puzzle {
  match self {
    :numbered(bridge) => bridge.puzzle()
    :homemade(bridge) => bridge.puzzle()
  }
}

pub fn Numbered.puzzle(self) -> Puzzle {
  match @level {
    :lesson => Puzzle.solve(Clues.from_picture(lessons[@number - 1].picture), Tactic.all)
      else panic("a lesson's clues don't force its braces")
    :brook => set_puzzle(brook, @number)
    :gully => set_puzzle(gully, @number)
    :ravine => set_puzzle(ravine, @number)
  }
}

const brook = Recipe {
  lattice: Lattice { rows: 4, columns: 5 },
  groups: 2,
  hidden_counts: 1,
  tactics: [:full_line, :short_line, :redundant, :seizure, :only_way],
}

const gully = Recipe {
  lattice: Lattice { rows: 5, columns: 6 },
  groups: 2,
  hidden_counts: 2,
  tactics: brook.tactics + [Tactic.seizure_by_marks],
}

const ravine = Recipe {
  lattice: Lattice { rows: 6, columns: 7 },
  groups: 3,
  hidden_counts: 3,
  tactics: Tactic.all,
}
