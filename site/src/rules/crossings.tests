import ./helpers { names }

fn answer_to(name: Str) -> Text {
  puzzle = (Crossing.parse(name) else panic("there's no such bridge")).puzzle()
  names(puzzle.clues.lattice.squares().filter(square => puzzle.answer.has(square)))
}

test "a bridge's name reads back" (crossing: Crossing) {
  expect Crossing.parse(crossing.name()) == crossing
}

test "a name that no bridge has is refused" {
  expect Crossing.parse(
    each("", "gully", "gully-", "gully-0", "gully-1000", "lesson-7", "sea-1", "brook--1")
  ) is none
}

test "the levels follow one another" {
  expect Crossing { level: :lesson, number: 6 }.next() == Crossing { level: :brook, number: 1 }
  expect Crossing { level: :ravine, number: 999 }.next() is none
  expect first_crossing.previous() is none
}

test "the lessons have the answers that were worked out by hand" {
  expect answer_to("lesson-1") == "B1 A2 B2 D2 B3"
  expect answer_to("lesson-2") == "A1 B1 A2 C2"
  expect answer_to("lesson-3") == "A1 C1 B2 A3"
  expect answer_to("lesson-4") == "A1 B1 C1 A2 A3 D3"
  expect answer_to("lesson-5") == "B1 C1 C2 A3 D3"
  expect answer_to("lesson-6") == "A1 A2 B2 C3"
}

// Shared links and saved games rely on this, so a change to the setter needs new names for its
// bridges.
test "a name always sets the same puzzle" {
  expect [answer_to("brook-1"), answer_to("gully-1"), answer_to("ravine-1")]
    == ["C1 E1 A2 B3 D3 A4 C4", "A1 E1 F2 B3 C3 D3 B4 E4 F5", "A1 B1 D1 G1 C2 E2 E3 F4 G5 F6"]
}

test "every bridge can be set, and has both kinds of mark" {
  set_time_limit(4m)
  level = each(Level.brook, Level.gully, Level.ravine)
  var lacking = List<Int>()
  for number in 1..=level.crossings {
    clues = Crossing { level, number }.puzzle().clues
    if clues.stiff.is_empty() or clues.floppy.is_empty() { lacking.push(number) }
  }

  expect lacking == []
}
