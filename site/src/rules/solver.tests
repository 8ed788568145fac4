import ./helpers { names }
import ./lattice { line_name }

fn describe(step: Step) -> Text {
  why = match step.reason {
    :line_full(line) => "{line_name(line)} is full"
    :line_short(line) => "{line_name(line)} is short"
    :redundant => "redundant"
    :would_seize(mark) => "would seize {mark.name()}"
    :only_way(mark) => "only way to hold {mark.name()}"
    :dead_end(mark) => "would cut off {mark.name()}"
  }

  "{names(step.squares)}: {why}"
}

fn steps_for(picture: Str) -> List<Text>? {
  Puzzle.solve(Clues.from_picture(picture), Tactic.all)?.steps.map(describe)
}

test "counts fill one line and empty another" {
  expect steps_for(". 1\n2 . .\n1 . .")
    == ["A1 B1: row 1 is short", "B2: column B is full", "A2: row 2 is short"]
}

test "a stiff mark calls for the only chain that can hold it" {
  expect steps_for(". .\n. . .\n. . #")
    == ["A1: only way to hold B2", "B1: only way to hold B2", "A2: only way to hold B2"]
}

test "the last corner of a braced rectangle is left empty" {
  expect steps_for("2 .\n2 . .\n. . .")
    == ["A1 B1: row 1 is short", "A2: column A is short", "B2: redundant"]
}

test "a brace that would hold a floppy mark is ruled out" {
  expect steps_for(". .\n2 . .\n. . ~") == ["A1 B1: row 1 is short", "A2: would seize B2"]
}

test "a stiff mark links its row and column before its chain is known" {
  clues = Clues.from_picture(". . .\n. # . .\n. . . ~\n. . . .")
  var known = Knowledge(clues)
  known.learn(Step { reason: :line_short(0), squares: [Square { row: 0, column: 2 }] })
  expect Tactic.seizure.find(clues, known, known.open) is none
  expect Tactic.seizure_by_marks.find(clues, known, known.open).map(describe)
    == "A2: would seize C2"
}

test "a brace can't use up the counts that a stiff mark's chain needs" {
  clues = Clues.from_picture(". . 1\n1 # . .\n. . . .")
  known = Knowledge(clues)
  step = Tactic.dead_end.find(clues, known, known.open)
  expect step.map(describe) == "C1: would cut off A1"
}

test "clues with two answers, or with none, make no puzzle" {
  expect steps_for("1 1\n1 . .\n1 . .") is none
  expect steps_for("2 2\n2 . .\n2 . .") is none
}

test "the steps stop at the squares that they can't decide" {
  (known, _) = work_out(Clues.from_picture("1 1 1\n1 . . .\n1 . . .\n1 ~ ~ ."), Tactic.all)
  expect (names(known.braces), names(known.open)) == ("C3", "A1 B1 A2 B2")
}
