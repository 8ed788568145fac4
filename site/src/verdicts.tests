import test_tabs { css }
import ./playing { click_squares, coach, open_bridge, squares_with, trail }

with test_tabs

test "the key counts the clues of each kind that are satisfied" {
  tab = open_bridge("lesson-5")
  expect tab.texts(css(".tally .badge")) == ["0 of 7 met", "0 of 1 stiff", "1 of 1 floppy"]
  click_squares(tab, "B1 C1 C2 B3")
  expect tab.texts(css(".tally .badge")) == ["3 of 7 met", "1 of 1 stiff", "0 of 1 floppy"]
}

test "the key leaves out a kind of clue that the bridge doesn't have" {
  expect open_bridge("lesson-1").texts(css(".tally .badge")) == ["1 of 7 met"]
}

test "a dewdrop that's held is reported at once, with its chain" {
  tab = open_bridge("lesson-3")
  click_squares(tab, "A1 C1 A2")
  expect coach(tab)[0] == "This chain holds the dewdrop at C2 stiff, but it has to fold."
  expect trail(tab, 3, 3) == "C2 A2 A1 C1"
  click_squares(tab, "A2")
  expect tab.is_visible("Leave it floppy")
}

test "the ant that closes a loop is called redundant" {
  tab = open_bridge("lesson-4")
  click_squares(tab, "A1 B2 A2 B1")
  expect coach(tab)[0].starts_with("The ant at B1 is redundant.")
  expect trail(tab, 3, 4) == "B1 A1 A2 B2"
}

test "a line with too many ants is reported" {
  tab = open_bridge("lesson-1")
  click_squares(tab, "C2")
  expect coach(tab) == ["Column C has 1 bracing ant, but its count is 0."]
}

test "a shake reports what's still wrong, until an ant is moved" {
  tab = open_bridge("lesson-6")
  click_squares(tab, "A1 A2 C2 B3")
  tab.click("Shake")
  expect coach(tab)
    == ["4 of the 9 squares fold.", "The acorn at B1 should stay stiff, but can fold."]
  expect squares_with(tab, ".at-fault") == "B1"
  click_squares(tab, "B3")
  expect tab.is_visible("Dead ends") and squares_with(tab, ".at-fault") == ""
}

test "an ant that's put back gets its warning, and not the report of an earlier shake" {
  tab = open_bridge("lesson-1")
  click_squares(tab, "C2")
  tab.click("Shake")
  click_squares(tab, "C2 C2")
  expect coach(tab) == ["Column C has 1 bracing ant, but its count is 0."]
}

test "a shake lists every kind of fault" {
  tab = open_bridge("lesson-3")
  click_squares(tab, "A1 A2 B2 A3 B3 C3")
  tab.click("Shake")
  expect coach(tab) == [
    "No square folds.",
    "The dewdrops at B1 and C2 should fold, but can't.",
    "There's an ant to spare among A2, B2, A3 and B3.",
    "5 counts aren't met.",
  ]
}

test "with every count met, the page still says what's missing" {
  tab = open_bridge("lesson-6")
  click_squares(tab, "A1 A2 C2 B3")
  expect coach(tab) == ["Every count is met, but no chain holds the acorn at B1."]
}

test "shaking an empty bridge leaves the lesson's advice in place" {
  tab = open_bridge("lesson-1")
  tab.click("Shake")
  expect tab.is_visible("Count the braces")
}

test "a held dewdrop is warned of before a redundant ant or an overfull line" {
  tab = open_bridge("lesson-3")
  click_squares(tab, "A1 A2 B2 A3 B3 C3")
  expect coach(tab)[0] == "This chain holds the dewdrop at B1 stiff, but it has to fold."
}

test "a redundant ant is warned of before an overfull line" {
  tab = open_bridge("lesson-1")
  click_squares(tab, "A1 B1 A2 B2")
  expect coach(tab)[0].starts_with("The ant at B2 is redundant.")
}

test "a report names the lines whose counts aren't met, if they're few" {
  tab = open_bridge("lesson-2")
  click_squares(tab, "A1 B1 A2")
  tab.click("Shake")
  expect coach(tab) == ["2 of the 6 squares fold.", "The counts of row 2 and column C aren't met."]
  click_squares(tab, "A1 B1 C1")
  tab.click("Shake")
  expect coach(tab) == [
    "4 of the 6 squares fold.",
    "The acorn at B2 should stay stiff, but can fold.",
    "The count of row 2 isn't met.",
  ]
}
