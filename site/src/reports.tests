// What the coach says after a shake, and for how long.
import test_tabs
import ./playing { click_squares, coach, open_bridge, squares_with }

with test_tabs

test "a shake reports what's still wrong, until an ant is moved" {
  tab = open_bridge("lesson-6")
  click_squares(tab, "A1 A2 C2 B3")
  tab.click("Shake")
  expect coach(tab)
    == ["4 of the 9 squares fold.", "The acorn at B1 should stay stiff, but can fold."]
  expect squares_with(tab, ".at-fault") == "B1"
  click_squares(tab, "B3")
  expect tab.is_visible("Dead ends") and squares_with(tab, ".at-fault") == ""
}

test "a shake lists every kind of fault" {
  tab = open_bridge("lesson-3")
  click_squares(tab, "A1 A2 B2 A3 B3 C3")
  tab.click("Shake")
  expect coach(tab) == [
    "No square folds.",
    "The dewdrops at B1 and C2 should fold, but can't.",
    "There's an ant to spare among A2, B2, A3 and B3.",
    "5 counts aren't met.",
  ]
}

test "a report names the lines whose counts aren't met, if they're few" {
  tab = open_bridge("lesson-2")
  click_squares(tab, "A1 B1 A2")
  tab.click("Shake")
  expect coach(tab) == ["2 of the 6 squares fold.", "The counts of row 2 and column C aren't met."]
  click_squares(tab, "A1 B1 C1")
  tab.click("Shake")
  expect coach(tab) == [
    "4 of the 6 squares fold.",
    "The acorn at B2 should stay stiff, but can fold.",
    "The count of row 2 isn't met.",
  ]
}

test "shaking an empty bridge leaves the lesson's advice in place" {
  tab = open_bridge("lesson-1")
  tab.click("Shake")
  expect tab.is_visible("Count the braces")
}

test "an ant that's put back gets its warning, and not the report of an earlier shake" {
  tab = open_bridge("lesson-1")
  click_squares(tab, "C2")
  tab.click("Shake")
  click_squares(tab, "C2 C2")
  expect coach(tab) == ["Column C has 1 bracing ant, but its count is 0."]
}
