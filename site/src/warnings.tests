// The faults that the coach mentions at once, and which of them comes first.
import test_tabs
import ./playing { click_squares, coach, open_bridge, trail }

with test_tabs

test "a dewdrop that's held gets a warning at once, with its chain" {
  tab = open_bridge("lesson-3")
  click_squares(tab, "A1 C1 A2")
  expect coach(tab)[0] == "This chain holds the dewdrop at C2 stiff, but it has to fold."
  expect trail(tab, 3, 3) == "C2 A2 A1 C1"
  click_squares(tab, "A2")
  expect tab.is_visible("Leave it floppy")
}

test "the ant that closes a loop is called redundant" {
  tab = open_bridge("lesson-4")
  click_squares(tab, "A1 B2 A2 B1")
  expect coach(tab)[0].starts_with("The ant at B1 is redundant.")
  expect trail(tab, 3, 4) == "B1 A1 A2 B2"
}

test "a line with too many ants gets a warning" {
  tab = open_bridge("lesson-1")
  click_squares(tab, "C2")
  expect coach(tab) == ["Column C has 1 bracing ant, but its count is 0."]
}

test "with every count met, the page still says what's missing" {
  tab = open_bridge("lesson-6")
  click_squares(tab, "A1 A2 C2 B3")
  expect coach(tab) == ["Every count is met, but no chain holds the acorn at B1."]
}

test "a held dewdrop is warned of before a redundant ant or an overfull line" {
  tab = open_bridge("lesson-3")
  click_squares(tab, "A1 A2 B2 A3 B3 C3")
  expect coach(tab)[0] == "This chain holds the dewdrop at B1 stiff, but it has to fold."
}

test "a redundant ant is warned of before an overfull line" {
  tab = open_bridge("lesson-1")
  click_squares(tab, "A1 B1 A2 B2")
  expect coach(tab)[0].starts_with("The ant at B2 is redundant.")
}
