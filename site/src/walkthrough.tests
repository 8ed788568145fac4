// The two walks through the page that README.md gives a newcomer, step for step.
import test_tabs { open_tab, role }
import ./playing { click_squares, coach, heading, open_bridge, squares_with }

with test_tabs

test "README.md's first bridge plays as it says" {
  tab = open_bridge("lesson-2")
  click_squares(tab, "A2 C2")
  expect squares_with(tab, " .cross.faint") == "C1"
  tab.click("Shake")
  expect coach(tab)
    == ["4 of the 6 squares fold.", "The acorn at B2 should stay stiff, but can fold."]
  click_squares(tab, "A1 B1")
  expect heading(tab) == "The bridge holds!"
}

test "README.md's homemade bridge is made and sent as it says" {
  tab = open_tab("/")
  tab.click(role(:tab, "Workshop"))
  tab.type("Rows", "3")
  tab.type("Columns", "3")
  click_squares(tab, "A1 B1 A2 C3")
  expect heading(tab) == "9 squares can't be worked out yet."
  tab.click("Mark")
  click_squares(tab, "B2")
  expect squares_with(tab, " .acorn") == "B2" and heading(tab) == "Ready to share."
  tab.click("Copy link")
  expect (tab.copied() else "").ends_with("?bridge=own-211-211-ooooaoooo")
}
