// The controls act on the game or on the draft, whichever is on show.
import test_tabs { role }
import ./playing { braces, click_squares, crosses, open_bridge }

with test_tabs

test "a game and the draft each keep their own tool" {
  tab = open_bridge("lesson-3")
  tab.click("Cross")
  tab.click(role(:tab, "Workshop"))
  expect tab.attribute("Ant", "aria-pressed") == "true"
  expect tab.attribute("Mark", "aria-pressed") == "false"
  tab.click(role(:tab, "Lessons"))
  expect tab.attribute("Cross", "aria-pressed") == "true"
  click_squares(tab, "B3")
  expect (braces(tab), crosses(tab)) == ("", "B3")
}
