// The controls act on the game or on the draft, whichever is on show.
import test_tabs { role }
import ./playing { braces, click_squares, crosses, hinted, open_bridge, square, squares_with }

with test_tabs

test "a game and the draft each keep their own tool" {
  tab = open_bridge("lesson-3")
  tab.click("Cross")
  tab.click(role(:tab, "Workshop"))
  expect tab.attribute("Ant", "aria-pressed") == "true"
  expect tab.attribute("Mark", "aria-pressed") == "false"
  tab.click(role(:tab, "Lessons"))
  expect tab.attribute("Cross", "aria-pressed") == "true"
  click_squares(tab, "B3")
  expect (braces(tab), crosses(tab)) == ("", "B3")
}

test "no key that's pressed in the Workshop reaches the bridge that was being played" {
  tab = open_bridge("lesson-3")
  click_squares(tab, "A1 C1 B2")
  progress = tab.stored(:local, "ant-bridge-progress")
  tab.click(role(:tab, "Workshop"))
  tab.focus(square("A3"))
  for key in "ctrl+z h enter t right enter down x ctrl+z ctrl+shift+z".words() { tab.press(key) }
  expect (braces(tab), squares_with(tab, " .dewdrop")) == ("A3", "B3 B4")
  expect hinted(tab) == ""
  tab.click("Clear")
  expect tab.stored(:local, "ant-bridge-progress") == progress
  tab.back()
  expect braces(tab) == "A1 C1 B2" and tab.attribute("Ant", "aria-pressed") == "true"
}
