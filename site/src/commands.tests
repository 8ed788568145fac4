import test_tabs { open_tab, role }
import ./playing { braces, click_squares, crosses, open_bridge }

with test_tabs

test "the keys switch tools, undo, redo, ask for a hint and shake" {
  tab = open_bridge("lesson-3")
  click_squares(tab, "A1")
  tab.press("t")
  click_squares(tab, "C3")
  tab.press("ctrl+z")
  expect (braces(tab), crosses(tab)) == ("A1", "")
  tab.press("ctrl+shift+z")
  expect crosses(tab) == "C3"
  tab.press("h")
  expect tab.is_visible("Place the ant")
  tab.press("s")
  expect tab.is_visible("Not ready to cross")
}

test "a hint stays up while its key is held" {
  tab = open_bridge("lesson-3")
  tab.key_down("h")
  tab.key_repeat("h")
  tab.key_up("h")
  expect tab.is_visible("Place the ants")
}

test "the help opens by its button or its key, and keeps keys from the bridge" {
  tab = open_tab("/")
  click_squares(tab, "A2")
  tab.click("How to play")
  tab.press("ctrl+z")
  tab.click("Close")
  expect braces(tab) == "A2" and not tab.is_visible(role(:dialog))
  tab.press("?")
  expect tab.is_visible(role(:dialog))
  tab.press("escape")
  expect not tab.is_visible(role(:dialog))
}
