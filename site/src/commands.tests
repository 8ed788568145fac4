// The keyboard's shortcuts, and the help that lists them.
import test_tabs { open_tab, role }
import ./playing { braces, click_squares, crosses, open_bridge, square }

with test_tabs

test "the keys switch tools, undo, redo, ask for a hint and shake" {
  tab = open_bridge("lesson-3")
  click_squares(tab, "A1")
  tab.press("t")
  click_squares(tab, "C3")
  tab.press("ctrl+z")
  expect (braces(tab), crosses(tab)) == ("A1", "")
  tab.press("ctrl+shift+z")
  expect crosses(tab) == "C3"
  tab.press("h")
  expect tab.is_visible("Place the ant")
  tab.press("s")
  expect tab.is_visible("Not ready to cross")
}

test "a hint stays up while its key is held" {
  tab = open_bridge("lesson-3")
  tab.key_down("h")
  tab.key_repeat("h")
  tab.key_up("h")
  expect tab.is_visible("Place the ants")
}

test "a key that's held does what one press does" {
  (pressed, held) = (open_bridge("lesson-3"), open_tab("/?bridge=lesson-3", browser: "other"))
  shortcuts = commands.filter(command => command.id is not :undo | :redo).map(it => copy it.keys)
  (key, repeats) = (each(shortcuts + ["enter", "space", "x"]), each(1, 2))
  pressed.press_in(square("A1"), key)
  held.focus(square("A1"))
  held.key_down(key)
  for _ in 0..repeats { held.key_repeat(key) }
  held.key_up(key)
  expect held.screen() == pressed.screen()
}

test "Undo and Redo go on for as long as their keys are held" {
  tab = open_bridge("lesson-3")
  click_squares(tab, "A1 C1 B2")
  tab.key_down("control")
  tab.key_down("z")
  tab.key_repeat("z")
  tab.key_up("z")
  expect braces(tab) == "A1"
  tab.key_down("shift")
  tab.key_down("z")
  tab.key_repeat("z")
  expect braces(tab) == "A1 C1 B2"
}

test "the help opens by its button or its key, and keeps keys from the bridge" {
  tab = open_tab("/")
  click_squares(tab, "A2")
  tab.click("How to play")
  tab.press("ctrl+z")
  tab.click("Close")
  expect braces(tab) == "A2" and not tab.is_visible(role(:dialog))
  tab.press("?")
  expect tab.is_visible(role(:dialog))
  tab.press("escape")
  expect not tab.is_visible(role(:dialog))
}
