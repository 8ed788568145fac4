// Undo and Redo, in a game and in the Workshop.
import test_tabs { BrowserTab, open_tab, role }
import ./playing { braces, click_squares, open_workshop, square }

with test_tabs

// A key is quicker to test than a click.
fn press_often(tab: BrowserTab, target: Str, times: Int) {
  tab.focus(target)
  for _ in 0..times { tab.press("enter") }
}

test "Undo gets back past a Clear that was 1,000 moves ago, and Redo as far forward" {
  set_time_limit(5m)
  (address, ants, pressed) =
    each(("/?bridge=ravine-1", "C2 E2", "A1"), ("/?workshop", "A1 B1 A2 C3", "E4"))
  (tab, placed) = (open_tab(address), ants.words().list().size)
  click_squares(tab, ants)
  tab.click("Clear")
  press_often(tab, square(pressed), 1000)
  press_often(tab, "Undo", 1000)
  expect braces(tab) == "" and tab.is_enabled("Undo")
  tab.click("Undo")
  expect braces(tab) == ants
  press_often(tab, "Undo", placed)
  expect braces(tab) == "" and tab.is_disabled("Undo")
  press_often(tab, "Redo", placed + 1000)
  expect braces(tab) == pressed
  tab.click("Redo")
  expect braces(tab) == "" and tab.is_disabled("Redo")
}

test "the draft's Undo outlasts Play it, and a game's doesn't outlast a visit to the Workshop" {
  tab = open_workshop()
  click_squares(tab, "A1 B1")
  tab.click("Play it")
  click_squares(tab, "C3")
  tab.click(role(:tab, "Workshop"))
  tab.click("Undo")
  expect braces(tab) == "A1"
  tab.back()
  expect tab.is_visible("Homemade bridge") and braces(tab) == "C3" and tab.is_disabled("Undo")
}
