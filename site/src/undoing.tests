// Undo and Redo, in a game and in the Workshop.
import test_tabs { BrowserTab, open_tab, role }
import ./playing { braces, click_squares, open_bridge, open_workshop, square }

with test_tabs

test "moves can be undone and redone, and so can clearing the bridge" {
  tab = open_bridge("lesson-3")
  expect tab.is_disabled("Undo") and tab.is_disabled("Redo") and tab.is_disabled("Clear")
  click_squares(tab, "A1 C1")
  tab.click("Clear")
  expect braces(tab) == ""
  tab.click("Undo")
  expect braces(tab) == "A1 C1"
  tab.click("Undo")
  expect braces(tab) == "A1"
  tab.click("Redo")
  expect braces(tab) == "A1 C1"
}

test "two tabs share a bridge, and neither undoes the other's moves or is moved by it" {
  (first, second) = (open_tab("/"), open_tab("/"))
  click_squares(first, "A2")
  click_squares(second, "B2")
  expect braces(first) == "A2 B2" and first.is_disabled("Undo")
  second.click("Following bridge")
  click_squares(second, "C2")
  click_squares(first, "D2")
  expect (braces(first), braces(second)) == ("A2 B2 D2", "C2")
}

test "a bridge that was cleared can be got back, though another tab has played another" {
  (first, second) = (open_bridge("lesson-3"), open_bridge("lesson-2"))
  click_squares(first, "A1 C1")
  first.click("Clear")
  click_squares(second, "B1")
  expect first.is_enabled("Undo")
  first.click("Undo")
  expect (braces(first), braces(second)) == ("A1 C1", "B1")
}

test "the draft's Undo outlasts Play it, and a game's doesn't outlast a visit to the Workshop" {
  tab = open_workshop()
  click_squares(tab, "A1 B1")
  tab.click("Play it")
  click_squares(tab, "C3")
  tab.click(role(:tab, "Workshop"))
  tab.click("Undo")
  expect braces(tab) == "A1"
  tab.back()
  expect tab.is_visible("Homemade bridge") and braces(tab) == "C3" and tab.is_disabled("Undo")
}

// A key is quicker to test than a click.
fn press_often(tab: BrowserTab, target: Str, times: Int) {
  tab.focus(target)
  for _ in 0..times { tab.press("enter") }
}

test "Undo gets back past a Clear that was 1,000 moves ago, and Redo as far forward" {
  set_time_limit(5m)
  (address, ants, pressed) =
    each(("/?bridge=ravine-1", "C2 E2", "A1"), ("/?workshop", "A1 B1 A2 C3", "E4"))
  (tab, placed) = (open_tab(address), ants.words().list().size)
  click_squares(tab, ants)
  tab.click("Clear")
  press_often(tab, square(pressed), 1000)
  press_often(tab, "Undo", 1000)
  expect braces(tab) == "" and tab.is_enabled("Undo")
  tab.click("Undo")
  expect braces(tab) == ants
  press_often(tab, "Undo", placed)
  expect braces(tab) == "" and tab.is_disabled("Undo")
  press_often(tab, "Redo", placed + 1000)
  expect braces(tab) == pressed
  tab.click("Redo")
  expect braces(tab) == "" and tab.is_disabled("Redo")
}
