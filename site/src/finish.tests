// What happens once a bridge holds.
import test_tabs { css, wait }
import ./playing {
  braces, click_squares, coach, follow_the_hints, has_tick, open_bridge, square, trail,
}

with test_tabs

test "the last ant shakes the bridge, and then the colony crosses" {
  tab = open_bridge("lesson-2")
  at_rest = tab.attribute(square("A1"), "transform")
  click_squares(tab, "A1 B1 A2")
  expect not tab.is_visible("The bridge holds!")
  click_squares(tab, "C2")
  expect tab.is_visible("The bridge holds!") and tab.is_disabled("Hint")
  expect coach(tab)
    == ["4 ants hold all 6 squares stiff. The longest chain is 3 ants long.", "Lessons: 1 solved"]
  wait(1s)
  expect tab.attribute(square("A1"), "transform") != at_rest and tab.count(css(".marching")) == 0
  wait(3s)
  expect tab.attribute(square("A1"), "transform") == at_rest and tab.count(css(".marching")) == 1
}

test "a finished bridge takes no more pieces, but still shows its chains" {
  tab = open_bridge("lesson-6")
  click_squares(tab, "A1 A2 B2 C3 A1 A3 B1")
  expect braces(tab) == "A1 A2 B2 C3" and trail(tab, 3, 3) == "B1 A1 A2 B2"
  expect coach(tab)[0]
    == "4 ants hold 5 of the 9 squares stiff, and the rest sway. The longest chain is 3 ants long."
}

test "a larger bridge has the longest chain that was worked out by hand" {
  tab = open_bridge("gully-1")
  click_squares(tab, "A1 E1 F2 B3 C3 D3 B4 E4 F5")
  expect coach(tab)[0]
    == "9 ants hold 17 of the 30 squares stiff, and the rest sway. The longest chain is 5 ants long."
}

test "a bridge stays ticked when it's cleared, and counts once however often it's solved" {
  tab = open_bridge("lesson-3")
  expect not has_tick(tab)
  click_squares(tab, "A1 C1 B2 A3")
  tab.click("Clear")
  tab.reload()
  expect has_tick(tab) and tab.count(css(".marching")) == 0
  click_squares(tab, "A1 C1 B2 A3")
  expect coach(tab)[1] == "Lessons: 1 solved"
}

test "the last lesson leads on to the Brook, where hints alone finish a bridge" {
  tab = open_bridge("lesson-6")
  click_squares(tab, "A1 A2 B2 C3")
  tab.click("On to Brook 1")
  follow_the_hints(tab)
  expect braces(tab) == "C1 E1 A2 B3 D3 A4 C4" and coach(tab)[1] == "Brook: 1 solved"
}

test "the link that's copied names the bridge, and the page says so" {
  tab = open_bridge("lesson-2")
  click_squares(tab, "A1 B1 A2 C2")
  tab.click("Copy link")
  expect (tab.copied() else "").ends_with("/?bridge=lesson-2")
  expect tab.is_visible("Copied a link to Lesson 2.")
}

test "a finished bridge gives no hint, though it has a square that's not crossed off" {
  tab = open_bridge("gully-1")
  click_squares(tab, "E5 B3 C3 D3 F2 B4 E4 E1 A1 F5")
  tab.press("h")
  expect tab.count(css(".hinted")) == 1
  click_squares(tab, "E5")
  expect tab.is_visible("The bridge holds!") and tab.count(css(".hinted")) == 0
  tab.press("h")
  expect tab.count(css(".hinted")) == 0
  tab.click("Undo")
  expect tab.count(css(".hinted")) == 0
}
