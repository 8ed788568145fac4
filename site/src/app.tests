// What the bridge and its key show, and what a press on a square does.
import test_tabs { BrowserTab, css, open_tab }
import ./playing { braces, click_squares, crosses, open_bridge, square, squares_with }

with test_tabs

test "the bridge shows its counts and its marks" {
  tab = open_bridge("lesson-5")
  expect tab.texts(css(".count")) == ["2", "1", "2", "1", "1", "2", "1"]
  expect (squares_with(tab, " .acorn"), squares_with(tab, " .dewdrop")) == ("B2", "C3")
  expect tab.count(css(".struts use")) == 4 * 4 + 3 * 5
}

test "a press places an ant, and a second takes it away" {
  tab = open_tab("/")
  click_squares(tab, "A2 B1")
  expect braces(tab) == "B1 A2"
  click_squares(tab, "A2")
  expect braces(tab) == "B1"
}

test "a cross replaces an ant, and an ant replaces a cross" {
  tab = open_tab("/")
  click_squares(tab, "A2")
  tab.click("Cross")
  click_squares(tab, "A2 A1")
  expect (braces(tab), crosses(tab)) == ("", "A1 A2")
  tab.click("Ant")
  click_squares(tab, "A1")
  expect (braces(tab), crosses(tab)) == ("A1", "A2")
}

test "a marked square takes no ant" {
  tab = open_bridge("lesson-5")
  click_squares(tab, "B2 C3")
  expect braces(tab) == ""
}

test "a square is tinted and called stiff when a chain holds it" {
  tab = open_bridge("lesson-5")
  click_squares(tab, "B1 C1 C2 A3")
  expect squares_with(tab, ".stiff.group-0") == "B1 C1 B2 C2"
  expect squares_with(tab, ".stiff.group-2") == "A3"
  expect tab.attribute(square("B2"), "aria-label") == "B2, acorn, stiff"
  expect tab.attribute(square("A1"), "aria-label") == "A1, empty, floppy"
}

test "a line that has its count is crossed off, and one that has too many is flagged" {
  tab = open_tab("/")
  click_squares(tab, "B1")
  expect squares_with(tab, " .cross.faint") == "A1 C1 D1 C2 C3"
  expect tab.texts(css(".count.met")) == ["1", "0"]
  click_squares(tab, "A1")
  expect tab.attribute(css(".count.over"), "aria-label") == "row 1 has 2 of 1 brace"
}

test "a loop of braces and a dewdrop that's held are ringed" {
  tab = open_bridge("lesson-3")
  click_squares(tab, "A2 B2 A3 B3")
  expect squares_with(tab, ".at-fault") == "A2 B2 A3 B3"
  click_squares(tab, "B3 A1")
  expect squares_with(tab, ".at-fault") == "B1"
}

test "the key counts the clues of each kind that are satisfied" {
  tab = open_bridge("lesson-5")
  expect tab.texts(css(".tally .badge")) == ["0 of 7 met", "0 of 1 stiff", "1 of 1 floppy"]
  click_squares(tab, "B1 C1 C2 B3")
  expect tab.texts(css(".tally .badge")) == ["3 of 7 met", "1 of 1 stiff", "0 of 1 floppy"]
}

test "the key leaves out a kind of clue that the bridge doesn't have" {
  expect open_bridge("lesson-1").texts(css(".tally .badge")) == ["1 of 7 met"]
}

test "a right click crosses a square off" {
  tab = open_tab("/")
  tab.right_click(square("A1"))
  expect (braces(tab), crosses(tab)) == ("", "A1")
}

test "no run of presses makes the page panic" {
  set_time_limit(2m)
  tab = open_bridge(each("lesson-2", "lesson-5", "brook-3"))
  tab.set_frame_rate(2)
  tab.run_random_steps(150)
}

fn center(tab: BrowserTab, target: Str) -> (Int, Int) {
  box = tab.bounding_box(target)
  (
    (box.x + box.width / 2.0).to_int_clamped(0, 9999),
    (box.y + box.height / 2.0).to_int_clamped(0, 9999),
  )
}

test "each count and each name is in line with its own squares" {
  tab = open_bridge("lesson-5")
  (x, y) = center(tab, css("[data-square=D2] .pane"))
  (left, level) = center(tab, css("[aria-label='row 2 has 0 of 1 brace'] circle"))
  (above, top) = center(tab, css("[aria-label='column D has 0 of 1 brace'] circle"))
  expect left < x and (level - y).abs() <= 1 and top < y and (above - x).abs() <= 1
  expect (center(tab, css(".name", text: "2")).1 - y).abs() <= 1
  expect (center(tab, css(".name", text: "D")).0 - x).abs() <= 1
}
