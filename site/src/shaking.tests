// Which squares a shake folds. reports.tests has what the coach says of it.
import test_tabs { BrowserTab, open_blank_tab, wait }
import ./playing { click_squares, open_bridge, square }

with test_tabs

// Names the squares of a list that aren't drawn with right angles just now.
fn folded(tab: BrowserTab, names: Str) -> Text {
  names.words().list().filter(name => skew(tab, name) > 0.01).join(" ")
}

// The cosine of a square's corner, from its "matrix(a,b,c,d,x,y)".
fn skew(tab: BrowserTab, name: Str) -> F64 {
  transform = tab.attribute(square(name), "transform") else panic("the square has no transform")
  numbers = transform[7..].split(',').list().filter_map(word => word.to_float())
  (numbers[0] * numbers[2] + numbers[1] * numbers[3]).abs()
}

test "a shake folds just the squares that no chain holds, and then settles" {
  tab = open_bridge("lesson-3")
  click_squares(tab, "A1 C1 A3")
  tab.click("Shake")
  wait(1800ms)
  expect folded(tab, "A1 B1 C1 A2 C2 A3 B3 C3") == "B1 A2 C2 B3"
  wait(2s)
  expect folded(tab, "A1 B1 C1 A2 B2 C2 A3 B3 C3") == ""
}

test "an ant that's placed during a shake stiffens its square" {
  tab = open_bridge("lesson-3")
  tab.click("Shake")
  wait(1800ms)
  expect folded(tab, "A1 C3") == "A1 C3"
  tab.press_in(square("A1"), "enter")
  expect folded(tab, "A1 C3") == "C3"
}

test "someone who asks for less motion gets one still picture" {
  tab = open_blank_tab()
  tab.set_reduced_motion(true)
  tab.visit("/")
  tab.click("Shake")
  at_first = skew(tab, "A1")
  wait(1s)
  expect at_first > 0.01 and skew(tab, "A1") == at_first
  wait(3s)
  expect folded(tab, "A1") == ""
}

test "another bridge opens at rest, and isn't given the last one's report" {
  tab = open_bridge("lesson-3")
  click_squares(tab, "A1")
  tab.click("Shake")
  wait(1s)
  tab.click("Following bridge")
  wait(800ms)
  click_squares(tab, "A1")
  expect folded(tab, "B2 C3") == "" and tab.is_visible("No idle ants")
}

test "the still picture folds an acorn that the report says can fold" {
  tab = open_blank_tab()
  tab.set_reduced_motion(true)
  tab.visit("/?bridge=ravine-1")
  click_squares(tab, "A1 C2 E3")
  tab.click("Shake")
  expect tab.is_visible("The acorns at C3 and B5 should stay stiff, but can fold.")

  // Each corner is at least three degrees from a right angle.
  expect skew(tab, each("C3", "B5", "G1", "A2")) > 0.052
}
