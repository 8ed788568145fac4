// What fits on a small screen, and what's in sight there, where the coach is below the bridge.
import test_tabs { BrowserTab, css, wait }
import ./playing {
  braces, choice, click_squares, coach, count_of, follow_the_hints, largest_bridge, open_bridge,
  square, squares_with, undecided, visit_on_a_phone,
}

with test_tabs

fn open_on_a_phone(bridge: Str, width: Int, height: Int) -> BrowserTab {
  visit_on_a_phone("/?bridge={bridge}", width, height)
}

fn is_in_sight(tab: BrowserTab, selector: Str, width: F64, height: F64) -> Bool {
  tab.bounding_boxes(css(selector)).all(box => {
    box.x >= 0.0 and box.x + box.width <= width and box.y >= 0.0 and box.y + box.height <= height
  })
}

test "a Ravine bridge fits a phone, with squares that a finger can hit" {
  tab = open_bridge("ravine-1")
  tab.resize(360, 700)
  expect not tab.overflows_horizontally(css("html"))
  expect tab.bounding_box(square("A1")).width > 36.0
  expect tab.bounding_boxes(css(".count, .name"))
    .all(box => box.x >= 0.0 and box.x + box.width <= 360.0)
}

test "the largest homemade bridge fits a phone, and its hints finish it" {
  set_time_limit(2m)
  tab = open_bridge(largest_bridge)
  tab.resize(375, 667)
  expect tab.count(css(".square")) == 64 and not tab.overflows_horizontally(css("html"))
  expect tab.bounding_boxes(css(".square, .count, .name"))
    .all(box => box.x >= 0.0 and box.x + box.width <= 375.0)
  follow_the_hints(tab)
  expect braces(tab) == "B1 F1 G1 H1 D2 E3 F3 E4 A5 C6 D6 D7 H7 B8"
}

test "the largest draft can be made by touch on a phone, with its verdict in sight" {
  tab = visit_on_a_phone("/?workshop", 375, 667)
  tab.type("Rows", "8")
  tab.type("Columns", "8")
  for target in [square("H8"), "Mark", square("A1"), count_of("row 8"), count_of("column H")] {
    tab.tap(target)
  }

  expect (braces(tab), squares_with(tab, " .dewdrop"), undecided(tab)) == ("H8", "A1", "H8")
  expect not tab.overflows_horizontally(css("html"))
  expect tab.bounding_boxes(css(".square, .count, [role=tab], .toolbar > *, .coach h2"))
    .all(box => box.x >= 0.0 and box.x + box.width <= 375.0 and box.y + box.height <= 667.0)
  expect tab.bounding_boxes(css(".square, .count")).all(box => min(box.width, box.height) > 28.0)
}

test "Hint brings every square and its first sentence into sight, wherever the page was" {
  tab = open_on_a_phone("ravine-1", 375, 667)
  tab.scroll_by(css("h1"), 0.0, each(0.0, 400.0))
  tab.tap("Hint")
  expect tab.texts(css("#first-sentence")) == ["The acorn at C3 rules out A3, D3, C4, C5 and C6."]
  expect tab.count(css(".square")) == 42
  expect is_in_sight(tab, ".square, #first-sentence", 375.0, 667.0)
}

test "each hint's first sentence is in sight with the squares, on a small bridge and on the largest" {
  set_time_limit(2m)
  tab = open_on_a_phone(each("lesson-6", largest_bridge), 375, 667)
  while not tab.is_visible("The bridge holds!") {
    tab.tap("Hint")
    expect is_in_sight(tab, ".square, #first-sentence", 375.0, 667.0)
    tab.tap(css(".coach button"))
  }
}

test "a hint that names 31 squares has its first sentence in sight with them" {
  tab = open_on_a_phone(
    "own-xxxxxxxx-2xxxx1xx-aooooaoaoaaaooooooaaaooooooooaaooooaaoooooaoaoooooaaoooooooodooa",
    375,
    667,
  )
  tab.tap("Hint")
  expect tab.count(css(".hinted")) == 31 and tab.count(css(".choices input")) == 31
  expect not tab.overflows_horizontally(css("html"))
  expect is_in_sight(tab, ".square, #first-sentence", 375.0, 667.0)
}

test "where the bridge and the hint can't both fit, the first sentence shows" {
  tab = open_on_a_phone("ravine-1", 667, 375)
  tab.tap("Hint")
  expect is_in_sight(tab, "#first-sentence", 667.0, 375.0)
}

test "the bridge keeps still while a hint is followed by hand" {
  tab = open_on_a_phone("ravine-1", 375, 667)
  tab.tap("Cross")
  tab.tap("Hint")
  place = tab.bounding_box(css(".stage"))
  for name in "A3 D3 C4 C5 C6".words() {
    tab.tap(square(name))
    expect tab.bounding_box(css(".stage")) == place
  }
}

test "a hint's square can be chosen by taps, with the bridge in sight and nothing moving" {
  tab = open_on_a_phone("ravine-1", 375, 667)
  tab.tap("Cross")
  tab.tap("Hint")
  expect is_in_sight(tab, ".square, .choices", 375.0, 667.0)

  // D3's choice is now where Hint was, so a tap at once would be ignored as a double tap.
  wait(1s)
  places = tab.bounding_boxes(css(".stage, .choices input"))
  for name in "D3 C6 C5 A3 C4".words() {
    tab.tap(choice(name))
    expect coach(tab)[0].contains("one at {name} would fill")
    expect tab.bounding_boxes(css(".stage, .choices input")) == places
  }

  tab.tap(square("D3"))
  expect coach(tab)[0].contains("one at C4 would fill")
  tab.tap(square("C4"))
  expect coach(tab)[0].contains("one at A3 would fill")
}

test "a hint moves nothing in a wide window" {
  tab = open_on_a_phone("ravine-1", 1280, 800)
  place = tab.bounding_box(css(".stage"))
  tab.tap("Hint")
  expect tab.bounding_box(css(".stage")) == place and is_in_sight(tab, ".coach", 1280.0, 800.0)
}

test "Shake brings every square and its report into sight" {
  tab = open_on_a_phone("ravine-1", 375, 667)
  tab.tap(square("C2"))
  tab.tap("Shake")
  expect tab.is_visible("Not ready to cross") and coach(tab)[0] == "41 of the 42 squares fold."
  expect is_in_sight(tab, ".square, .coach h2, .coach p", 375.0, 667.0)
}

test "a shake moves nothing in a wide window" {
  tab = open_on_a_phone("ravine-1", 1280, 800)
  tab.tap(square("C2"))
  place = tab.bounding_box(css(".stage"))
  tab.tap("Shake")
  expect tab.is_visible("Not ready to cross") and tab.bounding_box(css(".stage")) == place
}

// A short report and a long one of a game, and a report under each of a draft's verdicts.
const shaken: List<(Text, Text)> = [
  ("/?bridge=lesson-3", "A1"),
  ("/?bridge=ravine-1", "A1 B1 D1 D2 F1 C2"),
  ("/?workshop", "A1 B1 A2"),
  ("/?workshop", "A1 B2 C3"),
  ("/?workshop", "A1 B1 A2 B2"),
]

// The line that begins "41 of the 42 squares fold."
const first_finding = ".coach:not(:has(.report)) p:first-of-type, .report"

test "every shake that gives a report brings it into sight with the squares, wherever the page was" {
  set_time_limit(2m)
  (address, ants) = each(shaken)
  tab = visit_on_a_phone(address, 375, 667)
  tab.set_frame_rate(2)
  click_squares(tab, ants)
  for distance in [-900.0, 900.0] {
    tab.scroll_by(css(".stage"), 0.0, distance)
    tab.press("s")
    expect tab.has_text(css(first_finding), "squares fold.")
    expect is_in_sight(tab, ".square, {first_finding}", 375.0, 667.0)
  }
}

test "where the bridge and the report can't both fit, its first sentence shows" {
  (address, ants) = each(shaken[1..3])
  tab = visit_on_a_phone(address, 667, 375)
  click_squares(tab, ants)
  tab.tap("Shake")
  expect is_in_sight(tab, first_finding, 667.0, 375.0)
}

test "a shake with no report scrolls nothing" {
  (address, ants) =
    each(("/?bridge=ravine-1", ""), ("/?bridge=lesson-3", "A1 C1 B2 A3"), ("/?workshop", ""))
  tab = visit_on_a_phone(address, 375, 667)
  click_squares(tab, ants)
  place = tab.bounding_box(css(".stage"))
  tab.tap("Shake")
  expect not tab.has_text(css(".coach"), "fold.") and tab.bounding_box(css(".stage")) == place
}

test "a report that comes back from behind a hint scrolls nothing" {
  tab = open_on_a_phone("ravine-1", 375, 667)
  tab.tap(square("C2"))
  for key in "s h".words() { tab.press(key) }
  tab.scroll_by(css(".stage"), 0.0, -900.0)
  place = tab.bounding_box(css(".stage"))
  tab.press("h")
  expect tab.is_visible("Not ready to cross") and tab.bounding_box(css(".stage")) == place
}
