// What's in sight on a small screen, where the hint is below the bridge.
import test_tabs { BrowserTab, css, open_blank_tab }
import ./playing { square }

with test_tabs

const largest =
  "own-412112xx-x2132x1x-ooaoaoooooooaaoaoooooooaoooooooooodoooooooooaaoaoaaoaaaoooaaaaaa"

fn open_on_a_phone(bridge: Str, width: Int, height: Int) -> BrowserTab {
  tab = open_blank_tab()
  tab.add_touch_screen()
  tab.resize(width, height)
  tab.visit("/?bridge={bridge}")
  tab
}

fn is_in_sight(tab: BrowserTab, selector: Str, width: F64, height: F64) -> Bool {
  tab.bounding_boxes(css(selector)).all(box => {
    box.x >= 0.0 and box.x + box.width <= width and box.y >= 0.0 and box.y + box.height <= height
  })
}

test "Hint brings every square and its first sentence into sight, wherever the page was" {
  tab = open_on_a_phone("ravine-1", 375, 667)
  tab.scroll_by(css("h1"), 0.0, each(0.0, 400.0))
  tab.tap("Hint")
  expect tab.texts(css("#first-sentence")) == ["The acorn at C3 rules out A3, D3, C4, C5 and C6."]
  expect tab.count(css(".square")) == 42
  expect is_in_sight(tab, ".square, #first-sentence", 375.0, 667.0)
}

test "so does each hint for a small bridge and for the largest" {
  set_time_limit(2m)
  tab = open_on_a_phone(each("lesson-6", largest), 375, 667)
  while not tab.is_visible("The bridge holds!") {
    tab.tap("Hint")
    expect is_in_sight(tab, ".square, #first-sentence", 375.0, 667.0)
    tab.tap(css(".coach button"))
  }
}

test "so does a hint that names 31 squares" {
  tab = open_on_a_phone(
    "own-xxxxxxxx-2xxxx1xx-aooooaoaoaaaooooooaaaooooooooaaooooaaoooooaoaoooooaaoooooooodooa",
    375,
    667,
  )
  tab.tap("Hint")
  expect tab.count(css(".hinted")) == 31
  expect is_in_sight(tab, ".square, #first-sentence", 375.0, 667.0)
}

test "where the bridge and the hint can't both fit, the first sentence shows" {
  tab = open_on_a_phone("ravine-1", 667, 375)
  tab.tap("Hint")
  expect is_in_sight(tab, "#first-sentence", 667.0, 375.0)
}

test "the bridge keeps still while a hint is followed by hand" {
  tab = open_on_a_phone("ravine-1", 375, 667)
  tab.tap("Cross")
  tab.tap("Hint")
  place = tab.bounding_box(css(".stage"))
  for name in "A3 D3 C4 C5 C6".words() {
    tab.tap(square(name))
    expect tab.bounding_box(css(".stage")) == place
  }
}

test "a hint moves nothing in a wide window" {
  tab = open_on_a_phone("ravine-1", 1280, 800)
  place = tab.bounding_box(css(".stage"))
  tab.tap("Hint")
  expect tab.bounding_box(css(".stage")) == place and is_in_sight(tab, ".coach", 1280.0, 800.0)
}
