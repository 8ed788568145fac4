// Steps and questions that the page tests share.
import test_tabs { BrowserTab, css, open_blank_tab, open_tab, role }

pub const largest_bridge =
  "own-412112xx-x2132x1x-ooaoaoooooooaaoaoooooooaoooooooooodoooooooooaaoaoaaoaaaoooaaaaaa"

pub fn open_bridge(name: Str) -> BrowserTab { open_tab("/?bridge={name}") }
pub fn open_workshop() -> BrowserTab { open_tab("/?workshop") }

pub fn visit_on_a_phone(address: Str, width: Int, height: Int) -> BrowserTab {
  tab = open_blank_tab()
  tab.add_touch_screen()
  tab.resize(width, height)
  tab.visit(address)
  tab
}

// Opens a bridge, places these ants, and presses Hint.
pub fn hint_on(bridge: Str, ants: Str = "") -> BrowserTab {
  tab = open_bridge(bridge)
  click_squares(tab, ants)
  tab.click("Hint")
  tab
}

pub fn square(name: Str) -> Text { css("[data-square={name}]") }

// The switch that hides a draft's count, for a line such as "row 1".
pub fn count_of(line: Str) -> Text { css("[aria-label^='Count of {line},']") }

// The control that has a hint explain this square.
pub fn choice(name: Str) -> Text { role(:radio, name) }

// Clicks each square of a list such as "A1 C2".
pub fn click_squares(tab: BrowserTab, names: Str) {
  for name in names.words() { tab.click(square(name)) }
}

// Crosses each square off in a game, or marks it in a draft.
pub fn right_click_squares(tab: BrowserTab, names: Str) {
  for name in names.words() { tab.right_click(square(name)) }
}

// Names the squares that pass a test, in reading order.
fn names_where(passes: fn(Str) -> Bool) -> Text {
  var names = List<Text>()
  for row in 1..=8 {
    for column in "ABCDEFGH".chars {
      if passes("{column}{row}") { names.push("{column}{row}") }
    }
  }

  names.join(" ")
}

// Names the squares that match a selector, which goes on from the square's own element.
pub fn squares_with(tab: BrowserTab, selector: Str) -> Text {
  names_where(name => tab.count(css("[data-square={name}]{selector}")) > 0)
}

// Whether just these squares have the figure. It takes far fewer queries than `squares_with`.
pub fn draws_just(tab: BrowserTab, figure: Str, names: [Text]) -> Bool {
  tab.count(css(".square {figure}")) == names.size
    and names.all(name => tab.count(css("[data-square={name}] {figure}")) == 1)
}

// Names the squares whose strands are lit in the diagram.
pub fn lit_strands(tab: BrowserTab) -> Text {
  names_where(name => tab.count(css(".strand.lit[data-brace={name}]")) > 0)
}

pub fn braces(tab: BrowserTab) -> Text { squares_with(tab, " .brace") }
pub fn crosses(tab: BrowserTab) -> Text { squares_with(tab, " .cross:not(.faint)") }

// The squares that a hint rings, and those that a draft's verdict does.
pub fn hinted(tab: BrowserTab) -> Text { squares_with(tab, ".hinted") }
pub fn undecided(tab: BrowserTab) -> Text { squares_with(tab, ".undecided") }

// Names the squares at which the drawn chain turns, on a bridge of this size that's at rest.
pub fn trail(tab: BrowserTab, rows: Int, columns: Int) -> Text {
  if tab.count(css(".trail")) == 0 { return "" }
  points = tab.attribute(css(".trail .dashes"), "points") else panic("the trail has no points")
  var names = List<Text>()
  for point in points.words() {
    [x, y] = point.split(',').list().filter_map(word => word.to_float()?.to_int())
      else panic("a point has two numbers")
    names.push("{Char(u8('A' + (x + 50 * columns) / 100))}{1 + (y + 50 * rows) / 100}")
  }

  names.join(" ")
}

// The coach's heading, its paragraphs and its buttons.
pub fn heading(tab: BrowserTab) -> Text { tab.texts(css(".coach h2"))[0] }
pub fn coach(tab: BrowserTab) -> List<Text> { tab.texts(css(".coach p")) }
pub fn offers(tab: BrowserTab) -> List<Text> { tab.texts(css(".coach button")) }

pub fn has_tick(tab: BrowserTab) -> Bool {
  ticks = tab.count(css("[aria-label=solved]"))
  expect ticks <= 1
  ticks == 1
}

pub fn follow_the_hints(tab: BrowserTab) {
  while not tab.is_visible("The bridge holds!") {
    tab.click("Hint")
    tab.click(css(".coach button"))
  }
}
