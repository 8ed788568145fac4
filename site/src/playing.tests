// Steps and questions that the page tests share.
import test_tabs { BrowserTab, css, open_tab, role }

pub fn open_bridge(name: Str) -> BrowserTab { open_tab("/?bridge={name}") }

pub fn square(name: Str) -> Text { css("[data-square={name}]") }

// The control that has a hint explain this square.
pub fn choice(name: Str) -> Text { role(:radio, name) }

// Clicks each square of a list such as "A1 C2".
pub fn click_squares(tab: BrowserTab, names: Str) {
  for name in names.words() { tab.click(square(name)) }
}

// Names the squares that pass a test, in reading order.
fn names_where(passes: fn(Str) -> Bool) -> Text {
  var names = List<Text>()
  for row in 1..=8 {
    for column in "ABCDEFGH".chars {
      if passes("{column}{row}") { names.push("{column}{row}") }
    }
  }

  names.join(" ")
}

// Names the squares that match a selector, which goes on from the square's own element.
pub fn squares_with(tab: BrowserTab, selector: Str) -> Text {
  names_where(name => tab.count(css("[data-square={name}]{selector}")) > 0)
}

// Names the squares whose strands are lit in the diagram.
pub fn lit_strands(tab: BrowserTab) -> Text {
  names_where(name => tab.count(css(".strand.lit[data-brace={name}]")) > 0)
}

pub fn braces(tab: BrowserTab) -> Text { squares_with(tab, " .brace") }
pub fn crosses(tab: BrowserTab) -> Text { squares_with(tab, " .cross:not(.faint)") }

// Names the squares at which the drawn chain turns, on a bridge of this size that's at rest.
pub fn trail(tab: BrowserTab, rows: Int, columns: Int) -> Text {
  if tab.count(css(".trail")) == 0 { return "" }
  points = tab.attribute(css(".trail .dashes"), "points") else panic("the trail has no points")
  var names = List<Text>()
  for point in points.words() {
    [x, y] = point.split(',').list().filter_map(word => word.to_float()?.to_int())
      else panic("a point has two numbers")
    names.push("{Char(u8('A' + (x + 50 * columns) / 100))}{1 + (y + 50 * rows) / 100}")
  }

  names.join(" ")
}

pub fn coach(tab: BrowserTab) -> List<Text> { tab.texts(css(".coach p")) }

pub fn has_tick(tab: BrowserTab) -> Bool { tab.count(css("[aria-label=solved]")) == 1 }

pub fn follow_the_hints(tab: BrowserTab) {
  while not tab.is_visible("The bridge holds!") {
    tab.click("Hint")
    tab.click(css(".coach button"))
  }
}
