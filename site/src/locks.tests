// The diagram of locked groups, and what pointing at a square shows.
import test_tabs { BrowserTab, css }
import ./playing { click_squares, open_bridge, square, trail }

with test_tabs

fn groups(tab: BrowserTab) -> Text? { tab.attribute(css(".locks svg"), "aria-label") }

test "the diagram has a band for each group, and a strand for each ant" {
  tab = open_bridge("lesson-5")
  expect groups(tab) == "Nothing is locked yet."
  click_squares(tab, "B1 C1 C2 A3")
  expect groups(tab)
    == "Locked together: row 1, row 2, column B and column C. Locked together: row 3 and column A."
  expect (tab.count(css(".band")), tab.count(css(".strand"))) == (2, 4)
  expect tab.texts(css(".locks .group-0.locked")) == ["1", "2", "B", "C"]
  expect tab.texts(css(".locks .line-chip:not(.locked)")) == ["D"]
  click_squares(tab, "A1")
  expect (tab.count(css(".band")), tab.count(css(".strand"))) == (1, 5)
}

test "a strand runs from its row's chip to its column's" {
  tab = open_bridge("lesson-5")
  click_squares(tab, "B1 C1 C2 A3")
  chips = tab.bounding_boxes(css(".locks .line-chip"))

  // The chips are in the order 1, 2, 3, A, B, C, D.
  for (name, row, column) in [("B1", 0, 4), ("C1", 0, 5), ("C2", 1, 5), ("A3", 2, 3)] {
    (top, bottom) =
      (chips[row].x + chips[row].width / 2.0, chips[column].x + chips[column].width / 2.0)
    strand = tab.bounding_box(css("[data-brace={name}]"))
    expect (strand.x - min(top, bottom)).abs() < 3.0
    expect (strand.x + strand.width - max(top, bottom)).abs() < 3.0
  }
}

test "pointing at a square tells why it's stiff or floppy, and lights its chain" {
  tab = open_bridge("lesson-5")
  click_squares(tab, "B1 C1 C2 A3")
  tab.hover(square("B2"))
  expect tab.is_visible("B2 is stiff: row 2 → column C → row 1 → column B.")
  expect trail(tab, 3, 4) == "B2 C2 C1 B1"
  expect tab.count(css(".strand.lit")) == 3 and tab.count(css(".lit[data-brace=A3]")) == 0
  expect tab.texts(css(".locks .line-chip.lit")) == ["2", "B"]

  tab.hover(square("D1"))
  expect tab.is_visible("D1 is floppy: no chain links row 1 to column D.")
  expect trail(tab, 3, 4) == ""
  tab.hover(square("A3"))
  expect tab.is_visible("The ant at A3 locks row 3 to column A.")
  tab.hover("Shake")
  expect tab.count(css(".line-chip.lit")) == 0
}

test "a tap on a mark shows its chain, and it stays when the finger lifts" {
  tab = open_bridge("lesson-5")
  click_squares(tab, "B1 C1 C2")
  tab.tap(square("B2"))
  expect trail(tab, 3, 4) == "B2 C2 C1 B1"
}
