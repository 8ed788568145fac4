// Where the arrow keys move the focus, among the squares and a draft's counts.
import test_tabs { css, open_tab }
import ./playing {
  braces, click_squares, count_of, crosses, open_bridge, open_workshop, square, squares_with,
}

with test_tabs

test "the arrow keys move round the bridge and stop at its edge" {
  tab = open_tab("/")
  tab.focus(square("A1"))
  for key in "up left right down enter down down x".words() { tab.press(key) }
  expect (braces(tab), crosses(tab)) == ("B2", "B3")
  expect squares_with(tab, "[tabindex='0']") == "B3"
}

test "the arrow keys reach every count, and Enter hides it" {
  tab = open_workshop()
  tab.type("Rows", "3")
  tab.type("Columns", "3")
  click_squares(tab, "A1 B1 A2 C3")
  tab.focus(square("A1"))
  for key in "left left up enter down down down space right up up up up right right enter".words() {
    tab.press(key)
  }

  expect tab.texts(css(".count")).join("") == "121" and tab.is_focused(count_of("column C"))
  expect tab.attribute(count_of("row 1"), "tabindex") == "0"
}

test "each arrow goes to what's drawn next that way, or stays put if there's nothing" {
  (tab, is_draft) = (open_bridge("lesson-2"), each(false, true))
  if is_draft {
    tab.visit("/?workshop")
    tab.type("Rows", "2")
    tab.type("Columns", "3")
  }

  drawn: List<List<Text>> = [
    ["", count_of("column A"), count_of("column B"), count_of("column C")],
    [count_of("row 1"), square("A1"), square("B1"), square("C1")],
    [count_of("row 2"), square("A2"), square("B2"), square("C2")],
  ]

  // A game's counts take no focus.
  stops = if is_draft { drawn } else { drawn[1..].map(row => row[1..].map(it => copy it)) }
  for y, row in stops {
    for x, from in row {
      if from == "" { continue }
      for (key, down, right) in [("up", -1, 0), ("down", 1, 0), ("left", 0, -1), ("right", 0, 1)] {
        tab.press_in(from, key)
        next = stops.get(y + down)?.get(x + right) else ""
        expect tab.is_focused(if next == "" { from } else { next })
      }
    }
  }
}
