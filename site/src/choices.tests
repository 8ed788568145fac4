// When a mark rules out several squares, the player can choose which one its hint explains.
import test_tabs { css }
import ./playing {
  braces, choice, coach, crosses, hint_on, hinted, lit_strands, open_bridge, right_click_squares,
  square, squares_with, trail,
}

with test_tabs

test "there's a choice just while a mark rules out several squares" {
  (bridge, ants, crossed, offered) = each(
    ("ravine-1", "", "D3", "A3 C4 C5 C6"),
    ("brook-2", "A3 C3 E3", "", "A4 E4"),
    ("brook-2", "A3 C3 E3", "A4", ""),
    ("lesson-2", "A2 C2", "", ""),
    ("lesson-1", "C1 C2", "", ""),
  )
  tab = hint_on(bridge, ants: ants)
  right_click_squares(tab, crossed)
  expect hinted(tab) != "" and tab.texts(css(".coach label")).join(" ") == offered
  expect tab.is_visible("Choose which square to explain:") == (offered != "")
}

test "a dewdrop's hint gives the chain and the acorns of whichever square is chosen" {
  tab = hint_on("gully-11")
  expect tab.is_checked(choice("F2")) and coach(tab)[1] == "row 1 → column C → row 2 → column F"
  tab.click(choice("F4"))
  expect coach(tab) == [
    "The dewdrop at F1 rules out F2, F4 and F5. An ant on any of them would hold it stiff. For example, one at F4 would complete this chain. The acorns at C1, A2, C2 and A4 count as links, since they have to end up stiff.",
    "row 1 → column C → row 2 → column A → row 4 → column F",
  ]
  expect trail(tab, 5, 6) == "F1 C1 C2 A2 A4 F4" and lit_strands(tab) == "C1 A2 C2 A4 F4"
  expect hinted(tab) == "F2 F4 F5" and squares_with(tab, " .ghost-brace") == "F4"
  expect (braces(tab), crosses(tab)) == ("", "") and tab.is_disabled("Undo")
  tab.click(choice("F5"))
  expect coach(tab)[1] == "row 1 → column C → row 2 → column A → row 5 → column F"
  expect trail(tab, 5, 6) == "F1 C1 C2 A2 A5 F5"
  tab.click("Cross them off")
  expect crosses(tab) == "F2 F4 F5"
  tab.click("Undo")
  expect crosses(tab) == "" and tab.is_disabled("Undo")
}

test "an acorn's hint explains the chosen square until that's crossed off" {
  tab = hint_on("ravine-1")
  tab.click(choice("C4"))
  expect coach(tab)[0].contains("For example, one at C4 would fill row 4 and column C.")
  expect squares_with(tab, ".lit") == "C1 C2 C3 A4 B4 C4 D4 E4 F4 G4 C5 C6"
  right_click_squares(tab, "D3")
  expect coach(tab)[0].contains("one at C4 would fill") and tab.is_checked(choice("C4"))
  right_click_squares(tab, "C4")
  expect coach(tab)[0].contains("one at A3 would fill") and tab.is_checked(choice("A3"))
}

test "a choice doesn't come back once it has been crossed off, or outlast its hint" {
  tab = hint_on("ravine-1")
  tab.click(choice("C4"))
  right_click_squares(tab, "C4")
  tab.click("Undo")
  expect coach(tab)[0].contains("one at A3 would fill") and tab.is_checked(choice("A3"))
  tab.click(choice("C5"))
  tab.click("Hint")
  tab.click("Hint")
  expect coach(tab)[0].contains("one at A3 would fill") and tab.is_checked(choice("A3"))
}

test "a square can be chosen by the keys alone, and the shortcuts still work from there" {
  tab = open_bridge("ravine-1")
  tab.focus(square("D3"))

  // The Tab key stops at Ant, Cross, Hint and Shake on the way.
  for key in "h tab tab tab tab tab right right".words() { tab.press(key) }
  expect coach(tab)[0].contains("one at C4 would fill") and tab.is_focused(choice("C4"))
  for _ in 0..5 { tab.press("shift+tab") }
  tab.press("x")
  expect crosses(tab) == "D3" and coach(tab)[0].contains("one at C4 would fill")
  for key in "down left x".words() { tab.press(key) }
  expect crosses(tab) == "D3 C4" and coach(tab)[0].contains("one at A3 would fill")
  tab.press_in(choice("A3"), "ctrl+z")
  expect crosses(tab) == "D3"
  tab.press("h")
  expect hinted(tab) == ""
}
