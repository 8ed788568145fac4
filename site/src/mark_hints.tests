// A hint about a mark takes in all that the mark settles in the same way.
import test_tabs { css }
import ./playing {
  braces, choice, click_squares, coach, crosses, hint_on, hinted, lit_strands, offers, open_bridge,
  right_click_squares, square, squares_with, trail,
}

with test_tabs

test "one hint has all that an acorn rules out, and its button is one move" {
  tab = hint_on("ravine-1")
  expect coach(tab)[0].starts_with("The acorn at C3 rules out A3, D3, C4, C5 and C6. ")
  expect hinted(tab) == "A3 D3 C4 C5 C6" and squares_with(tab, " .ruled-out") == hinted(tab)
  tab.click("Cross them off")
  expect crosses(tab) == "A3 D3 C4 C5 C6"
  tab.click("Undo")
  expect (braces(tab), crosses(tab)) == ("", "") and tab.is_disabled("Undo")
  tab.click("Redo")
  tab.click("Hint")
  expect coach(tab) == ["Column C needs 1 more ant, and has room only at C2."]
}

test "it stays for the squares that are left, and goes at a move on another" {
  tab = hint_on("ravine-1")
  right_click_squares(tab, "D3 C5")
  expect coach(tab)[0].starts_with("The acorn at C3 rules out A3, C4 and C6. ")
  expect hinted(tab) == "A3 C4 C6"
  right_click_squares(tab, "B3")
  expect hinted(tab) == "" and tab.is_visible("Place the bracing ants")
}

test "it explains the first square that's left, and reads as before when that's the last" {
  tab = hint_on("ravine-1")
  right_click_squares(tab, "A3")
  expect coach(tab)[0].contains("For example, one at D3 would fill row 3 and column D.")
  expect squares_with(tab, ".lit") == "D1 D2 A3 B3 C3 D3 E3 F3 G3 D4 D5 D6"
  right_click_squares(tab, "D3 C4 C6")
  expect coach(tab) == [
    "An ant at C5 would fill row 5 and column C. But every chain that could hold the acorn at C3, such as this one, needs a new ant somewhere else in row 5 or column C.",
    "row 3 → column E → row 2 → column C",
  ]
  expect hinted(tab) == "C5" and tab.is_visible("Cross it off")
}

test "one hint has all the ants that an acorn needs" {
  tab = hint_on("lesson-2", ants: "A2 C2")
  expect coach(tab)[0].starts_with("The acorn at B2 needs ants at A1 and B1. ")
  expect hinted(tab) == "A1 B1"
  click_squares(tab, "A1")
  expect coach(tab)[0]
    == "The acorn at B2 needs a chain. Every chain that's still possible, such as this one, has an ant at B1."
  tab.click("Undo")
  tab.click("Place the ants")
  expect braces(tab) == "A1 B1 A2 C2" and tab.is_visible("The bridge holds!")
}

test "a square that follows only from the others waits for a later hint" {
  tab = hint_on("lesson-6")
  expect coach(tab)[0].starts_with("The acorn at B1 rules out C1 and B3. ")
  expect hinted(tab) == "C1 B3"
}

test "a homemade bridge's hint has the ants for one acorn, and not the rest of the answer" {
  tab = hint_on("own-xxxx-xxxx-ooaaaooaaaooaaao")
  expect coach(tab)[0].starts_with("The acorn at A2 needs ants at A1, B1 and B2. ")
  expect hinted(tab) == "A1 B1 B2"
}

test "a dewdrop's hint draws the chain for the first square that's left" {
  tab = hint_on("brook-2", ants: "A3 C3 E3")
  expect coach(tab) == [
    "The dewdrop at C4 rules out A4 and E4. An ant on any of them would hold it stiff. For example, one at A4 would complete this chain.",
    "row 4 → column A → row 3 → column C",
  ]
  expect hinted(tab) == "A4 E4" and trail(tab, 4, 5) == "C4 A4 A3 C3"
  right_click_squares(tab, "A4")
  expect coach(tab)[0]
    == "An ant at E4 would complete this chain, and hold the dewdrop at C4 stiff."
  expect hinted(tab) == "E4" and trail(tab, 4, 5) == "C4 E4 E3 C3"
}

test "a dewdrop's hint that counts acorns as links does so for all its squares" {
  tab = hint_on("gully-11")
  expect coach(tab)[0]
    == "The dewdrop at F1 rules out F2, F4 and F5. An ant on any of them would hold it stiff. For example, one at F2 would complete this chain. The acorns at C1 and C2 count as links, since they have to end up stiff."
  expect hinted(tab) == "F2 F4 F5" and trail(tab, 5, 6) == "F1 C1 C2 F2"
}

test "a dewdrop's hint that needs no acorn leaves out the squares that would" {
  tab = hint_on("brook-6", ants: "D4 E4")
  expect coach(tab)[0]
    == "An ant at E3 would complete this chain, and hold the dewdrop at D3 stiff."
  expect hinted(tab) == "E3"
}

test "a square that the acorn settles in another way is left out" {
  tab = hint_on("brook-21", ants: "B4")
  expect coach(tab)[0]
    == "The acorn at E2 needs a chain. Every chain that's still possible, such as this one, has an ant at C2."
  expect hinted(tab) == "C2"
}

test "a hint about a mistake has just that square, even if the mark shows up another" {
  tab = hint_on("ravine-1", ants: each("D3", "D3 C6"))
  expect coach(tab)[0].starts_with("An ant at D3 would fill row 3 and column D. ")
  expect hinted(tab) == "D3" and offers(tab) == ["Cross it off"]
}

test "a dewdrop's hint gives the chain and the acorns of whichever square is chosen" {
  tab = hint_on("gully-11")
  expect tab.is_checked(choice("F2")) and coach(tab)[1] == "row 1 → column C → row 2 → column F"
  tab.click(choice("F4"))
  expect coach(tab) == [
    "The dewdrop at F1 rules out F2, F4 and F5. An ant on any of them would hold it stiff. For example, one at F4 would complete this chain. The acorns at C1, A2, C2 and A4 count as links, since they have to end up stiff.",
    "row 1 → column C → row 2 → column A → row 4 → column F",
  ]
  expect trail(tab, 5, 6) == "F1 C1 C2 A2 A4 F4" and lit_strands(tab) == "C1 A2 C2 A4 F4"
  expect hinted(tab) == "F2 F4 F5" and squares_with(tab, " .ghost-brace") == "F4"
  expect (braces(tab), crosses(tab)) == ("", "") and tab.is_disabled("Undo")
  tab.click(choice("F5"))
  expect coach(tab)[1] == "row 1 → column C → row 2 → column A → row 5 → column F"
  expect trail(tab, 5, 6) == "F1 C1 C2 A2 A5 F5"
  tab.click("Cross them off")
  expect crosses(tab) == "F2 F4 F5"
  tab.click("Undo")
  expect crosses(tab) == "" and tab.is_disabled("Undo")
}

test "an acorn's hint explains the chosen square until that's crossed off" {
  tab = hint_on("ravine-1")
  tab.click(choice("C4"))
  expect coach(tab)[0].contains("For example, one at C4 would fill row 4 and column C.")
  expect squares_with(tab, ".lit") == "C1 C2 C3 A4 B4 C4 D4 E4 F4 G4 C5 C6"
  right_click_squares(tab, "D3")
  expect coach(tab)[0].contains("one at C4 would fill") and tab.is_checked(choice("C4"))
  right_click_squares(tab, "C4")
  expect coach(tab)[0].contains("one at A3 would fill") and tab.is_checked(choice("A3"))
}

test "a choice doesn't come back once it has been crossed off, or outlast its hint" {
  tab = hint_on("ravine-1")
  tab.click(choice("C4"))
  right_click_squares(tab, "C4")
  tab.click("Undo")
  expect coach(tab)[0].contains("one at A3 would fill") and tab.is_checked(choice("A3"))
  tab.click(choice("C5"))
  tab.click("Hint")
  tab.click("Hint")
  expect coach(tab)[0].contains("one at A3 would fill") and tab.is_checked(choice("A3"))
}

test "there's a choice just while a mark rules out several squares" {
  (bridge, ants, crossed, offered) = each(
    ("ravine-1", "", "D3", "A3 C4 C5 C6"),
    ("brook-2", "A3 C3 E3", "", "A4 E4"),
    ("brook-2", "A3 C3 E3", "A4", ""),
    ("lesson-2", "A2 C2", "", ""),
    ("lesson-1", "C1 C2", "", ""),
  )
  tab = hint_on(bridge, ants: ants)
  right_click_squares(tab, crossed)
  expect hinted(tab) != "" and tab.texts(css(".coach label")).join(" ") == offered
  expect tab.is_visible("Choose which square to explain:") == (offered != "")
}

test "a square can be chosen by the keys alone, and the shortcuts still work from there" {
  tab = open_bridge("ravine-1")
  tab.focus(square("D3"))

  // The Tab key stops at Ant, Cross, Hint and Shake on the way.
  for key in "h tab tab tab tab tab right right".words() { tab.press(key) }
  expect coach(tab)[0].contains("one at C4 would fill") and tab.is_focused(choice("C4"))
  for _ in 0..5 { tab.press("shift+tab") }
  tab.press("x")
  expect crosses(tab) == "D3" and coach(tab)[0].contains("one at C4 would fill")
  for key in "down left x".words() { tab.press(key) }
  expect crosses(tab) == "D3 C4" and coach(tab)[0].contains("one at A3 would fill")
  tab.press_in(choice("A3"), "ctrl+z")
  expect crosses(tab) == "D3"
  tab.press("h")
  expect hinted(tab) == ""
}

test "a hint gives way to the warning when an ant goes where it ruled one out" {
  tab = hint_on("brook-2", ants: "A3 C3 E3")
  click_squares(tab, "E4")
  expect hinted(tab) == "" and tab.is_visible("Something's wrong")
  expect coach(tab)[0] == "This chain holds the dewdrop at C4 stiff, but it has to fold."
  tab.click("Hint")
  expect hinted(tab) == "E4" and not tab.is_visible("Something's wrong")
  expect coach(tab)[0]
    == "An ant at E4 would complete this chain, and hold the dewdrop at C4 stiff."
}

test "it stays until there's a warning, and Undo doesn't bring it back" {
  tab = hint_on("ravine-1")
  click_squares(tab, "D3")
  expect hinted(tab) == "A3 D3 C4 C5 C6"
  click_squares(tab, "A3")
  expect hinted(tab) == "" and coach(tab) == ["Row 3 has 2 bracing ants, but its count is 1."]
  tab.click("Undo")
  expect hinted(tab) == "" and tab.is_visible("Place the bracing ants")
}
