// How long a hint stays, and what's left of it while it's followed by hand.
import test_tabs
import ./playing {
  braces, click_squares, coach, crosses, hint_on, hinted, open_bridge, right_click_squares, square,
  squares_with,
}

with test_tabs

test "a second press of Hint puts it away" {
  tab = hint_on("lesson-3")
  tab.click("Hint")
  expect hinted(tab) == "" and braces(tab) == ""
}

test "a hint stays while it's followed by hand, and goes at any other move" {
  tab = hint_on("lesson-3")
  click_squares(tab, "A1")
  expect tab.is_visible("Place the ant")
  click_squares(tab, "B2")
  expect tab.is_visible("Leave it floppy") and hinted(tab) == ""
}

test "a hint about a count is for just the ants that are still to be placed" {
  tab = hint_on("lesson-3")
  click_squares(tab, "A1")
  expect coach(tab) == ["Row 1 needs 1 more ant, and has room only at C1."]
  expect hinted(tab) == "C1" and tab.is_visible("Place the ant")
  click_squares(tab, "A1")
  expect coach(tab) == ["Row 1 needs 2 more ants, and has room only at A1 and C1."]
  expect hinted(tab) == "A1 C1" and tab.is_visible("Place the ants")
}

test "a hint about a full line is for just the squares that are still to be crossed off" {
  tab = hint_on("lesson-1", ants: "C1 C2")
  expect coach(tab) == ["Column C meets its count without C1 and C2, so no ant can go there."]
  tab.right_click(square("C1"))
  expect coach(tab) == ["Column C meets its count without C2, so no ant can go there."]
  expect hinted(tab) == "C2" and tab.is_visible("Cross it off")
}

test "a mark's hint stays for the squares that are left, and goes at a move on another" {
  tab = hint_on("ravine-1")
  right_click_squares(tab, "D3 C5")
  expect coach(tab)[0].starts_with("The acorn at C3 rules out A3, C4 and C6. ")
  expect hinted(tab) == "A3 C4 C6"
  right_click_squares(tab, "B3")
  expect hinted(tab) == "" and tab.is_visible("Place the bracing ants")
}

test "a mark's hint explains the first square that's left, and names no others when that's the last" {
  tab = hint_on("ravine-1")
  right_click_squares(tab, "A3")
  expect coach(tab)[0].contains("For example, one at D3 would fill row 3 and column D.")
  expect squares_with(tab, ".lit") == "D1 D2 A3 B3 C3 D3 E3 F3 G3 D4 D5 D6"
  right_click_squares(tab, "D3 C4 C6")
  expect coach(tab) == [
    "An ant at C5 would fill row 5 and column C. But every chain that could hold the acorn at C3, such as this one, needs a new ant somewhere else in row 5 or column C.",
    "row 3 → column E → row 2 → column C",
  ]
  expect hinted(tab) == "C5" and tab.is_visible("Cross it off")
}

test "a hint that calls an ant a mistake goes with the ant, and one press gives the next" {
  tab = hint_on("lesson-3", ants: "B3")
  expect hinted(tab) == "B3"
  tab.click(each(square("B3"), "Undo", "Clear"))
  expect tab.is_visible("Leave it floppy") and hinted(tab) == ""
  tab.click("Hint")
  expect coach(tab) == ["Row 1 needs 2 more ants, and has room only at A1 and C1."]
}

test "a hint that calls a cross a mistake goes with the cross" {
  tab = open_bridge("lesson-3")
  tab.right_click(square("B2"))
  tab.click("Hint")
  expect coach(tab) == ["The cross at B2 is a mistake. The answer has an ant there."]
  tab.right_click(square("B2"))
  expect tab.is_visible("Leave it floppy") and hinted(tab) == ""
}

test "a hint gives way to the warning when an ant goes where it ruled one out" {
  tab = hint_on("brook-2", ants: "A3 C3 E3")
  click_squares(tab, "E4")
  expect hinted(tab) == "" and tab.is_visible("Something's wrong")
  expect coach(tab)[0] == "This chain holds the dewdrop at C4 stiff, but it has to fold."
  tab.click("Hint")
  expect hinted(tab) == "E4" and not tab.is_visible("Something's wrong")
  expect coach(tab)[0]
    == "An ant at E4 would complete this chain, and hold the dewdrop at C4 stiff."
}

test "a hint outlasts an ant that it ruled out until there's a warning, and Undo doesn't bring it back" {
  tab = hint_on("ravine-1")
  click_squares(tab, "D3")
  expect hinted(tab) == "A3 D3 C4 C5 C6"
  click_squares(tab, "A3")
  expect hinted(tab) == "" and coach(tab) == ["Row 3 has 2 bracing ants, but its count is 1."]
  tab.click("Undo")
  expect hinted(tab) == "" and tab.is_visible("Place the bracing ants")
}

test "a hint that has gone doesn't come back when the move is taken back" {
  tab = hint_on("lesson-3")
  click_squares(tab, "B2")
  tab.click(each(square("B2"), "Undo", "Clear"))
  expect tab.is_visible("Leave it floppy") and hinted(tab) == ""
}

test "a hint about a wrong ant doesn't come back when its cross is taken off" {
  tab = hint_on("lesson-3", ants: "B3")
  tab.click("Cross it off")
  tab.right_click(square("B3"))
  expect crosses(tab) == ""
  expect tab.is_visible("Leave it floppy") and hinted(tab) == ""
}

test "a bridge that's cleared to be played again starts without the last game's hint" {
  tab = hint_on("lesson-3")
  click_squares(tab, "A1 C1 B2 A3")
  tab.click("Clear")
  expect tab.is_visible("Leave it floppy") and hinted(tab) == ""
}

test "a hint, a shake and the moves to undo don't follow to another bridge" {
  tab = open_bridge("lesson-5")
  click_squares(tab, "A1 A1")
  tab.click("Shake")
  tab.click("Hint")
  tab.click("Following bridge")
  expect tab.is_visible("Dead ends") and hinted(tab) == ""
  expect tab.is_disabled("Undo")
}

test "a hint isn't put to another bridge's clues, though that bridge has the same pieces" {
  tab = open_bridge("lesson-6")
  click_squares(tab, "C1 C2")
  tab.click("Previous bridge")
  click_squares(tab, "C1 C2")
  tab.click("Hint")
  expect hinted(tab) == "B3"
  tab.click("Following bridge")
  expect braces(tab) == "C1 C2" and hinted(tab) == ""
}
