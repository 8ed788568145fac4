// A hint about a mark takes in all that the mark settles in the same way.
import test_tabs
import ./playing {
  braces, click_squares, coach, crosses, hint_on, hinted, offers, right_click_squares, squares_with,
  trail,
}

with test_tabs

test "one hint has all that an acorn rules out, and its button is one move" {
  tab = hint_on("ravine-1")
  expect coach(tab)[0].starts_with("The acorn at C3 rules out A3, D3, C4, C5 and C6. ")
  expect hinted(tab) == "A3 D3 C4 C5 C6" and squares_with(tab, " .ruled-out") == hinted(tab)
  tab.click("Cross them off")
  expect crosses(tab) == "A3 D3 C4 C5 C6"
  tab.click("Undo")
  expect (braces(tab), crosses(tab)) == ("", "") and tab.is_disabled("Undo")
  tab.click("Redo")
  tab.click("Hint")
  expect coach(tab) == ["Column C needs 1 more ant, and has room only at C2."]
}

test "one hint has all the ants that an acorn needs" {
  tab = hint_on("lesson-2", ants: "A2 C2")
  expect coach(tab)[0].starts_with("The acorn at B2 needs ants at A1 and B1. ")
  expect hinted(tab) == "A1 B1"
  click_squares(tab, "A1")
  expect coach(tab)[0]
    == "The acorn at B2 needs a chain. Every chain that's still possible, such as this one, has an ant at B1."
  tab.click("Undo")
  tab.click("Place the ants")
  expect braces(tab) == "A1 B1 A2 C2" and tab.is_visible("The bridge holds!")
}

test "a square that follows only from the others waits for a later hint" {
  tab = hint_on("lesson-6")
  expect coach(tab)[0].starts_with("The acorn at B1 rules out C1 and B3. ")
  expect hinted(tab) == "C1 B3"
}

test "a homemade bridge's hint has the ants for one acorn, and not the rest of the answer" {
  tab = hint_on("own-xxxx-xxxx-ooaaaooaaaooaaao")
  expect coach(tab)[0].starts_with("The acorn at A2 needs ants at A1, B1 and B2. ")
  expect hinted(tab) == "A1 B1 B2"
}

test "a dewdrop's hint draws the chain for the first square that's left" {
  tab = hint_on("brook-2", ants: "A3 C3 E3")
  expect coach(tab) == [
    "The dewdrop at C4 rules out A4 and E4. An ant on any of them would hold it stiff. For example, one at A4 would complete this chain.",
    "row 4 → column A → row 3 → column C",
  ]
  expect hinted(tab) == "A4 E4" and trail(tab, 4, 5) == "C4 A4 A3 C3"
  right_click_squares(tab, "A4")
  expect coach(tab)[0]
    == "An ant at E4 would complete this chain, and hold the dewdrop at C4 stiff."
  expect hinted(tab) == "E4" and trail(tab, 4, 5) == "C4 E4 E3 C3"
}

test "a dewdrop's hint that counts acorns as links does so for all its squares" {
  tab = hint_on("gully-11")
  expect coach(tab)[0]
    == "The dewdrop at F1 rules out F2, F4 and F5. An ant on any of them would hold it stiff. For example, one at F2 would complete this chain. The acorns at C1 and C2 count as links, since they have to end up stiff."
  expect hinted(tab) == "F2 F4 F5" and trail(tab, 5, 6) == "F1 C1 C2 F2"
}

test "a dewdrop's hint that needs no acorn leaves out the squares that would" {
  tab = hint_on("brook-6", ants: "D4 E4")
  expect coach(tab)[0]
    == "An ant at E3 would complete this chain, and hold the dewdrop at D3 stiff."
  expect hinted(tab) == "E3"
}

test "a square that the acorn settles in another way is left out" {
  tab = hint_on("brook-21", ants: "B4")
  expect coach(tab)[0]
    == "The acorn at E2 needs a chain. Every chain that's still possible, such as this one, has an ant at C2."
  expect hinted(tab) == "C2"
}

test "a hint about a mistake has just that square, even if the mark shows up another" {
  tab = hint_on("ravine-1", ants: each("D3", "D3 C6"))
  expect coach(tab)[0].starts_with("An ant at D3 would fill row 3 and column D. ")
  expect hinted(tab) == "D3" and offers(tab) == ["Cross it off"]
}
