// What a hint says and draws for each kind of step, and what its button does.
import test_tabs { css }
import ./playing {
  braces, click_squares, coach, crosses, hint_on, hinted, lit_strands, open_bridge, squares_with,
  trail,
}

with test_tabs

test "a hint about a count lights its line, and can place its ants" {
  tab = hint_on("lesson-3")
  expect coach(tab) == ["Row 1 needs 2 more ants, and has room only at A1 and C1."]
  expect squares_with(tab, ".lit") == "A1 B1 C1" and hinted(tab) == "A1 C1"
  expect braces(tab) == ""
  tab.click("Place the ants")
  expect braces(tab) == "A1 C1" and tab.is_visible("Leave it floppy")
}

test "a hint about a dewdrop draws the chain that an ant would complete" {
  tab = hint_on("lesson-3", ants: "A1 C1")
  expect coach(tab) == [
    "An ant at A2 would complete this chain, and hold the dewdrop at C2 stiff.",
    "row 2 → column A → row 1 → column C",
  ]
  expect trail(tab, 3, 3) == "C2 A2 A1 C1" and squares_with(tab, " .ghost-brace") == "A2"
  expect squares_with(tab, " .ruled-out") == "A2"
  expect tab.count(css(".strand.lit")) == 3 and tab.attribute(css(".unbuilt"), "data-brace") == "A2"
  tab.click("Cross it off")
  expect crosses(tab) == "A2" and trail(tab, 3, 3) == ""
}

test "a hint about an acorn draws the chain that has yet to be built" {
  tab = hint_on("lesson-2", ants: "A2 C2")
  expect coach(tab)[0]
    == "The acorn at B2 needs ants at A1 and B1. Every chain that could still hold it, such as this one, has an ant on each of them."
  expect trail(tab, 2, 3) == "B2 A2 A1 B1" and squares_with(tab, " .ghost-brace") == "A1 B1"
}

test "a hint about a dead end lights the lines that would fill" {
  tab = hint_on("lesson-6")
  expect coach(tab)[0]
    .contains("one at C1 would fill row 1 and column C. But every chain that could hold the acorn,")
  expect trail(tab, 3, 3) == "B1 A1 A2 B2" and squares_with(tab, ".lit") == "A1 B1 C1 C2 C3"
}

test "a chain that's called possible overfills no count" {
  tab = hint_on("brook-4", ants: "A3")
  expect coach(tab) == [
    "The acorn at D1 needs a chain. Every chain that's still possible, such as this one, has an ant at B1.",
    "row 1 → column B → row 4 → column D",
  ]
  expect trail(tab, 4, 5) == "D1 B1 B4 D4" and squares_with(tab, " .ghost-brace") == "B1 B4 D4"
  expect lit_strands(tab) == "B1 B4 D4"
  click_squares(tab, "B1 B4 D4")
  expect not tab.is_visible("Something's wrong")
}

test "a chain that's called possible holds no dewdrop" {
  tab = open_bridge("brook-27")
  click_squares(tab, "D2 D3")
  tab.click("Cross")
  click_squares(tab, "C3 E3")
  tab.click("Hint")
  expect coach(tab) == [
    "The acorn at A3 needs a chain. Every chain that's still possible, such as this one, has an ant at B3.",
    "row 3 → column B → row 4 → column A",
  ]
  expect trail(tab, 4, 5) == "A3 B3 B4 A4" and lit_strands(tab) == "B3 A4 B4"
}

test "a dead end's chain passes through no line whose count is 1" {
  tab = hint_on("ravine-1")
  expect coach(tab) == [
    "The acorn at C3 rules out A3, D3, C4, C5 and C6. An ant on any of them would fill a line, and leave no way to hold it. For example, one at A3 would fill row 3 and column A. But every chain that could hold the acorn, such as this one, needs a new ant somewhere else in row 3 or column A.",
    "row 3 → column E → row 2 → column C",
  ]
  expect trail(tab, 6, 7) == "C3 E3 E2 C2" and lit_strands(tab) == "C2 E2 E3"
  tab.click("Cross them off")
  expect crosses(tab) == "A3 D3 C4 C5 C6"
}

test "a hint says when it counts an acorn as a link" {
  tab = hint_on("lesson-5", ants: "C1 C2")
  expect coach(tab)[0]
    == "An ant at B3 would complete this chain, and hold the dewdrop at C3 stiff. The acorn at B2 counts as a link, since it has to end up stiff."
  expect trail(tab, 3, 4) == "C3 B3 B2 C2"
}

test "the hints for Lesson 4 rule out a redundant ant" {
  tab = open_bridge("lesson-4")
  var said = List<Text>()
  while not tab.is_visible("The bridge holds!") {
    tab.click("Hint")
    said.push(coach(tab)[0])
    tab.click(css(".coach button"))
  }

  expect said.any(text => text.ends_with("stiff already, so an ant there would be redundant."))
}

test "a hint points out a mistake, and can mend it" {
  tab = hint_on("lesson-3", ants: "B3")
  expect coach(tab) == ["The ant at B3 is a mistake. The answer has none there."]
  tab.click("Cross it off")
  expect (braces(tab), crosses(tab)) == ("", "B3")
}
