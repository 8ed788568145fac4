// Playing a bridge that was made in the Workshop.
import test_tabs { css, role }
import ./playing {
  braces, click_squares, coach, follow_the_hints, has_tick, offers, open_bridge, squares_with,
  trail,
}

with test_tabs

const first = "own-211-211-ooooaoooo"

test "a homemade bridge opens empty, keeps its pieces, and is finished by its hints" {
  tab = open_bridge(first)
  expect tab.title() == "Homemade bridge · Bracing the Ant Bridge"
  expect tab.is_visible("Homemade bridge") and braces(tab) == "" and not has_tick(tab)
  expect tab.texts(css(".count")).join("") == "211211" and squares_with(tab, " .acorn") == "B2"
  click_squares(tab, "A1")
  tab.reload()
  expect braces(tab) == "A1"
  follow_the_hints(tab)
  expect braces(tab) == "A1 B1 A2 C3" and has_tick(tab)
  tab.click("Copy link")
  expect (tab.copied() else "").ends_with("/?bridge={first}")
}

test "a homemade bridge has warnings, a shake's report and Undo" {
  tab = open_bridge("own-x2-xx1-ooooao")
  click_squares(tab, "A1 C1 A2 C2")
  expect coach(tab)[0].starts_with("The ant at C2 is redundant.")
  expect trail(tab, 2, 3) == "C2 A2 A1 C1"
  tab.click("Undo")
  tab.click("Shake")
  expect coach(tab)[0] == "2 of the 6 squares fold."
}

test "a homemade bridge has no neighbors and no level, and counts in no total" {
  tab = open_bridge("own-10-10-oooo")
  click_squares(tab, "A1")
  expect coach(tab)
    == ["1 ant holds 1 of the 4 squares stiff, and the rest sway. The longest chain is 1 ant long."]
  expect offers(tab) == ["Copy link"] and tab.count(css("nav .stepper button")) == 0
  expect tab.count(css("[role=tab][aria-selected=true]")) == 0
  expect tab.count(css("[role=tab][tabindex='0']")) == 1
  tab.click(role(:tab, "Lessons"))
  click_squares(tab, "B1 A2 B2 D2 B3")
  expect coach(tab)[1] == "Lessons: 1 solved"
}

test "a homemade bridge shares no pieces and no tick, even with one that has the same clues or answer" {
  tab = open_bridge("own-x2-xx1-ooooao")
  click_squares(tab, "A1 B1 A2 C2")
  expect has_tick(tab)
  tab.visit("/?bridge={each("lesson-2", "own-22-xx1-ooooao")}")
  expect tab.count(css(".square")) == 6 and braces(tab) == "" and not has_tick(tab)
}

test "a link that no ready draft could give names no bridge" {
  tab = open_bridge("gully-12")
  name = each(
    "own-211-211-ooooooooo",
    "own-211-211-ooooodood",
    "own-211-212-ooooaoooo",
    "own-22-22-oooo",
    "own-00-00-oooo",
    "own-211-211-ooooaooo",
    "own-1-1-o",
    "own",
  )
  tab.visit("/?bridge={name}")
  expect tab.is_visible("That link names no bridge, so here is Gully 12.")
  expect tab.address() == "/?bridge=gully-12" and tab.count(css(".square")) == 30
}
