// Making a draft: its controls, its verdict and its link.
import test_tabs { BrowserTab, css, role, wait }
import ./playing {
  braces, click_squares, coach, count_of, follow_the_hints, has_tick, heading, offers, open_bridge,
  open_workshop, right_click_squares, square, squares_with, trail, undecided,
}

with test_tabs

fn counts(tab: BrowserTab) -> Text { tab.texts(css(".count")).join("") }

// The name of the bridge in the link that's copied.
fn link(tab: BrowserTab) -> Text {
  tab.click("Copy link")
  copied = tab.copied() else panic("nothing was copied")
  copied.cut_text("/?bridge=").1 else panic("the link names no bridge")
}

fn three_by_three(ants: Str, marks: Str) -> BrowserTab {
  tab = open_workshop()
  tab.type("Rows", "3")
  tab.type("Columns", "3")
  click_squares(tab, ants)
  right_click_squares(tab, marks)
  tab
}

fn first_draft() -> BrowserTab { three_by_three("A1 B1 A2 C3", "B2") }

test "the Workshop is beside the levels, has its own address, and starts empty" {
  tab = open_bridge("gully-12")
  tab.click(role(:tab, "Workshop"))
  expect tab.address() == "/?workshop" and tab.title() == "Workshop · Bracing the Ant Bridge"
  expect tab.count(css(".square")) == 20 and tab.count(square("E4")) == 1
  expect counts(tab) == "000000000" and heading(tab) == "Place an ant to begin."
  expect tab.count(css(".square .cross")) == 0 and tab.is_disabled("Clear") and offers(tab) == []
  tab.back()
  expect tab.title() == "Gully 12 · Bracing the Ant Bridge"
}

test "the verdict rings just the squares that can't be worked out" {
  tab = three_by_three("A1 B1 A2 C3", "")
  expect counts(tab) == "211211" and heading(tab) == "9 squares can't be worked out yet."
  expect offers(tab) == ["Finish the clues"]
  tab.click("Mark")
  click_squares(tab, "C1")
  expect squares_with(tab, " .dewdrop") == "C1" and undecided(tab) == "A2 C2 A3 C3"
  expect tab.attribute(square("C2"), "aria-label") == "C2, empty, floppy, can't be worked out yet"
  click_squares(tab, "C1 B2")
  expect (squares_with(tab, " .acorn"), squares_with(tab, " .dewdrop")) == ("B2", "")
  expect undecided(tab) == "" and heading(tab) == "Ready to share."
  expect offers(tab) == ["Play it", "Copy link"] and link(tab) == "own-211-211-ooooaoooo"
}

test "the clues follow the ants, and a redundant ant is named and has its chain drawn" {
  tab = first_draft()
  click_squares(tab, "B1")
  expect squares_with(tab, " .dewdrop") == "B2" and counts(tab) == "111201"
  expect undecided(tab) == "A1 C1 A2 C2 A3 C3"
  tab.click("Undo")
  expect squares_with(tab, " .acorn") == "B2"
  click_squares(tab, "B2")
  expect braces(tab) == "A1 B1 A2 B2 C3" and undecided(tab) == ""
  expect coach(tab)[0].starts_with("The ant at B2 is redundant.")
  expect trail(tab, 3, 3) == "B2 A2 A1 B1" and offers(tab) == []
  click_squares(tab, "B2")
  expect squares_with(tab, " .acorn") == ""
}

test "a count can be hidden and shown, and Clear shows them all and keeps the size" {
  tab = first_draft()
  tab.click(count_of("row 1"))
  expect counts(tab) == "11211" and heading(tab) == "Ready to share."
  expect link(tab) == "own-x11-211-ooooaoooo"
  tab.click(count_of("row 1"))
  tab.click(count_of("row 3"))
  expect heading(tab) == "6 squares can't be worked out yet."
    and undecided(tab) == "A1 B1 C1 A3 B3 C3"
  tab.click("Clear")
  expect counts(tab) == "000000" and squares_with(tab, ".marked") == "" and braces(tab) == ""
  tab.click("Undo")
  expect counts(tab) == "21211" and tab.attribute(count_of("row 3"), "aria-checked") == "false"
}

test "resizing keeps what fits, can be undone, and is saved" {
  tab = first_draft()
  tab.type("Rows", "2")
  expect braces(tab) == "A1 B1 A2" and heading(tab) == "Ready to share."
  expect link(tab) == "own-21-210-ooooao"
  tab.click("Undo")
  expect braces(tab) == "A1 B1 A2 C3" and tab.value("Rows") == "3"
  tab.type("Rows", "2")
  tab.type("Rows", "3")
  expect link(tab) == "own-210-210-ooooaoooo"
  tab.reload()
  expect tab.address() == "/?workshop" and counts(tab) == "210210"
  expect (braces(tab), squares_with(tab, " .acorn")) == ("A1 B1 A2", "B2")
}

test "Finish the clues adds one mark where that's enough, as one move" {
  tab = three_by_three("B1 C1 A2 A3", "C2 C3")
  expect squares_with(tab, " .dewdrop") == "C2 C3" and undecided(tab) == "A1 B1 A2 B2 A3 B3"
  tab.click("Finish the clues")
  expect heading(tab) == "Ready to share." and braces(tab) == "B1 C1 A2 A3"
  expect counts(tab) == "211211" and squares_with(tab, " .acorn") == ""
  expect squares_with(tab, " .dewdrop") is "A1 C2 C3" | "B2 C2 C3" | "C2 B3 C3"
  tab.click("Undo")
  expect squares_with(tab, ".marked") == "C2 C3"
}

test "a single square that can't be worked out is called one" {
  tab = open_workshop()
  click_squares(tab, "A1")
  tab.click(count_of("row 1"))
  tab.click(count_of("column A"))
  expect heading(tab) == "1 square can't be worked out yet." and undecided(tab) == "A1"
}

test "Play it opens the clues without the ants, and playing leaves the draft alone" {
  tab = first_draft()
  made = tab.stored(:local, "ant-bridge-draft")
  tab.click("Play it")
  expect tab.address() == "/?bridge=own-211-211-ooooaoooo" and tab.is_visible("Homemade bridge")
  expect braces(tab) == "" and not has_tick(tab) and tab.is_disabled("Undo")
  click_squares(tab, "A1")
  tab.reload()
  follow_the_hints(tab)
  expect braces(tab) == "A1 B1 A2 C3" and has_tick(tab)
  tab.click("Clear")
  tab.click(role(:tab, "Workshop"))
  expect braces(tab) == "A1 B1 A2 C3" and tab.stored(:local, "ant-bridge-draft") == made

  // This is now the bridge that the visit began on.
  tab.click("Play it")
  expect braces(tab) == "" and has_tick(tab)
}

test "a friend's bridge doesn't take the draft's place, and the draft's link is for the draft" {
  tab = first_draft()
  tab.visit("/?bridge=own-x2-xx1-ooooao")
  tab.click(role(:tab, "Workshop"))
  expect link(tab) == "own-211-211-ooooaoooo"
}

test "a square that has been cut off is no longer the Tab key's stop, or talked about" {
  tab = first_draft()
  tab.type("Rows", "4")
  tab.hover(square("A4"))
  tab.focus(square("A4"))
  expect tab.has_text(css(".caption"), "A4 is floppy")
  tab.press("ctrl+z")
  expect squares_with(tab, "[tabindex='0']") == "A1" and not tab.has_text(css(".caption"), "A4")
}

test "Undo's key works straight after a size is chosen" {
  tab = first_draft()
  tab.type("Rows", "2")
  tab.press_in("Rows", "ctrl+z")
  expect braces(tab) == "A1 B1 A2 C3"
}

test "the draft has a shake and locked groups, and its verdict stays up" {
  tab = open_workshop()
  click_squares(tab, "A1 B1 A2")
  expect tab.attribute(css(".locks svg"), "aria-label")
    == "Locked together: row 1, row 2, column A and column B."
  at_rest = tab.attribute(square("E4"), "transform")
  tab.click("Shake")
  wait(1s)
  expect tab.attribute(square("E4"), "transform") != at_rest
  expect heading(tab) == "Ready to share." and coach(tab).has("16 of the 20 squares fold.")
  wait(3s)
  expect tab.count(css(".marching")) == 0
}

test "How to play explains the Workshop" {
  tab = open_workshop()
  tab.click("How to play")
  expect tab.is_visible("The Workshop") and tab.has_text(role(:dialog), "Finish the clues")
}

test "the tabs stay put, so that a second press lands on the same one" {
  tab = open_bridge("gully-12")
  tab.resize(1280, 800)
  at_first = tab.bounding_box(role(:tab, "Workshop"))
  tab.click(role(:tab, "Workshop"))
  expect tab.bounding_box(role(:tab, "Workshop")) == at_first
}
