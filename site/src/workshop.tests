import test_tabs { BrowserTab, css, open_tab, role, wait }
import ./playing { braces, click_squares, coach, open_bridge, square, squares_with }

with test_tabs

fn heading(tab: BrowserTab) -> Text { tab.texts(css(".coach h2"))[0] }
fn counts(tab: BrowserTab) -> Text { tab.texts(css(".count")).join("") }

test "the Workshop is beside the levels, has its own address, and starts empty" {
  tab = open_bridge("gully-12")
  tab.click(role(:tab, "Workshop"))
  expect tab.address() == "/?workshop" and tab.title() == "Workshop · Bracing the Ant Bridge"
  expect tab.count(css(".square")) == 20 and tab.count(square("E4")) == 1
  expect counts(tab) == "000000000" and heading(tab) == "Place an ant to begin."
  expect tab.count(css(".square .cross")) == 0 and tab.is_disabled("Clear")
  tab.back()
  expect tab.title() == "Gully 12 · Bracing the Ant Bridge"
}

test "the Workshop isn't the bridge that you were last on, and each level's tab leaves it" {
  tab = open_bridge("gully-12")
  tab.click(role(:tab, "Brook"))
  tab.click(role(:tab, "Workshop"))
  expect open_tab("/").address() == "/?bridge=brook-1"
  (level, name) = each(("Gully", "gully-12"), ("Brook", "brook-1"))
  tab.click(role(:tab, level))
  expect tab.address() == "/?bridge={name}"
}

test "the draft has a shake and locked groups, and its verdict stays up" {
  tab = open_tab("/?workshop")
  click_squares(tab, "A1 B1 A2")
  expect tab.attribute(css(".locks svg"), "aria-label")
    == "Locked together: row 1, row 2, column A and column B."
  at_rest = tab.attribute(square("E4"), "transform")
  tab.click("Shake")
  wait(1s)
  expect tab.attribute(square("E4"), "transform") != at_rest
  expect heading(tab) == "Ready to share." and coach(tab).has("16 of the 20 squares fold.")
  wait(3s)
  expect tab.count(css(".marching")) == 0
}

test "no key that's pressed in the Workshop reaches the bridge that was being played" {
  tab = open_bridge("lesson-3")
  click_squares(tab, "A1 C1 B2")
  progress = tab.stored(:local, "ant-bridge-progress")
  tab.click(role(:tab, "Workshop"))
  tab.focus(square("A3"))
  for key in "ctrl+z h enter t right enter down x ctrl+z ctrl+shift+z".words() { tab.press(key) }
  expect (braces(tab), squares_with(tab, " .dewdrop")) == ("A3", "B3 B4")
  expect squares_with(tab, ".hinted") == ""
  tab.click("Clear")
  expect tab.stored(:local, "ant-bridge-progress") == progress
  tab.back()
  expect braces(tab) == "A1 C1 B2" and tab.attribute("Ant", "aria-pressed") == "true"
}

test "a tab that has missed another's move on the draft doesn't save over it" {
  tab = open_tab("/?workshop")
  click_squares(tab, "A1")
  ants = `[{"row":0,"column":0},{"row":0,"column":2}]`
  tab.store(:local, "ant-bridge-draft", `{"ants":` + ants + `}`, is_heard: false)
  (target, expected) = each((square("B2"), "A1 C1 B2"), ("Undo", "A1 C1"))
  tab.click(target)
  expect braces(tab) == expected
  tab.press("ctrl+z")
  expect braces(tab) == "A1 C1" and tab.is_disabled("Undo")
}

test "a draft can be made though storage fills up partway" {
  tab = open_tab("/?workshop")
  click_squares(tab, "A1")
  tab.set_storage_full(true)
  click_squares(tab, "C1 B2 A1")
  tab.click("Undo")
  expect braces(tab) == "A1 C1 B2"
}

test "a draft that can't be read is set aside, and starts afresh" {
  tab = open_tab("/?workshop")
  damaged = `{"rows":2,"ants":[{"row":2,"column":0}]}`
  tab.store(:local, "ant-bridge-draft", damaged)
  tab.reload()
  click_squares(tab, "E4")
  expect braces(tab) == "E4" and tab.stored(:local, "ant-bridge-draft.unread") == damaged
}
