// Games and the draft are kept in the browser's storage, which may be old, damaged, full, or
// changed by a tab that this one didn't hear.
import test_tabs { css, open_tab }
import ./playing { braces, click_squares, crosses, has_tick, open_bridge, open_workshop, square }

with test_tabs

test "each bridge keeps its own pieces, even after a reload" {
  tab = open_bridge("lesson-3")
  click_squares(tab, "A1")
  tab.click("Cross")
  click_squares(tab, "B2")
  tab.click("Following bridge")
  expect (braces(tab), crosses(tab)) == ("", "")
  tab.click("Previous bridge")
  tab.reload()
  expect (braces(tab), crosses(tab)) == ("A1", "B2")
}

test "a game that was saved by an earlier version still opens" {
  tab = open_tab("/")
  sketch = `{"braces":[{"row":0,"column":2}],"crosses":[{"row":1,"column":3}]}`
  progress = `{"sketches":{"gully-12":` + sketch + `},"solved":["gully-12"]}`
  tab.store(:local, "ant-bridge-progress", progress)
  tab.store(:local, "ant-bridge-bookmarks", `{"names":["brook-7","gully-12"]}`)
  tab.visit("/")
  expect tab.title() == "Gully 12 · Bracing the Ant Bridge"
  expect (braces(tab), crosses(tab)) == ("C1", "D2") and has_tick(tab)
}

test "saved pieces that don't fit the bridge are dropped" {
  tab = open_bridge("lesson-2")
  squares = `[{"row":1,"column":1},{"row":7,"column":7},{"row":0,"column":0},{"row":0,"column":0}]`
  tab.store(:local, "ant-bridge-progress", `{"sketches":{"lesson-2":{"braces":` + squares + `}}}`)
  expect braces(tab) == "A1" and tab.count(css(".strand")) == 1
}

test "a tab that has missed another's move doesn't save over it" {
  tab = open_bridge("lesson-3")
  click_squares(tab, "A1")
  squares = `[{"row":0,"column":0},{"row":0,"column":2}]`
  progress = `{"sketches":{"lesson-3":{"braces":` + squares + `}}}`
  tab.store(:local, "ant-bridge-progress", progress, is_heard: false)
  (target, expected) = each((square("B2"), "A1 C1 B2"), ("Undo", "C1"), ("Clear", "C1"))
  tab.click(target)
  expect braces(tab) == expected and tab.is_disabled("Undo")
}

test "a tab that has missed another's move on the draft doesn't save over it" {
  tab = open_workshop()
  click_squares(tab, "A1")
  ants = `[{"row":0,"column":0},{"row":0,"column":2}]`
  tab.store(:local, "ant-bridge-draft", `{"ants":` + ants + `}`, is_heard: false)
  (target, expected) = each((square("B2"), "A1 C1 B2"), ("Undo", "A1 C1"))
  tab.click(target)
  expect braces(tab) == expected
  tab.press("ctrl+z")
  expect braces(tab) == "A1 C1" and tab.is_disabled("Undo")
}

test "the game can be played though nothing can be saved" {
  tab = open_tab("/")
  tab.set_storage_full(true)
  click_squares(tab, "A2 B2")
  expect braces(tab) == "A2 B2"
}

test "moves and Undo build on each other when storage fills up partway through a game" {
  tab = open_bridge("lesson-3")
  click_squares(tab, "A1")
  tab.set_storage_full(true)
  click_squares(tab, "C1 B2 A1")
  tab.click("Undo")
  expect braces(tab) == "A1 C1 B2"
  tab.set_storage_full(false)
  click_squares(tab, "A3")
  tab.reload()
  expect tab.is_visible("The bridge holds!")
}

test "a draft can be made though storage fills up partway" {
  tab = open_workshop()
  click_squares(tab, "A1")
  tab.set_storage_full(true)
  click_squares(tab, "C1 B2 A1")
  tab.click("Undo")
  expect braces(tab) == "A1 C1 B2"
}

test "a save that can't be read is set aside, and the game starts afresh" {
  tab = open_bridge("lesson-3")
  damaged = `{"sketches":{"lesson-3":{"braces":[{"row":9,"column":0}]}},"solved":["lesson-2"]}`
  tab.store(:local, "ant-bridge-progress", damaged)
  tab.reload()
  click_squares(tab, "A1 C1")
  expect braces(tab) == "A1 C1" and tab.stored(:local, "ant-bridge-progress.unread") == damaged
}

test "a draft that can't be read is set aside, and starts afresh" {
  tab = open_workshop()
  damaged = `{"rows":2,"ants":[{"row":2,"column":0}]}`
  tab.store(:local, "ant-bridge-draft", damaged)
  tab.reload()
  click_squares(tab, "E4")
  expect braces(tab) == "E4" and tab.stored(:local, "ant-bridge-draft.unread") == damaged
}
