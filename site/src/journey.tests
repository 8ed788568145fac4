import random
import test_tabs { css, open_tab, role }
import ./playing {
  braces, click_squares, crosses, has_tick, hinted, open_bridge, square, squares_with,
}

with test_tabs

test "the first visit opens the first lesson, and the arrows step through the bridges" {
  tab = open_tab("/")
  expect tab.title() == "Lesson 1 · Bracing the Ant Bridge" and tab.is_disabled("Previous bridge")
  tab.click("Following bridge")
  expect tab.address() == "/?bridge=lesson-2" and tab.is_visible("Stiff from afar")
  tab.back()
  expect tab.is_visible("Count the braces")
}

test "a level's last bridge leads on to the next level's first, and no arrow leads back" {
  tab = open_bridge("brook-999")
  expect tab.is_enabled("Previous bridge")
  tab.click("Following bridge")
  expect tab.address() == "/?bridge=gully-1" and tab.is_disabled("Previous bridge")
}

test "no bridge follows Ravine 999" {
  expect open_bridge("ravine-999").is_disabled("Following bridge")
}

test "Back returns to the bridge that a visit began on, even after a reload" {
  tab = open_tab("/")
  tab.click("Following bridge")
  tab.reload()
  tab.back()
  expect tab.title() == "Lesson 1 · Bracing the Ant Bridge"
}

test "a returning player's address opens their bridge for a friend" {
  tab = open_bridge("gully-12")
  tab.visit("/")
  expect open_tab(tab.address(), browser: "friend").title() == "Gully 12 · Bracing the Ant Bridge"
}

test "however a tab gets about, its address names its bridge, and Back retraces its steps" {
  (start, seed) = (each("/", "/?bridge=sea-1", "/?bridge=lesson-3"), each(0..3))
  other = open_bridge("lesson-3")
  tab = open_tab(start)
  var rng = random.new(seed), lessons: List<Int> = [3]
  for _ in 0..12 {
    lesson = lessons[lessons.size - 1]
    match rng.below(5) {
      0 | 1 => {
        is_onward = lesson == 1 or (lesson < 6 and rng.below(2) == 0)
        tab.click(if is_onward { "Following bridge" } else { "Previous bridge" })
        lessons.push(if is_onward { lesson + 1 } else { lesson - 1 })
      }
      2 => if lessons.size > 1 {
        tab.back()
        lessons.truncate(lessons.size - 1)
      }
      3 => other.visit("/?bridge=lesson-{1 + rng.below(6)}")
      else => tab.reload()
    }

    expected = lessons[lessons.size - 1]
    expect tab.title() == "Lesson {expected} · Bracing the Ant Bridge"
    expect tab.address() == "/?bridge=lesson-{expected}"
  }
}

test "each level's tab goes back to where it was left, and so does a later visit" {
  tab = open_bridge("gully-12")
  expect tab.count(css(".square")) == 30
  tab.click(role(:tab, "Brook"))
  expect tab.address() == "/?bridge=brook-1" and tab.count(css(".square")) == 20
  tab.click(role(:tab, "Gully"))
  expect tab.address() == "/?bridge=gully-12"
  tab.visit("/")
  expect tab.title() == "Gully 12 · Bracing the Ant Bridge"
}

test "a move makes its bridge the one that I was last on, though another tab has opened another" {
  (first, second) = (open_bridge("brook-5"), open_bridge("brook-300"))
  click_squares(first, "C1")
  expect second.title() == "Brook 300 · Bracing the Ant Bridge"
  expect open_tab("/").address() == "/?bridge=brook-5"
  first.click(role(:tab, "Gully"))
  first.click(role(:tab, "Brook"))
  expect first.address() == "/?bridge=brook-5" and braces(first) == "C1"
}

test "so does a cross, after a homemade bridge has been opened and closed" {
  tab = open_bridge("brook-5")
  open_bridge("own-xxxx-xxxx-ooaaaooaaaooaaao").close()
  tab.right_click(square("A2"))
  expect crosses(tab) == "A2"
  tab.close()
  expect open_tab("/").address() == "/?bridge=brook-5"
}

// The browser keeps the first page as it was, and it misses what the link's page saves.
test "so does a move after a link and Back" {
  tab = open_bridge("brook-5")
  tab.store(:local, "ant-bridge-bookmarks", `{"names":["brook-300"]}`, is_heard: false)
  click_squares(tab, "C1")
  expect open_tab("/").address() == "/?bridge=brook-5"
}

test "a level's tab goes where another tab left it, though this one missed that" {
  tab = open_bridge("gully-1")
  tab.store(:local, "ant-bridge-bookmarks", `{"names":["gully-1","brook-300"]}`, is_heard: false)
  tab.click(role(:tab, "Brook"))
  expect tab.address() == "/?bridge=brook-300"
}

test "a level's tab goes back to where it was left, though storage has filled up" {
  tab = open_bridge("brook-5")
  tab.set_storage_full(true)
  for target in ["Following bridge", role(:tab, "Gully"), role(:tab, "Brook")] { tab.click(target) }
  expect tab.address() == "/?bridge=brook-6"
}

// The other pins run as native code, and this one runs the JavaScript that players get.
test "a link opens the clues that it always has" {
  (name, counts, acorns, dewdrops) = each(
    ("brook-999", "1 2 3 1 1 1 2 1", "B4", "C2 A4 C4 D4"),
    ("gully-999", "2 2 1 3 2 1 1 2 2", "B1 C1 E1 D2 B4", "F1"),
    ("ravine-999", "1 3 1 1 1 1 1 2 1 1", "C2 E2 F5", "E1 A2 G3 E4 G4 F6"),
  )
  tab = open_bridge(name)
  expect tab.texts(css(".count")).join(" ") == counts
  expect (squares_with(tab, " .acorn"), squares_with(tab, " .dewdrop")) == (acorns, dewdrops)
}

test "a game that was saved by an earlier version still opens" {
  tab = open_tab("/")
  sketch = `{"braces":[{"row":0,"column":2}],"crosses":[{"row":1,"column":3}]}`
  progress = `{"sketches":{"gully-12":` + sketch + `},"solved":["gully-12"]}`
  tab.store(:local, "ant-bridge-progress", progress)
  tab.store(:local, "ant-bridge-bookmarks", `{"names":["brook-7","gully-12"]}`)
  tab.visit("/")
  expect tab.title() == "Gully 12 · Bracing the Ant Bridge"
  expect (braces(tab), crosses(tab)) == ("C1", "D2") and has_tick(tab)
}

test "a link to no bridge says so" {
  tab = open_bridge("gully-0")
  expect tab.is_visible("That link names no bridge, so here is Lesson 1.")
}

test "each bridge keeps its own pieces, even after a reload" {
  tab = open_bridge("lesson-3")
  click_squares(tab, "A1")
  tab.click("Cross")
  click_squares(tab, "B2")
  tab.click("Following bridge")
  expect (braces(tab), crosses(tab)) == ("", "")
  tab.click("Previous bridge")
  tab.reload()
  expect (braces(tab), crosses(tab)) == ("A1", "B2")
}

test "a hint, a shake and the moves to undo don't follow to another bridge" {
  tab = open_bridge("lesson-5")
  click_squares(tab, "A1 A1")
  tab.click("Shake")
  tab.click("Hint")
  tab.click("Following bridge")
  expect tab.is_visible("Dead ends") and hinted(tab) == ""
  expect tab.is_disabled("Undo")
}

test "moves can be undone and redone, and so can clearing the bridge" {
  tab = open_bridge("lesson-3")
  expect tab.is_disabled("Undo") and tab.is_disabled("Redo") and tab.is_disabled("Clear")
  click_squares(tab, "A1 C1")
  tab.click("Clear")
  expect braces(tab) == ""
  tab.click("Undo")
  expect braces(tab) == "A1 C1"
  tab.click("Undo")
  expect braces(tab) == "A1"
  tab.click("Redo")
  expect braces(tab) == "A1 C1"
}

test "two tabs share a bridge, and neither undoes the other's moves or is moved by it" {
  (first, second) = (open_tab("/"), open_tab("/"))
  click_squares(first, "A2")
  click_squares(second, "B2")
  expect braces(first) == "A2 B2" and first.is_disabled("Undo")
  second.click("Following bridge")
  click_squares(second, "C2")
  click_squares(first, "D2")
  expect (braces(first), braces(second)) == ("A2 B2 D2", "C2")
}

test "a tab that has missed another's move doesn't save over it" {
  tab = open_bridge("lesson-3")
  click_squares(tab, "A1")
  squares = `[{"row":0,"column":0},{"row":0,"column":2}]`
  progress = `{"sketches":{"lesson-3":{"braces":` + squares + `}}}`
  tab.store(:local, "ant-bridge-progress", progress, is_heard: false)
  (target, expected) = each((square("B2"), "A1 C1 B2"), ("Undo", "C1"), ("Clear", "C1"))
  tab.click(target)
  expect braces(tab) == expected and tab.is_disabled("Undo")
}

test "a bridge that was cleared can be got back, though another tab has played another" {
  (first, second) = (open_bridge("lesson-3"), open_bridge("lesson-2"))
  click_squares(first, "A1 C1")
  first.click("Clear")
  click_squares(second, "B1")
  expect first.is_enabled("Undo")
  first.click("Undo")
  expect (braces(first), braces(second)) == ("A1 C1", "B1")
}

test "saved pieces that don't fit the bridge are dropped" {
  tab = open_bridge("lesson-2")
  squares = `[{"row":1,"column":1},{"row":7,"column":7},{"row":0,"column":0},{"row":0,"column":0}]`
  tab.store(:local, "ant-bridge-progress", `{"sketches":{"lesson-2":{"braces":` + squares + `}}}`)
  expect braces(tab) == "A1" and tab.count(css(".strand")) == 1
}

test "the game can be played though nothing can be saved" {
  tab = open_tab("/")
  tab.set_storage_full(true)
  click_squares(tab, "A2 B2")
  expect braces(tab) == "A2 B2"
}

test "moves and Undo build on each other when storage fills up partway through a game" {
  tab = open_bridge("lesson-3")
  click_squares(tab, "A1")
  tab.set_storage_full(true)
  click_squares(tab, "C1 B2 A1")
  tab.click("Undo")
  expect braces(tab) == "A1 C1 B2"
  tab.set_storage_full(false)
  click_squares(tab, "A3")
  tab.reload()
  expect tab.is_visible("The bridge holds!")
}

test "a save that can't be read is set aside, and the game starts afresh" {
  tab = open_bridge("lesson-3")
  damaged = `{"sketches":{"lesson-3":{"braces":[{"row":9,"column":0}]}},"solved":["lesson-2"]}`
  tab.store(:local, "ant-bridge-progress", damaged)
  tab.reload()
  click_squares(tab, "A1 C1")
  expect braces(tab) == "A1 C1" and tab.stored(:local, "ant-bridge-progress.unread") == damaged
}

test "a hint isn't put to another bridge's clues, though that bridge has the same pieces" {
  tab = open_bridge("lesson-6")
  click_squares(tab, "C1 C2")
  tab.click("Previous bridge")
  click_squares(tab, "C1 C2")
  tab.click("Hint")
  expect hinted(tab) == "B3"
  tab.click("Following bridge")
  expect braces(tab) == "C1 C2" and hinted(tab) == ""
}
