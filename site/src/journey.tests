// Getting about: the address, the arrows, links and Back.
import random
import test_tabs { css, open_tab }
import ./playing { open_bridge, squares_with }

with test_tabs

test "the first visit opens the first lesson, and the arrows step through the bridges" {
  tab = open_tab("/")
  expect tab.title() == "Lesson 1 · Bracing the Ant Bridge" and tab.is_disabled("Previous bridge")
  tab.click("Following bridge")
  expect tab.address() == "/?bridge=lesson-2" and tab.is_visible("Stiff from afar")
  tab.back()
  expect tab.is_visible("Count the braces")
}

test "a level's last bridge leads on to the next level's first, and no arrow leads back" {
  tab = open_bridge("brook-999")
  expect tab.is_enabled("Previous bridge")
  tab.click("Following bridge")
  expect tab.address() == "/?bridge=gully-1" and tab.is_disabled("Previous bridge")
}

test "no bridge follows Ravine 999" {
  expect open_bridge("ravine-999").is_disabled("Following bridge")
}

test "Back returns to the bridge that a visit began on, even after a reload" {
  tab = open_tab("/")
  tab.click("Following bridge")
  tab.reload()
  tab.back()
  expect tab.title() == "Lesson 1 · Bracing the Ant Bridge"
}

test "however a tab gets about, its address names its bridge, and Back retraces its steps" {
  (start, seed) = (each("/", "/?bridge=sea-1", "/?bridge=lesson-3"), each(0..3))
  other = open_bridge("lesson-3")
  tab = open_tab(start)
  var rng = random.new(seed), lessons: List<Int> = [3]
  for _ in 0..12 {
    lesson = lessons[lessons.size - 1]
    match rng.below(5) {
      0 | 1 => {
        is_onward = lesson == 1 or (lesson < 6 and rng.below(2) == 0)
        tab.click(if is_onward { "Following bridge" } else { "Previous bridge" })
        lessons.push(if is_onward { lesson + 1 } else { lesson - 1 })
      }
      2 => if lessons.size > 1 {
        tab.back()
        lessons.truncate(lessons.size - 1)
      }
      3 => other.visit("/?bridge=lesson-{1 + rng.below(6)}")
      else => tab.reload()
    }

    expected = lessons[lessons.size - 1]
    expect tab.title() == "Lesson {expected} · Bracing the Ant Bridge"
    expect tab.address() == "/?bridge=lesson-{expected}"
  }
}

// The other pins run as native code, and this one runs the JavaScript that players get.
test "a link opens the clues that it always has" {
  (name, counts, acorns, dewdrops) = each(
    ("brook-999", "1 2 3 1 1 1 2 1", "B4", "C2 A4 C4 D4"),
    ("gully-999", "2 2 1 3 2 1 1 2 2", "B1 C1 E1 D2 B4", "F1"),
    ("ravine-999", "1 3 1 1 1 1 1 2 1 1", "C2 E2 F5", "E1 A2 G3 E4 G4 F6"),
  )
  tab = open_bridge(name)
  expect tab.texts(css(".count")).join(" ") == counts
  expect (squares_with(tab, " .acorn"), squares_with(tab, " .dewdrop")) == (acorns, dewdrops)
}

test "a link to no bridge says so" {
  tab = open_bridge("gully-0")
  expect tab.is_visible("That link names no bridge, so here is Lesson 1.")
}
