// Which bridge the player was last on, both overall and in each level.
import random { Rng }
import test_tabs { BrowserTab, css, open_tab, role }
import ./playing { braces, click_squares, crosses, open_bridge, square }

with test_tabs

test "a returning player's address opens their bridge for a friend" {
  tab = open_bridge("gully-12")
  tab.visit("/")
  expect open_tab(tab.address(), browser: "friend").title() == "Gully 12 · Bracing the Ant Bridge"
}

test "each level's tab goes back to where it was left, and so does a later visit" {
  tab = open_bridge("gully-12")
  expect tab.count(css(".square")) == 30
  tab.click(role(:tab, "Brook"))
  expect tab.address() == "/?bridge=brook-1" and tab.count(css(".square")) == 20
  tab.click(role(:tab, "Gully"))
  expect tab.address() == "/?bridge=gully-12"
  tab.visit("/")
  expect tab.title() == "Gully 12 · Bracing the Ant Bridge"
}

test "a move makes its bridge the last one, though another tab has opened another" {
  (first, second) = (open_bridge("brook-5"), open_bridge("brook-300"))
  click_squares(first, "C1")
  expect second.title() == "Brook 300 · Bracing the Ant Bridge"
  expect open_tab("/").address() == "/?bridge=brook-5"
  first.click(role(:tab, "Gully"))
  first.click(role(:tab, "Brook"))
  expect first.address() == "/?bridge=brook-5" and braces(first) == "C1"
}

test "a cross makes its bridge the last one, after a homemade bridge has been opened and closed" {
  tab = open_bridge("brook-5")
  open_bridge("own-xxxx-xxxx-ooaaaooaaaooaaao").close()
  tab.right_click(square("A2"))
  expect crosses(tab) == "A2"
  tab.close()
  expect open_tab("/").address() == "/?bridge=brook-5"
}

// The browser keeps the first page as it was, and it misses what the link's page saves.
test "a move makes its bridge the last one, after a link and Back" {
  tab = open_bridge("brook-5")
  tab.store(:local, "ant-bridge-bookmarks", `{"names":["brook-300"]}`, is_heard: false)
  click_squares(tab, "C1")
  expect open_tab("/").address() == "/?bridge=brook-5"
}

test "a level's tab goes where another tab left it, though this one missed that" {
  tab = open_bridge("gully-1")
  tab.store(:local, "ant-bridge-bookmarks", `{"names":["gully-1","brook-300"]}`, is_heard: false)
  tab.click(role(:tab, "Brook"))
  expect tab.address() == "/?bridge=brook-300"
}

test "a level's tab goes back to where it was left, though storage has filled up" {
  tab = open_bridge("brook-5")
  tab.set_storage_full(true)
  for target in ["Following bridge", role(:tab, "Gully"), role(:tab, "Brook")] { tab.click(target) }
  expect tab.address() == "/?bridge=brook-6"
}

test "a homemade bridge can be the last one, and leaves each level's place alone" {
  (tab, latest) = (open_bridge("gully-12"), "own-211-211-ooooaoooo")
  tab.visit("/?bridge=own-10-10-oooo")
  tab.visit("/?bridge={latest}")
  tab.visit("/")
  expect tab.address() == "/?bridge={latest}"
  tab.click(role(:tab, "Gully"))
  expect tab.address() == "/?bridge=gully-12"
  tab.back()
  expect tab.is_visible("Homemade bridge")
  expect tab.stored(:local, "ant-bridge-bookmarks") == `{"names":["gully-12","` + latest + `"]}`
}

test "the Workshop isn't the bridge that you were last on, and each level's tab leaves it" {
  tab = open_bridge("gully-12")
  tab.click(role(:tab, "Brook"))
  tab.click(role(:tab, "Workshop"))
  expect open_tab("/").address() == "/?bridge=brook-1"
  (level, name) = each(("Gully", "gully-12"), ("Brook", "brook-1"))
  tab.click(role(:tab, level))
  expect tab.address() == "/?bridge={name}"
}

const links: List<Text> = ["lesson-2", "lesson-3", "brook-5", "brook-300", "own-x2-xx1-ooooao"]

table Level | label: Str {
  lesson    | "Lessons"
  brook     | "Brook"
}

// Returns whether it made a move, which a disabled button, a mark or a finished bridge doesn't.
fn try_any_move(tab: BrowserTab, edit rng: Rng) -> Bool {
  kind = rng.below(6)
  if ["Undo", "Redo", "Clear"].get(kind) is some(button) {
    if tab.is_disabled(button) { return false }
    tab.click(button)
    return true
  }

  if tab.is_disabled("Hint") { return false }
  if kind == 3 {
    tab.click("Hint")
    tab.click(css(".coach button"))
    return true
  }

  name = ["A1", "C1", "A2", "B2"][rng.below(4)]
  if kind == 4 { tab.click(square(name)) } else { tab.right_click(square(name)) }
  tab.count(css("[data-square={name}].marked")) == 0
}

// Wanders and plays in two tabs, beside a plain model.
test "a new visit and a level's tab go to the bridge that was last opened or played on, in any tab" {
  set_time_limit(2m)
  tabs = [open_bridge("brook-5"), open_bridge("lesson-3")]
  visitor = open_tab("/")
  var rng = random.new(each(0..3))
  var shown: List<Text> = ["brook-5", "lesson-3"]
  var been_on = copy shown
  for _ in 0..40 {
    (seat, level) = (rng.below(2), Level.all[rng.below(2)])
    tab = tabs[seat]
    match rng.below(10) {
      0 => {
        shown[seat] = links[rng.below(links.size)]
        tab.visit("/?bridge={shown[seat]}")
        been_on.push(shown[seat])
      }
      1 | 2 => if not shown[seat].starts_with(level.name) {
        tab.click(role(:tab, level.label))
        shown[seat] = been_on.last_where(name => name.starts_with(level.name))
          else panic("each level has been opened")
        been_on.push(shown[seat])
      }

      // Asking for a hint and putting it away is no move.
      3 => for _ in 0..2 { tab.press("h") }
      else => if try_any_move(tab, edit rng) { been_on.push(shown[seat]) }
    }

    visitor.visit("/")
    expect visitor.address() == "/?bridge={been_on[been_on.size - 1]}"
    for at, name in shown { expect tabs[at].address() == "/?bridge={name}" }
  }
}
