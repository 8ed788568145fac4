// Wanders and plays in two tabs, beside a plain model of which bridge the player was last on.
import random { Rng }
import test_tabs { BrowserTab, css, open_tab, role }
import ./playing { open_bridge, square }

with test_tabs

const links: List<Text> = ["lesson-2", "lesson-3", "brook-5", "brook-300", "own-x2-xx1-ooooao"]

table Level | label: Str {
  lesson    | "Lessons"
  brook     | "Brook"
}

// Returns whether it made a move, which a disabled button, a mark or a finished bridge doesn't.
fn try_any_move(tab: BrowserTab, edit rng: Rng) -> Bool {
  kind = rng.below(6)
  if ["Undo", "Redo", "Clear"].get(kind) is some(button) {
    if tab.is_disabled(button) { return false }
    tab.click(button)
    return true
  }

  if tab.is_disabled("Hint") { return false }
  if kind == 3 {
    tab.click("Hint")
    tab.click(css(".coach button"))
    return true
  }

  name = ["A1", "C1", "A2", "B2"][rng.below(4)]
  if kind == 4 { tab.click(square(name)) } else { tab.right_click(square(name)) }
  tab.count(css("[data-square={name}].marked")) == 0
}

test "a new visit and a level's tab go to the bridge that was last opened or played on, in any tab" {
  set_time_limit(2m)
  tabs = [open_bridge("brook-5"), open_bridge("lesson-3")]
  visitor = open_tab("/")
  var rng = random.new(each(0..3))
  var shown: List<Text> = ["brook-5", "lesson-3"]
  var been_on = copy shown
  for _ in 0..40 {
    (seat, level) = (rng.below(2), Level.all[rng.below(2)])
    tab = tabs[seat]
    match rng.below(10) {
      0 => {
        shown[seat] = links[rng.below(links.size)]
        tab.visit("/?bridge={shown[seat]}")
        been_on.push(shown[seat])
      }
      1 | 2 => if not shown[seat].starts_with(level.name) {
        tab.click(role(:tab, level.label))
        shown[seat] = been_on.last_where(name => name.starts_with(level.name))
          else panic("each level has been opened")
        been_on.push(shown[seat])
      }

      // Asking for a hint and putting it away is no move.
      3 => for _ in 0..2 { tab.press("h") }
      else => if try_any_move(tab, edit rng) { been_on.push(shown[seat]) }
    }

    visitor.visit("/")
    expect visitor.address() == "/?bridge={been_on[been_on.size - 1]}"
    for at, name in shown { expect tabs[at].address() == "/?bridge={name}" }
  }
}
