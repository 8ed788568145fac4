// Which message the coach gives, and which chain is drawn, when there are several.
import random { Rng }
import test_tabs { BrowserTab, css }
import ./playing {
  choice, click_squares, coach, heading, hint_on, open_bridge, open_workshop, square, trail,
}

with test_tabs

test "a draft's warning stays up after a shake, with the report under it in one paragraph" {
  tab = open_workshop()
  click_squares(tab, "A1 B1 A2 B2")
  tab.click("Shake")
  expect heading(tab) == "Something's wrong"
  expect coach(tab) == [
    "The ant at B2 is redundant. This chain would hold its square stiff without it.",
    "row 2 → column A → row 1 → column B",
    "16 of the 20 squares fold. There's an ant to spare among A1, B1, A2 and B2.",
  ]
}

test "pointing at a floppy square changes the caption, and leaves a warning's chain drawn" {
  tab = open_bridge("lesson-3")
  click_squares(tab, "A1 C1 A2")
  tab.hover(square("B3"))
  expect tab.texts(css(".caption")) == ["B3 is floppy: no chain links row 3 to column B."]
  expect trail(tab, 3, 3) == "C2 A2 A1 C1"
}

test "pointing at a square changes the caption, and leaves a hint's chain drawn" {
  tab = hint_on("gully-11")
  tab.click(choice("F5"))
  tab.hover(square("B3"))
  expect tab.texts(css(".caption")) == ["B3 is floppy: no chain links row 3 to column B."]
  expect trail(tab, 5, 6) == "F1 C1 C2 A2 A5 F5"
}

test "a report takes a warning's place, and leaves its chain drawn" {
  tab = open_bridge("lesson-3")
  click_squares(tab, "A1 C1 A2")
  tab.click("Shake")
  expect heading(tab) == "Not ready to cross"
  expect trail(tab, 3, 3) == "C2 A2 A1 C1"
}

// The rest plays generated games, and checks that the coach speaks only when it has been asked to.
type Step = press(Text) | cross_off(Text) | follow_hint | hint | shake | undo | redo | clear

// There are few squares, so that a game often comes back to where it has been. The first four are
// Lesson 3's answer.
const names: List<Text> = ["A1", "C1", "B2", "A3", "B3"]

fn any_step(edit rng: Rng) -> Step {
  match rng.below(16) {
    0..=4 => :press(names[rng.below(names.size)])
    5 => :cross_off(names[rng.below(names.size)])
    6 | 7 => :follow_hint
    8..=10 => :hint
    11 => :shake
    12 | 13 => :undo
    14 => :redo
    else => :clear
  }
}

fn shows_hint(tab: BrowserTab) -> Bool { tab.count(css(".hinted")) > 0 }

// A hint places only the answer's ants, so no other square can have one.
fn ants(tab: BrowserTab) -> Text {
  names.filter(name => tab.count(css("[data-square={name}] .brace")) > 0).join(" ")
}

fn play(tab: BrowserTab, step: Step) {
  match step {
    :press(name) => tab.click(square(name))
    :cross_off(name) => tab.right_click(square(name))
    :follow_hint => if shows_hint(tab) { tab.click(css(".coach button")) }
    :hint => tab.press("h")
    :shake => tab.press("s")
    :undo => tab.press("ctrl+z")
    :redo => tab.press("ctrl+shift+z")
    :clear => if tab.is_enabled("Clear") { tab.click("Clear") }
  }
}

test "a hint appears just when it's asked for, and a report lasts until an ant is moved" {
  set_time_limit(2m)
  tab = open_bridge("lesson-3")
  tab.set_frame_rate(1)
  var rng = random.new(each(0..4)), is_shaken = false
  for _ in 0..100 {
    (step, had_hint, old_ants) = (any_step(edit rng), shows_hint(tab), ants(tab))
    play(tab, step)
    (has_hint, new_ants) = (shows_hint(tab), ants(tab))
    is_finished = new_ants == "A1 C1 B2 A3"
    if step == :hint {
      expect has_hint == (not had_hint and not is_finished)
    } else {
      expect had_hint or not has_hint
    }

    is_shaken = if step == :shake { new_ants != "" } else { is_shaken and new_ants == old_ants }
    expect tab.is_visible("Not ready to cross") == (is_shaken and not has_hint and not is_finished)
  }
}
