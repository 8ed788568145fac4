// Plays generated games, and checks that the coach speaks only when it has been asked to.
import random { Rng }
import test_tabs { BrowserTab, css }
import ./playing { open_bridge, square }

with test_tabs

type Step = press(Text) | cross_off(Text) | follow_hint | hint | shake | undo | redo | clear

// There are few squares, so that a game often comes back to where it has been. The first four are
// Lesson 3's answer.
const names: List<Text> = ["A1", "C1", "B2", "A3", "B3"]

fn any_step(edit rng: Rng) -> Step {
  match rng.below(16) {
    0..=4 => :press(names[rng.below(names.size)])
    5 => :cross_off(names[rng.below(names.size)])
    6 | 7 => :follow_hint
    8..=10 => :hint
    11 => :shake
    12 | 13 => :undo
    14 => :redo
    else => :clear
  }
}

fn shows_hint(tab: BrowserTab) -> Bool { tab.count(css(".hinted")) > 0 }

// A hint places only the answer's ants, so no other square can have one.
fn ants(tab: BrowserTab) -> Text {
  names.filter(name => tab.count(css("[data-square={name}] .brace")) > 0).join(" ")
}

fn play(tab: BrowserTab, step: Step) {
  match step {
    :press(name) => tab.click(square(name))
    :cross_off(name) => tab.right_click(square(name))
    :follow_hint => if shows_hint(tab) { tab.click(css(".coach button")) }
    :hint => tab.press("h")
    :shake => tab.press("s")
    :undo => tab.press("ctrl+z")
    :redo => tab.press("ctrl+shift+z")
    :clear => if tab.is_enabled("Clear") { tab.click("Clear") }
  }
}

test "a hint appears just when it's asked for, and a report lasts until an ant is moved" {
  set_time_limit(2m)
  tab = open_bridge("lesson-3")
  tab.set_frame_rate(1)
  var rng = random.new(each(0..4)), is_shaken = false
  for _ in 0..100 {
    (step, had_hint, old_ants) = (any_step(edit rng), shows_hint(tab), ants(tab))
    play(tab, step)
    (has_hint, new_ants) = (shows_hint(tab), ants(tab))
    is_finished = new_ants == "A1 C1 B2 A3"
    if step == :hint {
      expect has_hint == (not had_hint and not is_finished)
    } else {
      expect had_hint or not has_hint
    }

    is_shaken = if step == :shake { new_ants != "" } else { is_shaken and new_ants == old_ants }
    expect tab.is_visible("Not ready to cross") == (is_shaken and not has_hint and not is_finished)
  }
}
