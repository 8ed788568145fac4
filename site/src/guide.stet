// What the page is telling the player, and so what it lights up on the bridge and in the diagram.
import ./board
import ./game
import ./journey
import ./rules/hints { Hint, find_hint }
import ./rules/lattice { Square }
import ./rules/sketch { Sketch }
import ./words/reasons { explain }
import ./words/remark { Remark, about_square }
import ./words/verdicts

// The square that's under the pointer, or that the keys have moved to.
var inspected: Square? = none

// The latest hint, and the bridge as it was when that was asked for.
var asked: (Hint, Sketch)? = none

// The square that the player has asked the hint to explain.
var chosen: Square? = none

// The braces that were there at the latest shake.
var shaken: List<Square>? = none

pub live is_reporting = @shaken == board.sketch.braces
pub live warning = verdicts.warning(board.clues, board.sketch.braces, board.faults)
pub live hint = standing_hint()
pub live example = @hint?.example(@chosen)
pub live hint_remark = @hint.map(hint => explain(hint, hint.example(@chosen)))
pub live inspection = inspect_the_square()
pub live spotlight = most_pressing_remark()
pub live lit_chain = @spotlight?.trail?.chain else []
pub live lit_lines = @spotlight?.lines else []

pub fn inspect(square: Square?) { @inspected = square }
pub fn choose_example(square: Square) { @chosen = square }

// A draft can shrink from under the pointer.
fn inspect_the_square() -> Remark? {
  square = try @inspected
  if board.clues.lattice.has(square) { about_square(board.sketch.braces, square) } else { none }
}

// A square that's pointed at takes over from a warning only if it has a chain of its own to show.
fn most_pressing_remark() -> Remark? {
  if @hint_remark is not none { return @hint_remark }
  if @inspection?.trail is none and @warning is not none { @warning } else { @inspection }
}

fn standing_hint() -> Hint? {
  (given, before) = try @asked
  if board.is_draft or game.is_solved { return none }
  given.remainder(before, game.sketch, @warning is not none)
}

pub fn toggle_hint() {
  @asked = if @hint is none and not board.is_draft {
    find_hint(game.puzzle, game.sketch).map(hint => (hint, game.sketch))
  } else {
    none
  }
}

pub fn report_shake() {
  @asked = none

  // There's nothing to report of a bridge with no braces, and a lesson's advice is more use.
  @shaken = if board.sketch.braces.is_empty() { none } else { board.sketch.braces }

  // A finished bridge's praise takes the report's place.
  if @is_reporting and not board.is_solved { bring_into_sight("first-finding") }
}

// On a phone the coach is below the bridge. Each of these scrolls only as far as it has to, so
// where they don't all fit, the later ones win.
pub fn bring_into_sight(first_sentence_id: Str) {
  Window.scroll_into_view("coach")
  Window.scroll_into_view("stage")
  Window.scroll_into_view(first_sentence_id)
}

// Without these three, a hint, a choice or a report would come back whenever the pieces were as
// they had been.
task forget_a_hint_that_has_gone {
  run while @asked is not none and @hint is none

  @asked = none
}

task forget_a_choice_that_has_gone {
  run while @chosen is not none and @chosen != @example

  @chosen = none
}

task forget_an_outdated_shake {
  run while @shaken is not none and not @is_reporting

  @shaken = none
}

task start_afresh_elsewhere {
  restart on journey.place

  @inspected = none
  @asked = none
  @shaken = none
}
