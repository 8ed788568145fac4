// What the page is telling the player, and so what it lights up on the bridge and in the diagram.
// Which message wins is decided here, and views/coach.stet only draws it.
import ./board
import ./game
import ./journey
import ./rules/hints { Hint, find_hint }
import ./rules/lattice { Square }
import ./rules/sketch { Sketch }
import ./words/reasons { explain }
import ./words/remark { Remark, about_square }
import ./words/feedback { shake_report }
import ./workshop

pub type Message =
  | praise
  | hint(Explanation)
  | report(List<Text>)
  | warning(Remark)
  | advice
  | empty_draft
  | undecided_draft(squares: Int)
  | ready_draft

// A hint as it was given, the bridge as it was then, and the square that the player has since asked
// it to explain.
data Request { hint: Hint, before: Sketch, chosen: Square? = none }

// What's left of that hint now, the square that it explains, and its words for that square.
pub data Explanation { hint: Hint, example: Square, remark: Remark }

var request: Request? = none

// The braces that were there at the latest shake.
var shaken: List<Square>? = none

// The square that's under the pointer, or that the keys have moved to.
var inspected: Square? = none

// There's nothing to report of a bridge with no braces, and a lesson's advice is more use.
pub live has_report = @shaken == board.sketch.braces and not board.sketch.braces.is_empty()

live report: List<Text>? = if @has_report {
  shake_report(board.clues, board.sketch.braces, board.faults)
} else {
  none
}

live warning = feedback.warning(board.clues, board.sketch.braces, board.faults)

// A hint's chain can take a search, so this is live to spare that when a move leaves it the same.
live remainder = if @request is some(asked) {
  asked.hint.remainder(asked.before, game.sketch, @warning is not none)
} else {
  none
}

pub live message = if board.is_draft { draft_message() } else { game_message() }

// A draft's verdict stays up, so its report goes underneath.
pub live footnote = if board.is_draft { @report } else { none }

pub live explanation: Explanation? = if @message is :hint(shown) { shown } else { none }
pub live inspection = inspect_the_square()
pub live spotlight = remark_to_light_up()
pub live lit_chain = @spotlight?.trail?.chain else []
pub live lit_lines = @spotlight?.lines else []

// The first that applies wins, and the others wait behind it.
fn game_message() -> Message {
  if game.is_solved { return :praise }
  if explain_the_request() is some(shown) { return :hint(shown) }
  if @report is some(findings) { return :report(findings) }
  if @warning is some(remark) { return :warning(remark) }
  :advice
}

fn draft_message() -> Message {
  match workshop.verdict {
    :no_ants => :empty_draft
    :redundant => :warning(@warning else panic("a redundant ant always gets a warning"))
    :undecided(squares) => :undecided_draft(squares.size)
    :ready => :ready_draft
  }
}

// A report lights nothing up, so a warning's chain stays while it's behind one. A square that's
// pointed at takes over from a warning only if it has a chain of its own to show.
fn remark_to_light_up() -> Remark? {
  if @message is :hint(shown) { return shown.remark }
  if @inspection?.trail is none and @warning is not none { @warning } else { @inspection }
}

fn explain_the_request() -> Explanation? {
  hint = try @remainder
  example = hint.example(@request?.chosen)
  Explanation { hint, example, remark: explain(hint, example) }
}

// A draft can shrink from under the pointer.
fn inspect_the_square() -> Remark? {
  square = try @inspected
  if board.clues.lattice.has(square) { about_square(board.sketch.braces, square) } else { none }
}

pub fn inspect(square: Square?) { @inspected = square }

pub fn choose_example(square: Square?) {
  if edit @request is some(asked) { asked.chosen = square }
}

pub fn toggle_hint() {
  @request = if @message is :hint(_) or board.is_draft {
    none
  } else {
    find_hint(game.puzzle, game.sketch).map(hint => Request { hint, before: game.sketch })
  }

  if @message is :hint(_) { bring_into_sight() }
}

// A shake puts any hint away.
pub fn report_shake() {
  @request = none
  @shaken = board.sketch.braces
  if @message is :report(_) or @footnote is not none { bring_into_sight() }
}

// On a phone the coach is below the bridge. Each of these scrolls only as far as it has to, so
// where they don't all fit, the later ones win. The last is a hint's or a report's.
fn bring_into_sight() {
  Window.scroll_into_view("coach")
  Window.scroll_into_view("stage")
  Window.scroll_into_view("first-sentence")
}

// Without these three, a hint, a choice or a report would come back whenever the pieces were as
// they had been.
task forget_a_hint_that_has_gone {
  run while @request is not none and @message is not :hint(_)

  @request = none
}

task forget_a_choice_that_has_gone {
  run while @request?.chosen is some(chosen) and chosen != @explanation?.example

  choose_example(none)
}

task forget_an_outdated_shake {
  run while @shaken is not none and not @has_report

  @shaken = none
}

task start_afresh_elsewhere {
  restart on journey.place

  @inspected = none
  @request = none
  @shaken = none
}
