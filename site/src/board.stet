// What's on show, and so what the controls act on: the bridge that's being played, or the draft.
import ./game
import ./journey
import ./rules/groups { Groups }
import ./rules/lattice { Square }
import ./rules/sketch { Sketch }
import ./workshop

pub live is_draft = journey.place is :workshop
pub live clues = if @is_draft { workshop.draft.clues() } else { game.clues }
pub live sketch = if @is_draft { Sketch { braces: workshop.draft.ants } } else { game.sketch }
pub live groups = Groups(@sketch.braces)
pub live faults = if @is_draft { @clues.faults(@sketch.braces) } else { game.faults }
pub live is_solved = not @is_draft and game.is_solved
pub live can_undo = if @is_draft { workshop.can_undo } else { game.can_undo }
pub live can_redo = if @is_draft { workshop.can_redo } else { game.can_redo }
pub live is_blank = if @is_draft { workshop.draft.is_blank() } else { game.sketch.is_empty() }

pub live undecided: List<Square> = if @is_draft and workshop.verdict is :undecided(squares) {
  squares
} else {
  []
}

pub fn press(square: Square) {
  if @is_draft { workshop.toggle(square, workshop.tool) } else { game.toggle(square, game.tool) }
}

// Says that the square has no ant, whichever tool is chosen.
pub fn note_as_empty(square: Square) {
  if @is_draft { workshop.toggle(square, :mark) } else { game.toggle(square, :cross) }
}

pub fn switch_tool() {
  if @is_draft {
    workshop.choose_tool(if workshop.tool == :ant { :mark } else { :ant })
  } else {
    game.choose_tool(if game.tool == :brace { :cross } else { :brace })
  }
}

pub fn undo() {
  if @is_draft { workshop.undo() } else { game.undo() }
}

pub fn redo() {
  if @is_draft { workshop.redo() } else { game.redo() }
}

pub fn clear() {
  if @is_draft { workshop.clear() } else { game.clear() }
}
