// What's on show, and so what the controls act on: the bridge that's being played, or the draft.
import ./game
import ./journey
import ./rules/groups { Groups }
import ./rules/lattice { Square }
import ./scene { Move, Tool }
import ./workshop

type Mode = game | draft

// Each keeps its own tool, since someone who's crossing squares off hasn't asked to mark any.
var tools = Map<Mode, Tool>()

live mode: Mode = if journey.place is :workshop { :draft } else { :game }

live shown = match @mode {
  :game => game.scene
  :draft => workshop.scene
}

pub live is_draft = @mode == :draft
pub live tool = @tools.get(@mode) else Tool.ant

// These are live one by one, so that a view is redrawn only when the part that it reads changes.
pub live clues = @shown.clues
pub live sketch = @shown.sketch
pub live faults = @shown.faults
pub live is_blank = @shown.is_blank
pub live can_undo = @shown.can_undo
pub live can_redo = @shown.can_redo
pub live is_solved = @shown.is_solved
pub live undecided = @shown.undecided
pub live groups = Groups(@sketch.braces)

pub fn play(move: Move) {
  match @mode {
    :game => game.play(move)
    :draft => workshop.play(move)
  }
}

pub fn press(square: Square) { play(:toggle(square, @tool)) }

// Says that the square has no ant, whichever tool is chosen.
pub fn note_as_empty(square: Square) { play(:toggle(square, :note)) }

pub fn choose_tool(tool: Tool) { @tools[@mode] = tool }

pub fn switch_tool() {
  choose_tool(if @tool == :ant { :note } else { :ant })
}
