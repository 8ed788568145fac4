// The draft that's being made. It's saved apart from the games, so neither can change the other.
import storage
import extra/undo { History }
import ./rules/draft { Clue, Draft, Length }
import ./rules/homemade { Homemade }
import ./rules/lattice { Square }
import ./rules/readiness { finish_clues, judge }

pub type Tool = ant | mark

// Undo would take away what another tab has done to the draft.
live saved = storage.slot("ant-bridge-draft", Draft(), on.outside_change: @history.clear())

var history = History<Draft>.new(max_steps: Size.max_items())

// What a press on a square puts there.
pub var tool = Tool.ant

pub live draft = @saved.value
pub live verdict = judge(@draft)
pub live homemade = Homemade.from_draft(@draft)
pub live can_undo = @history.can_undo()
pub live can_redo = @history.can_redo()

pub fn choose_tool(chosen: Tool) { @tool = chosen }

pub fn toggle(square: Square, chosen: Tool) {
  match chosen {
    :ant => make_move(it => it.toggle_ant(square))
    :mark => toggle_clue(:mark(square))
  }
}

pub fn toggle_clue(clue: Clue) { make_move(it => it.toggle_clue(clue)) }

pub fn set_rows(rows: Length) { make_move(it => it.resize(rows, it.columns)) }
pub fn set_columns(columns: Length) { make_move(it => it.resize(it.rows, columns)) }

pub fn finish() { make_move(it => it = finish_clues(it)) }
pub fn clear() { make_move(it => it.clear()) }

pub fn undo() {
  var earlier = newest()
  if @history.undo(edit earlier) { @saved.set(earlier) }
}

pub fn redo() {
  var later = newest()
  if @history.redo(edit later) { @saved.set(later) }
}

fn make_move(change: fn(edit Draft)) {
  var changed = newest()
  @history.change(edit changed, change)
  @saved.set(changed)
}

// This tab may have missed another's save.
fn newest() -> Draft {
  @saved.read_again()
  @draft
}
