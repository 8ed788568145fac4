// The draft that's being made. It's saved apart from the games, so neither can change the other.
import storage
import ./moves { undoable }
import ./rules/clues { Clue }
import ./rules/draft { Draft, Length }
import ./rules/homemade { Homemade }
import ./rules/readiness { finish_clues, judge }
import ./rules/sketch { Sketch }
import ./scene { Move, Scene }

// The slot holds nothing else, so whatever another tab saves there is work that Undo would take
// away.
live saved = storage.slot("ant-bridge-draft", Draft(), on.outside_change: @moves.forget())

// Unlike a game's, these outlast leaving. There's only one draft, and its maker goes to Play it and
// back as they work.
live moves = undoable<Draft>(on.save: @saved.set(value))

pub live draft = @saved.value
pub live verdict = judge(@draft)
pub live homemade = Homemade.from_draft(@draft)
live clues = @draft.clues()

pub live scene = Scene {
  clues: @clues,
  sketch: Sketch { braces: @draft.ants },
  faults: @clues.faults(@draft.ants),
  is_blank: @draft.is_blank(),
  can_undo: @moves.can_undo,
  can_redo: @moves.can_redo,
  undecided: if @verdict is :undecided(squares) { squares } else { [] },
}

pub fn play(move: Move) {
  match move {
    :toggle(square, :ant) => @moves.make(newest(), it => it.toggle_ant(square))
    :toggle(square, :note) => toggle_clue(:mark(square))
    :clear => @moves.make(newest(), it => it.clear())
    :undo => @moves.undo(newest())
    :redo => @moves.redo(newest())
  }
}

pub fn toggle_clue(clue: Clue) { @moves.make(newest(), it => it.toggle_clue(clue)) }

pub fn set_rows(rows: Length) { @moves.make(newest(), it => it.resize(rows, it.columns)) }
pub fn set_columns(columns: Length) { @moves.make(newest(), it => it.resize(it.rows, columns)) }

pub fn finish() { @moves.make(newest(), it => it = finish_clues(it)) }

// A draft's size, ants and marks depend on each other, so it's saved whole, and not merged as a
// game is. A move therefore starts from the newest save, which this tab may have missed.
fn newest() -> Draft {
  @saved.read_again()
  @draft
}
