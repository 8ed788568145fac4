// The bridge that's being played, and all that follows from what's on it.
import storage
import ./journey
import ./moves { undoable }
import ./rules/hints { Hint }
import ./rules/lattice { Square }
import ./rules/progress { Progress }
import ./rules/sketch { Piece, Sketch }
import ./scene { Move, Scene }

live saved = storage.slot("ant-bridge-progress", Progress())
live moves = undoable<Sketch>(on.save: save(value))

// The pieces as this tab's latest move left them, which is where its history ends.
var left = Sketch {}

// Goes up each time that a move finishes a bridge.
pub var finishes = 0

pub live progress = @saved.value
pub live puzzle = journey.crossing.puzzle()
pub live clues = @puzzle.clues
pub live sketch = @progress.sketch_of(journey.crossing, @clues)
pub live faults = @clues.faults(@sketch.braces)
pub live is_solved = @faults.is_empty()

pub live scene = Scene {
  clues: @clues,
  sketch: @sketch,
  faults: @faults,
  is_blank: @sketch.is_empty(),
  can_undo: @moves.can_undo,
  can_redo: @moves.can_redo,
  is_solved: @is_solved,
}

pub fn play(move: Move) {
  match move {
    :toggle(square, :ant) => toggle(square, :brace)
    :toggle(square, :note) => toggle(square, :cross)
    :clear => @moves.make(@sketch, it => it = Sketch {})
    :undo => @moves.undo(@sketch)
    :redo => @moves.redo(@sketch)
  }
}

// A finished bridge takes no more pieces, so that it's safe to tap its squares and see their
// chains.
fn toggle(square: Square, piece: Piece) {
  if @clues.has_room_at(square) and not @is_solved {
    @moves.make(@sketch, it => it.toggle(square, piece))
  }
}

pub fn follow(hint: Hint) {
  @moves.make(@sketch, it => for square in hint.squares { it.put(square, hint.piece) })
}

// Unlike a draft's, a game's squares don't depend on each other. So a move starts from the pieces
// that the player sees, and just the squares that it changed are merged into the newest save.
fn save(changed: Sketch) {
  (crossing, its_clues, before) = (journey.crossing, @clues, @sketch)
  @left = changed
  if @saved.change(it => it.record(crossing, its_clues, before, changed)) { @finishes += 1 }
  journey.keep_bookmark()
}

// Undo would otherwise take away what another tab has done to this bridge. This can't go by
// `on.outside_change`, as the draft does, since the slot holds every bridge, and a move on another
// one mustn't cost this one its Undo.
task forget_moves_that_are_overtaken {
  restart on @sketch, @left

  if @sketch != @left { @moves.forget() }
}

// Every bridge uses this one history, so it lasts for a visit. Going to the Workshop ends one too.
task forget_moves_on_leaving_the_bridge {
  restart on journey.place

  @moves.forget()
}
