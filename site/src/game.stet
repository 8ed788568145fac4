// The bridge that's being played, and all that follows from what's on it.
import storage
import extra/undo { History }
import ./journey
import ./rules/hints { Hint }
import ./rules/lattice { Square }
import ./rules/progress { Progress }
import ./rules/sketch { Piece, Sketch }

live saved = storage.slot("ant-bridge-progress", Progress())

var history = History<Sketch>.new(max_steps: Size.max_items())

// The pieces as this tab's latest move left them, which is where its history ends.
var left = Sketch {}

// What a press on a square puts there.
pub var tool = Piece.brace

// Goes up each time that a move finishes a bridge.
pub var finishes = 0

pub live progress = @saved.value
pub live puzzle = journey.crossing.puzzle()
pub live clues = @puzzle.clues
pub live sketch = @progress.sketch_of(journey.crossing, @clues)
pub live faults = @clues.faults(@sketch.braces)
pub live is_solved = @faults.is_empty()
pub live can_undo = @history.can_undo()
pub live can_redo = @history.can_redo()

pub fn choose_tool(piece: Piece) { @tool = piece }

// A finished bridge takes no more pieces, so that it's safe to tap its squares and see their
// chains.
pub fn toggle(square: Square, piece: Piece) {
  if @clues.has_room_at(square) and not @is_solved { make_move(it => it.toggle(square, piece)) }
}

pub fn follow(hint: Hint) {
  make_move(it => for square in hint.squares { it.put(square, hint.piece) })
}

pub fn clear() { make_move(it => it = Sketch {}) }

pub fn undo() {
  var earlier = copy @sketch
  if @history.undo(edit earlier) { save(earlier) }
}

pub fn redo() {
  var later = copy @sketch
  if @history.redo(edit later) { save(later) }
}

fn make_move(change: fn(edit Sketch)) {
  var changed = copy @sketch
  @history.change(edit changed, change)
  save(changed)
}

fn save(changed: Sketch) {
  (crossing, its_clues, before) = (journey.crossing, @clues, @sketch)
  @left = changed
  if @saved.change(it => it.record(crossing, its_clues, before, changed)) { @finishes += 1 }
  journey.keep_bookmark()
}

// Undo would otherwise take away what another tab has done to this bridge.
task forget_moves_that_are_overtaken {
  restart on @sketch, @left

  if @sketch != @left { @history.clear() }
}

task forget_moves_on_leaving_the_bridge {
  restart on journey.place

  @history.clear()
}
