// The bridge that's being played, and all that follows from what's on it.
import router
import ./rules/crossings { Crossing, first_crossing }
import ./rules/groups { Groups }
import ./rules/hints { Hint }
import ./rules/lattice { Square }
import ./rules/sketch { Piece, Sketch }

pub live crossing = Crossing.parse(router.query("bridge") else "") else first_crossing
pub live puzzle = @crossing.puzzle()
pub live clues = @puzzle.clues

pub var sketch = Sketch {}

// What a press on a square puts there.
pub var tool = Piece.brace

pub live groups = Groups(@sketch.braces)
pub live faults = @clues.faults(@sketch.braces)
pub live is_solved = @faults.is_empty()

pub fn choose_tool(piece: Piece) { @tool = piece }

pub fn toggle(square: Square, piece: Piece) {
  if @clues.has_room_at(square) { @sketch.toggle(square, piece) }
}

pub fn follow(hint: Hint) {
  for square in hint.squares { @sketch.put(square, hint.piece) }
}
