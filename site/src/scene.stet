// What a game and the draft have in common. Each gives board.stet a Scene to show, and carries out
// the Moves that it passes on.
import ./rules/clues { Clues, Faults }
import ./rules/lattice { Square }
import ./rules/sketch { Sketch }

pub data Scene {
  clues: Clues,
  sketch: Sketch,
  faults: Faults,
  is_blank: Bool,
  can_undo: Bool,
  can_redo: Bool,
  // Only a game can be solved, and only a draft has squares that can't be worked out.
  is_solved: Bool = false,
  undecided: List<Square> = [],
}

// What a press puts on a square. A note says that it has no ant, by a cross in a game and by a mark
// in a draft.
pub type Tool = ant | note

pub type Move = toggle(Square, Tool) | clear | undo | redo
