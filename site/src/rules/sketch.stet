// What the player has put on the bridge so far.
import json { Json }
import ./clues { Clues }
import ./counting { is_full }
import ./lattice { Square }

// A cross is the player's note that a square has no brace. The rules take no notice of it.
pub type Piece = brace | cross

pub data Sketch is Json { braces: List<Square> = [], crosses: List<Square> = [] }

pub fn Sketch.is_empty(self) -> Bool { @braces.is_empty() and @crosses.is_empty() }

pub fn Sketch.piece_at(self, square: Square) -> Piece? {
  if @braces.has(square) { return :brace }
  if @crosses.has(square) { :cross } else { none }
}

pub fn Sketch.put(edit self, square: Square, piece: Piece?) {
  claim @piece_at(square) == piece
  claim every other: Square {
    other == square or @piece_at(other) == (old self).piece_at(other)
  }

  @braces.retain(other => other != square)
  @crosses.retain(other => other != square)
  match piece {
    some(:brace) => @braces.push(square)
    some(:cross) => @crosses.push(square)
    none => {}
  }
}

// Puts the piece on the square, or takes it off if it's there already.
pub fn Sketch.toggle(edit self, square: Square, piece: Piece) {
  @put(square, if @piece_at(square) == piece { none } else { piece })
}

pub fn Sketch.without(self, squares: [Square]) -> Sketch {
  Sketch {
    braces: @braces.filter(brace => not squares.has(brace)),
    crosses: @crosses.filter(cross => not squares.has(cross)),
  }
}

// Whether the square's row or column has all its braces, so that the page can cross it off.
pub fn is_spent(clues: Clues, braces: [Square], square: Square) -> Bool {
  is_full(clues, braces, square.row_line()) or is_full(clues, braces, square.column_line())
}
