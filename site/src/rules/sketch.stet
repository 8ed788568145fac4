// What the player has put on the bridge so far.
import json { Json }
import ./clues { Clues }
import ./counting { is_full }
import ./grounds { meets_count }
import ./lattice { Line, Square }

// A cross is the player's note that a square has no brace. The rules take no notice of it.
pub type Piece = brace | cross

pub data Sketch is Json { braces: List<Square> = [], crosses: List<Square> = [] }

pub fn Sketch.is_empty(self) -> Bool { @braces.is_empty() and @crosses.is_empty() }

// No square has two pieces, whether of one kind or of both.
pub spec fn is_tidy(sketch: Sketch) -> Bool {
  sketch.braces.all_distinct(brace => brace)
    and sketch.crosses.all_distinct(cross => cross)
    and every brace in sketch.braces { not sketch.crosses.has(brace) }
}

// Off these squares, the two have the same pieces, which were placed in the same order.
pub spec fn agree_but_for(squares: [Square], first: Sketch, second: Sketch) -> Bool {
  first.braces.filter(brace => not squares.has(brace))
      == second.braces.filter(brace => not squares.has(brace))
    and first.crosses.filter(cross => not squares.has(cross))
      == second.crosses.filter(cross => not squares.has(cross))
}

pub fn Sketch.piece_at(self, square: Square) -> Piece? {
  claim (result == :brace) == @braces.has(square)
  claim (result is none) == (not @braces.has(square) and not @crosses.has(square))

  if @braces.has(square) { return :brace }
  if @crosses.has(square) { :cross } else { none }
}

pub fn Sketch.put(edit self, square: Square, piece: Piece?) {
  claim @piece_at(square) == piece
  claim every other: Square {
    other == square or @piece_at(other) == (old self).piece_at(other)
  }

  claim if is_tidy(old self) { is_tidy(self) }

  // The other pieces keep their order, and a new one goes last.
  claim every squares: List<Square> {
    if squares.has(square) { agree_but_for(squares, old self, self) }
  } by {
    if squares.has(square) {
      leaving_out_twice(old @braces, square, squares)
      leaving_out_twice(old @crosses, square, squares)
    }
  }

  claim if (old self).piece_at(square) is none {
    @braces == old @braces + (if piece == :brace { [square] } else { [] })
      and @crosses == old @crosses + (if piece == :cross { [square] } else { [] })
  }

  @braces.retain(other => other != square)
  @crosses.retain(other => other != square)
  match piece {
    some(:brace) => @braces.push(square)
    some(:cross) => @crosses.push(square)
    none => {}
  }
}

proof fn leaving_out_twice(pieces: [Square], square: Square, squares: [Square]) {
  require squares.has(square)
  claim pieces.filter(other => other != square).filter(other => not squares.has(other))
    == pieces.filter(other => not squares.has(other))
}

// Puts the piece on the square, or takes it off if it's there already.
pub fn Sketch.toggle(edit self, square: Square, piece: Piece) {
  claim @piece_at(square) == if (old self).piece_at(square) == piece { none } else { some(piece) }
  claim every other: Square {
    other == square or @piece_at(other) == (old self).piece_at(other)
  }

  claim every squares: List<Square> {
    if squares.has(square) { agree_but_for(squares, old self, self) }
  }

  @put(square, if @piece_at(square) == piece { none } else { piece })
}

// Makes the move that led from `before` to `after`, and leaves every other square alone.
pub fn Sketch.repeat_move(edit self, before: Sketch, after: Sketch) {
  claim every square: Square {
    is_moved = before.piece_at(square) != after.piece_at(square)
    @piece_at(square) == if is_moved { after.piece_at(square) } else { (old self).piece_at(square) }
  }

  // Undo puts the pieces back in the order that they were placed in.
  claim if old self == before { self == after }

  if self == before {
    self = after
    return
  }

  moved = (before.braces + before.crosses + after.braces + after.crosses).filter(
    square => before.piece_at(square) != after.piece_at(square)
  )
  for at, square in moved {
    invariant every other: Square {
      @piece_at(other)
        == if moved[..at].has(other) { after.piece_at(other) } else { (old self).piece_at(other) }
    }

    @put(square, after.piece_at(square))
  }
}

pub fn Sketch.without(self, squares: [Square]) -> Sketch {
  Sketch {
    braces: @braces.filter(brace => not squares.has(brace)),
    crosses: @crosses.filter(cross => not squares.has(cross)),
  }
}

// Whether the square's row or column has all its braces, so that the page can cross it off.
pub fn is_spent(clues: Clues, braces: [Square], square: Square) -> Bool {
  claim result == any line: Line { square.is_in(line) and meets_count(braces, line, clues) }

  is_full(clues, braces, square.row_line()) or is_full(clues, braces, square.column_line())
}
