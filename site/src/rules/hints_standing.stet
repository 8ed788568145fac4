// How long a hint stays while the player goes on moving.
part of hints

// What's left of a hint that was given for the bridge as it was `before`. It stands until it has
// been carried out, the mistake that it names has gone, it would hide the warning for an ant that
// it ruled out, or something else has changed.
pub fn Hint.remainder(self, before: Sketch, now: Sketch, has_warning: Bool) -> Hint? {
  spec is_defied = @piece == :cross and any square in @squares {
    now.piece_at(square) == :brace and before.piece_at(square) != :brace
  }

  // It never hides a warning once a square that it rules out has gained an ant.
  claim if is_defied and has_warning { result is none }

  // It gives the same advice, for just the squares where that's still to be followed.
  claim if result is some(hint) {
    identical(hint, Hint { ..self, squares: hint.squares }) and every square: Square {
      hint.squares.has(square) == (@squares.has(square) and now.piece_at(square) != @piece)
    }
  }

  // A piece that it calls a mistake is on the bridge.
  claim if result is some(hint) and hint.reason is none {
    every square in hint.squares { now.piece_at(square) is some(piece) and piece != hint.piece }
  }

  // The pieces that it reasons from haven't moved.
  claim if result is not none {
    every square: Square {
      @squares.has(square) or now.piece_at(square) == before.piece_at(square)
    }
  }

  // It otherwise stays while there's something left to do, whatever is done on its own squares.
  claim if agree_but_for(@squares, before, now)
      and not (is_defied and has_warning)
      and any square in @squares { now.piece_at(square) != @piece } {
    result is not none
      or (@reason is none and any square in @squares { now.piece_at(square) is none })
  }

  left = @squares.filter(square => now.piece_at(square) != @piece)
  is_taken_back = @reason is none and left.any(square => now.piece_at(square) is none)
  is_stale = now.without(@squares) != before.without(@squares)
  has_new_ant = left.any(square => now.braces.has(square) and not before.braces.has(square))
  if left.is_empty() or is_taken_back or is_stale or (has_new_ant and has_warning) { return none }
  Hint { ..self, squares: left }
}
