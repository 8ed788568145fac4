// Which of its squares a hint explains.
part of hints

// The squares to choose among, since a mark rules each of them out for a reason of its own.
pub fn Hint.choices(self) -> List<Square> {
  if @reason is some(:would_seize(_) | :dead_end(_)) and @squares.size > 1 { @squares } else { [] }
}

// The square that it explains.
pub fn Hint.example(self, chosen: Square?) -> Square {
  claim @squares.has(result)
  claim every square in @squares {
    if chosen == square { result == square }
  }

  claim result == chosen or result == @squares[0]

  @squares.first_where(square => square == chosen) else @squares[0]
}
