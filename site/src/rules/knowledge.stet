// What a solver knows partway through a puzzle, and what it means for a step to be forced.
import ./clues { Clues, solves }
import ./lattice { Line, Square }

// The braces that are certain, and the squares that are still undecided. The rest are empty.
pub type Knowledge { pub readonly braces: List<Square>, pub readonly open: List<Square> }
  claim every square in @open { not @braces.has(square) }
  claim @open.all_distinct(square => square)

// Why a step is forced. A square here is a mark that the step relies on.
pub type Reason =
  // The line has all its braces, so the rest of it is empty.
  | line_full(Line)
  // The line has only as many open squares as it lacks braces.
  | line_short(Line)
  // The square is stiff already.
  | redundant
  // A brace would hold this floppy square.
  | would_seize(Square)
  // Every chain that could hold this stiff square goes through here.
  | only_way(Square)
  // A brace would use up its row's or its column's count, and so cut off this stiff square.
  | dead_end(Square)

pub fn Reason.is_about_a_mark(self) -> Bool {
  self is :would_seize(_) | :only_way(_) | :dead_end(_)
}

pub data Step { reason: Reason, squares: List<Square> }

pub fn Step.places_braces(self) -> Bool { @reason is :line_short(_) | :only_way(_) }

// This is an answer to the clues, and it agrees with all that's known.
pub spec fn is_possible(answer: [Square], clues: Clues, known: Knowledge) -> Bool {
  solves(answer, clues)
    and (every brace in known.braces { answer.has(brace) })
    and (every brace in answer { known.braces.has(brace) or known.open.has(brace) })
}

// The step decides some open squares, and every answer that's still possible agrees with it.
pub spec fn is_forced(step: Step, clues: Clues, known: Knowledge) -> Bool {
  not step.squares.is_empty()
    and (every square in step.squares { known.open.has(square) })
    and every answer: List<Square> {
      if is_possible(answer, clues, known) {
        every square in step.squares { answer.has(square) == step.places_braces() }
      }
    }
}

pub fn Knowledge.new(clues: Clues) -> Knowledge {
  claim every answer: List<Square> {
    if solves(answer, clues) { is_possible(answer, clues, result) }
  }

  Knowledge {
    braces: [],
    open: clues.lattice.squares().filter(square => clues.has_room_at(square)),
  }
}

pub fn Knowledge.partway(braces: [Square], open: [Square]) -> Knowledge {
  proved require open.all_distinct(square => square)
  claim result.braces == braces
  claim every square: Square {
    result.open.has(square) == (open.has(square) and not braces.has(square))
  }

  Knowledge { braces, open: open.filter(square => not braces.has(square)) }
}

pub fn Knowledge.learn(edit self, step: Step) {
  claim every square: Square {
    @open.has(square) == ((old @open).has(square) and not step.squares.has(square))
  }

  @open.retain(square => not step.squares.has(square))
  if step.places_braces() { @braces.extend(step.squares) }
}
