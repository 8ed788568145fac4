// Whether a draft's clues are enough, and how to make them so.
import ./clues { Clue, Count, is_redundant, solves }
import ./draft { Draft }
import ./grounds { applies, settles_none }
import ./headway { is_standstill }
import ./knowledge { Knowledge }
import ./lattice { Square, count_in, part_counts_no_more }
import ./solver { Tactic, work_out }

pub type Verdict = no_ants | redundant | undecided(List<Square>) | ready

pub spec fn wastes_an_ant(draft: Draft) -> Bool {
  any ant in draft.ants { is_redundant(draft.ants, ant) }
}

// Right steps never run out while a square is open.
spec fn has_enough_clues(draft: Draft) -> Bool {
  every known: Knowledge {
    if is_standstill(known, draft.ants, draft.clues()) { known.open.is_empty() }
  }
}

pub spec fn is_fit_to_share(draft: Draft) -> Bool {
  not draft.ants.is_empty() and not wastes_an_ant(draft) and has_enough_clues(draft)
}

pub fn judge(draft: Draft) -> Verdict {
  claim (result is :no_ants) == draft.ants.is_empty()
  claim (result is :redundant) == wastes_an_ant(draft)
  claim (result is :ready) == is_fit_to_share(draft)
  claim if result is :undecided(squares) { not squares.is_empty() }

  // Right steps can run out with just these squares left, and never run out with any other left.
  claim if result is :undecided(squares) {
    any known: Knowledge {
      is_standstill(known, draft.ants, draft.clues()) and known.open == squares
    }
  }

  claim every known: Knowledge {
    if result is :undecided(squares) and is_standstill(known, draft.ants, draft.clues()) {
      every square in known.open { squares.has(square) }
    }
  }

  // A ready draft's clues have no answer but the maker's.
  claim every answer: List<Square> {
    if result is :ready and solves(answer, draft.clues()) {
      every square: Square { answer.has(square) == draft.ants.has(square) }
    }
  }

  if draft.ants.is_empty() { return :no_ants }
  clues = draft.clues()
  if not clues.faults(draft.ants).redundant.is_empty() { return :redundant }
  (known, _) = work_out(clues, Tactic.all)
  prove is_standstill(known, draft.ants, clues)
  prove every other: Knowledge {
    if is_standstill(other, draft.ants, clues) and other.open.first() is some(square) {
      known.open.has(square)
    }
  }

  if known.open.is_empty() { :ready } else { :undecided(known.open) }
}

pub fn is_ready(draft: Draft) -> Bool { judge(draft) is :ready }

fn toggled(take draft: Draft, clue: Clue) -> Draft {
  draft.toggle_clue(clue)
  draft
}

// Gives every clue that there's room for, and then takes back those that aren't needed.
pub fn finish_clues(draft: Draft) -> Draft {
  claim if judge(draft) is :undecided(_) { is_fit_to_share(result) } else { result == draft }
  claim result.lattice() == draft.lattice() and result.ants == draft.ants
  claim every clue: Clue {
    if draft.gives(clue) { result.gives(clue) }
  }

  // None of the clues that it adds could be done without.
  claim every clue: Clue {
    if result.gives(clue) and not draft.gives(clue) { is_needed(clue, result) }
  }

  if judge(draft) is not :undecided(_) { return copy draft }

  // The maker hid each of these counts on purpose, so they're the first to be taken back.
  lattice = draft.lattice()
  places = lattice.lines().map(line => Clue.count(line))
    + lattice.squares().map(square => Clue.mark(square))
  lacking = places.filter(clue => draft.has_room_for(clue) and not draft.gives(clue))
  var finished = copy draft
  for at, clue in lacking {
    invariant adds_only(lacking, draft, finished)
    invariant every done in lacking[..at] { finished.gives(done) }

    if not finished.gives(clue) { finished.toggle_clue(clue) }
  }

  proof every_clue_is_enough(finished)

  // The last round takes nothing back, so it tries each clue against the draft that's returned.
  loop {
    var is_pared = false
    for at, clue in lacking {
      invariant adds_only(lacking, draft, finished) and is_fit_to_share(finished)
      invariant is_pared or every done in lacking[..at] {
        if finished.gives(done) { is_needed(done, finished) }
      }

      if not finished.gives(clue) { continue }
      fewer = toggled(finished, clue)
      if is_ready(fewer) {
        finished = fewer
        is_pared = true
      }
    }

    if not is_pared { return finished }
  }
}

spec fn is_needed(clue: Clue, draft: Draft) -> Bool {
  if toggled(draft, clue) returns fewer { not is_fit_to_share(fewer) }
}

// The two drafts differ in none but these clues.
spec fn adds_only(clues: [Clue], draft: Draft, other: Draft) -> Bool {
  other.lattice() == draft.lattice()
    and other.ants == draft.ants
    and every clue: Clue { clues.has(clue) or other.gives(clue) == draft.gives(clue) }
}

// With every empty square marked, a row has room for just the ants that its count asks for.
proof fn every_clue_is_enough(draft: Draft) {
  require every clue: Clue { draft.gives(clue) == draft.has_room_for(clue) }
  claim has_enough_clues(draft)

  clues = draft.clues()
  prove every known: Knowledge {
    if is_standstill(known, draft.ants, clues) { known.open.is_empty() }
  } by {
    if known.open.first() is some(square) {
      (row, candidates) = (square.row_line(), known.braces + known.open)
      prove every other in known.open {
        draft.has_room_for(:mark(other)) == draft.gives(:mark(other))
      }

      part_counts_no_more(candidates, draft.ants, row)
      part_counts_no_more(draft.ants, candidates, row)
      prove clues.counts.has(Count { line: row, braces: count_in(draft.ants, row) })
      prove applies(:line_short(row), square, clues, known)
    }
  }
}
