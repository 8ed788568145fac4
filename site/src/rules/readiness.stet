// Whether a draft's clues are enough, and how to make them so.
import ./clues { Clues, is_redundant, solves }
import ./draft { Clue, Draft }
import ./headway { is_standstill }
import ./knowledge { Knowledge }
import ./lattice { Square }
import ./solver { Tactic, work_out }

pub type Verdict = no_ants | redundant | undecided(List<Square>) | ready

pub spec fn wastes_an_ant(draft: Draft) -> Bool {
  any ant in draft.ants { is_redundant(draft.ants, ant) }
}

pub fn judge(draft: Draft) -> Verdict {
  claim (result is :no_ants) == draft.ants.is_empty()
  claim (result is :redundant) == wastes_an_ant(draft)
  claim if result is :undecided(squares) { not squares.is_empty() }

  // Right steps can run out with just these squares left, and can't run out with any others.
  claim if result is :undecided(squares) {
    any known: Knowledge {
      is_standstill(known, draft.ants, draft.clues()) and known.open == squares
    }
  }

  claim every known: Knowledge {
    if is_standstill(known, draft.ants, draft.clues()) {
      match result {
        :undecided(squares) => every square in known.open { squares.has(square) }
        :ready => known.open.is_empty()
        else => true
      }
    }
  }

  // A ready draft's clues have no answer but the maker's.
  claim every answer: List<Square> {
    if result is :ready and solves(answer, draft.clues()) {
      every square: Square { answer.has(square) == draft.ants.has(square) }
    }
  }

  if draft.ants.is_empty() { return :no_ants }
  clues = draft.clues()
  if not clues.faults(draft.ants).redundant.is_empty() { return :redundant }
  (known, _) = work_out(clues, Tactic.all)
  if known.open.is_empty() { :ready } else { :undecided(known.open) }
}

pub fn is_ready(draft: Draft) -> Bool { judge(draft) is :ready }

fn toggled(take draft: Draft, clue: Clue) -> Draft {
  draft.toggle_clue(clue)
  draft
}

// Gives every clue that there's room for, and then takes back those that aren't needed.
pub fn finish_clues(draft: Draft) -> Draft {
  claim if judge(draft) is :undecided(_) { is_ready(result) } else { result == draft }
  claim result.lattice() == draft.lattice() and result.ants == draft.ants
  claim every clue: Clue {
    if draft.gives(clue) { result.gives(clue) }
  }

  // None of the clues that it adds could be done without.
  claim every clue: Clue {
    if result.gives(clue) and not draft.gives(clue) { not is_ready(toggled(result, clue)) }
  }

  if judge(draft) is not :undecided(_) { return draft }

  // The maker hid each of these counts on purpose, so they're the first to be taken back.
  lattice = draft.lattice()
  places = lattice.lines().map(line => Clue.count(line))
    + lattice.squares().map(square => Clue.mark(square))
  lacking = places.filter(clue => draft.has_room_for(clue) and not draft.gives(clue))
  var finished = draft
  for clue in lacking { finished.toggle_clue(clue) }

  // The last round takes nothing back, so it tries each clue against the draft that's returned.
  loop {
    before = copy finished
    for clue in lacking {
      if not finished.gives(clue) { continue }
      fewer = toggled(finished, clue)
      if is_ready(fewer) { finished = fewer }
    }

    if finished == before { return finished }
  }
}
