import ./helpers { drafted, names, random_draft, sets_that_meet, squares, wastes_no_ant }

fn first_draft() -> Draft { drafted(3, 3, "A1 B1 A2 C3", marks: "B2") }

fn undecided(draft: Draft) -> Text? {
  :undecided(open) = judge(draft) else return none
  names(open)
}

fn answers(draft: Draft) -> List<List<Square>> {
  sets_that_meet(draft.clues()).filter(braces => wastes_no_ant(braces))
}

test "the verdict is the first that applies" {
  expect judge(drafted(3, 3, "", marks: "B2")) == :no_ants
  expect judge(drafted(4, 4, "A1 B1 A2 B2 C3 D4")) == :redundant
  expect undecided(drafted(3, 3, "A1 B1 A2 C3")) == "A1 B1 C1 A2 B2 C2 A3 B3 C3"
  expect undecided(drafted(3, 3, "A1 B1 A2 C3", marks: "C1")) == "A2 C2 A3 C3"
  expect judge(first_draft()) == :ready
}

test "one answer isn't enough, if the steps don't reach it" {
  expect is_ready(toggled(first_draft(), :count(0)))
  draft = toggled(first_draft(), :count(2))
  expect answers(draft).size == 1 and undecided(draft) == "A1 B1 C1 A3 B3 C3"
}

test "trying every set of ants finds a ready draft's own, and no other" {
  draft = finish_clues(random_draft(3, 4, each(0..40)))
  expect answers(draft) == [draft.lattice().squares().filter(square => draft.ants.has(square))]
}

test "finishing adds one mark where one is enough" {
  draft = drafted(3, 3, "B1 C1 A2 A3", marks: "C2 C3")
  expect squares("A1 B2 B3").any(mark => finish_clues(draft) == toggled(draft, :mark(mark)))
}

test "finishing shows a count where no mark would do" {
  var draft = drafted(2, 2, "A1", marks: "B1 A2 B2")
  for line in draft.lattice().lines() { draft.toggle_clue(:count(line)) }
  expect undecided(draft) == "A1"
  expect finish_clues(draft).hidden.size == 3 and is_ready(finish_clues(draft))
}

test "finishing keeps what the maker gave, and adds nothing that isn't needed" {
  (rows, columns) = each((2, 2), (2, 8), (4, 5), (8, 3), (8, 8))
  draft = random_draft(rows, columns, each(0..8))
  finished = finish_clues(draft)
  expect is_ready(finished) and finished.ants == draft.ants
  expect draft.marks.all(mark => finished.marks.has(mark))
  expect finished.hidden.all(line => draft.hidden.has(line))
  for mark in finished.marks.filter(mark => not draft.marks.has(mark)) {
    expect not is_ready(toggled(finished, :mark(mark)))
  }

  for line in draft.hidden.filter(line => not finished.hidden.has(line)) {
    expect not is_ready(toggled(finished, :count(line)))
  }
}
