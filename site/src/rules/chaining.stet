// The steps that follow from chains of braces.
import ./clues { Clues, is_redundant }
import ./counting { room_after }
import ./grounds { settles_none, soundly_decides_one_of }
import ./groups { Groups }
import ./knowledge { Knowledge, Step, is_possible }
import ./lattice { Square, all_but }
import ./links { is_stiff, links_carry_over, more_braces_hold_more }

// A square that's stiff already can't have a brace.
pub fn find_redundant(clues: Clues, known: Knowledge, among: [Square]) -> Step? {
  proved require every square in among { known.open.has(square) }
  claim if result is some(step) { soundly_decides_one_of(among, step, clues, known) }
  claim if result is none { settles_none(:redundant, among, clues, known) }

  groups = Groups(known.braces)
  square = try among.first_where(square => groups.holds(square))
  prove every answer: List<Square> {
    if is_possible(answer, clues, known) { is_redundant(answer, square) }
  } by {
    links_carry_over(known.braces, answer.filter(other => other != square), square)
  }

  Step { reason: :redundant, squares: [square] }
}

// A square can't have a brace that would hold a floppy mark. The `links` are squares that have to
// end up stiff, and so lock their rows to their columns just as braces do.
pub fn find_seizure(clues: Clues, known: Knowledge, among: [Square], links: [Square]) -> Step? {
  proved require every square in among { known.open.has(square) }
  proved require every link in links { known.braces.has(link) or clues.stiff.has(link) }
  claim if result is some(step) { soundly_decides_one_of(among, step, clues, known) }
  claim if result is none and links == known.braces + clues.stiff {
    every mark: Square { settles_none(:would_seize(mark), among, clues, known) }
  }

  for square in among {
    supposed = links + [square]
    groups = Groups(supposed)
    mark = clues.floppy.first_where(mark => groups.holds(mark)) else continue
    prove every answer: List<Square> {
      if is_possible(answer, clues, known) and answer.has(square) { is_stiff(answer, mark) }
    } by {
      links_carry_over(supposed, answer, mark)
    }

    proof more_braces_hold_more(supposed, known.braces + clues.stiff + [square], mark)
    return Step { reason: :would_seize(mark), squares: [square] }
  }

  none
}

// A square has to have a brace if a stiff mark couldn't be held without it.
pub fn find_only_way(clues: Clues, known: Knowledge, among: [Square]) -> Step? {
  proved require every square in among { known.open.has(square) }
  claim if result is some(step) { soundly_decides_one_of(among, step, clues, known) }
  claim if result is none {
    every mark: Square { settles_none(:only_way(mark), among, clues, known) }
  }

  candidates = known.braces + known.open
  for square in among {
    others = all_but(candidates, square)
    groups = Groups(others)
    mark = clues.stiff.first_where(mark => not groups.holds(mark)) else continue
    prove every answer: List<Square> {
      if is_possible(answer, clues, known) and not answer.has(square) { not is_stiff(answer, mark) }
    } by {
      links_carry_over(answer, others, mark)
    }

    return Step { reason: :only_way(mark), squares: [square] }
  }

  none
}

// A square can't have a brace that would leave a stiff mark with no room for its chain.
pub fn find_dead_end(clues: Clues, known: Knowledge, among: [Square]) -> Step? {
  proved require every square in among { known.open.has(square) }
  claim if result is some(step) { soundly_decides_one_of(among, step, clues, known) }
  claim if result is none {
    every mark: Square { settles_none(:dead_end(mark), among, clues, known) }
  }

  for square in among {
    room = room_after(clues, known, square)
    groups = Groups(room)
    mark = clues.stiff.first_where(mark => not groups.holds(mark)) else continue
    prove every answer: List<Square> {
      if is_possible(answer, clues, known) and answer.has(square) { not is_stiff(answer, mark) }
    } by {
      links_carry_over(answer, room, mark)
    }

    return Step { reason: :dead_end(mark), squares: [square] }
  }

  none
}
