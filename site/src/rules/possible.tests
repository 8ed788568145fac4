import random
import ./helpers { names, random_draft, squares }
import ./lattice { all_but }

fn chain_for(picture: Str, braces: Str, crosses: Str = "") -> Text? {
  clues = Clues.from_picture(picture)
  open = Knowledge(clues).open.filter(square => not squares(crosses).has(square))
  known = Knowledge.partway(squares(braces), open)
  possible_chain(clues.stiff[0], clues, known).map(chain => names(chain))
}

test "a chain goes the long way round, if the short way would close a loop" {
  picture = ". . .\n. # . .\n. . . .\n. . . ."
  expect chain_for(picture, "") == "B1 B2 A2"
  expect chain_for(picture, "B3 C3 C2", crosses: "C1 A3") == "B1 B3 C3 C2 A2"
}

test "there's no chain if every one would overfill a line" {
  expect chain_for(". 2\n. # .\n. . .", "") == "B1 B2 A2"
  expect chain_for(". 1\n. # .\n. . .", "") is none
}

test "a tie doesn't go by the order of what's known, which depends on the answer" {
  clues = Clues.from_picture(". . .\n. # . .\n. . . .\n. . . .")
  open = Knowledge(clues).open
  first = each(open)
  known = Knowledge.partway([], [first] + all_but(open, first))
  expect possible_chain(clues.stiff[0], clues, known).map(chain => names(chain)) == "B1 B2 A2"
}

// Follows every harmless route, and takes the first to arrive.
fn chain_by_trying_all(mark: Square, clues: Clues, known: Knowledge) -> List<Square>? {
  links = known.braces + known.open
  var routes: List<(Line, List<Square>)> = [(mark.row_line(), [])]
  while not routes.is_empty() {
    var longer = List<(Line, List<Square>)>()
    for (line, chain) in routes {
      if not is_harmless(copy known.braces + chain, clues) { continue }
      if line == mark.column_line() { return chain }
      for link in squares_in(line).filter(link => links.has(link) and not chain.has(link)) {
        longer.push((link.across(line), chain + [link]))
      }
    }

    routes = longer
  }

  none
}

test "leaving out the needless routes changes no chain, even in a tie" (seed: Int) {
  draft = random_draft(6, 7, seed)
  clues = draft.clues()
  var rng = random.new(seed)
  (placed, crossed) = (rng.below(8), rng.below(30))
  crosses = rng.sample(clues.lattice.squares(), crossed)
  open = Knowledge(clues).open.filter(square => draft.ants.has(square) or not crosses.has(square))
  known = Knowledge.partway(rng.sample(draft.ants, placed), open)
  for mark in clues.stiff {
    expect possible_chain(mark, clues, known) == chain_by_trying_all(mark, clues, known)
  }
}

// Every way through the bottom right looks harmless until its last link holds a dewdrop. Following
// them all made one hint take seconds, and would take this test far past its time limit.
test "a long chain is found quickly, among a great many that lead nowhere" {
  picture = """
      . . . . . 3 . .
    . . # # # # . . .
    . . . # # # . . .
    . # . . # # . . .
    . # # . . # . . .
    . # # # . . ~ ~ ~
    3 . . . . ~ . . .
    . . . . . ~ . . .
    . . . . . ~ . . .
    """
  clues = Clues.from_picture(picture)
  for _ in 0..200 {
    chain = possible_chain(squares("E1")[0], clues, Knowledge(clues))
    expect chain.map(links => names(links)) == "A1 A2 B2 B3 C3 C4 D4 D5 E5"
  }
}
