import ./helpers { names, squares }
import ./lattice { all_but }

fn chain_for(picture: Str, braces: Str, crosses: Str = "") -> Text? {
  clues = Clues.from_picture(picture)
  open = Knowledge(clues).open.filter(square => not squares(crosses).has(square))
  known = Knowledge.partway(squares(braces), open)
  possible_chain(clues.stiff[0], clues, known).map(chain => names(chain))
}

test "a chain goes the long way round, if the short way would close a loop" {
  picture = ". . .\n. # . .\n. . . .\n. . . ."
  expect chain_for(picture, "") == "B1 B2 A2"
  expect chain_for(picture, "B3 C3 C2", crosses: "C1 A3") == "B1 B3 C3 C2 A2"
}

test "there's no chain if every one would overfill a line" {
  expect chain_for(". 2\n. # .\n. . .", "") == "B1 B2 A2"
  expect chain_for(". 1\n. # .\n. . .", "") is none
}

test "a tie doesn't go by the order of what's known, which depends on the answer" {
  clues = Clues.from_picture(". . .\n. # . .\n. . . .\n. . . .")
  open = Knowledge(clues).open
  first = each(open)
  known = Knowledge.partway([], [first] + all_but(open, first))
  expect possible_chain(clues.stiff[0], clues, known).map(chain => names(chain)) == "B1 B2 A2"
}
