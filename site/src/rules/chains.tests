import ./helpers { names, squares }

fn chain_for(name: Str, braces: Str) -> Text? {
  chain_holding(squares(braces), squares(name)[0]).map(chain => names(chain))
}

test "a chain runs from the square's row to its column, and leaves out side branches" {
  expect chain_for("C1", "C3 D2 B2 A1 B3 A2") == "A1 A2 B2 B3 C3"
}

test "of two chains, the shorter is found" {
  expect chain_for("C1", "A1 A2 B2 B3 C3 D1 D4 C4") == "D1 D4 C4"
}

test "a braced square is its own chain, and a floppy one has none" {
  expect chain_for("A1", "A1 B2") == "A1"
  expect chain_for("A2", "A1 B2") is none
}
