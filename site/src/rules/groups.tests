import ./helpers { squares }

test "three braces hold the fourth corner of their rectangle, however far off it is" {
  groups = Groups(squares("A1 H1 A8"))
  expect squares("H8 B2 H2 B8").map(square => groups.holds(square)) == [true, false, false, false]
}

test "braces that only touch at a corner lock nothing else" {
  groups = Groups(squares("A1 B2"))
  expect squares("A1 B2 A2 B1").map(square => groups.holds(square)) == [true, true, false, false]
}

test "a group is labeled by its first line" (braces: List<Square>) {
  labels = Groups(braces).labels
  for label in labels { expect labels.find(label) == label }
}
