import ./helpers { names, squares }

const corner = Clues.from_picture("""
    2 . 0
  2 . . ~
  . . # .
  """)

test "a picture gives the size, the counts and the marks" {
  expect corner.lattice == Lattice { rows: 2, columns: 3 }
  expect corner.lattice.lines().map(line => corner.count_for(line) else -1) == [2, -1, 2, -1, 0]
  expect (names(corner.stiff), names(corner.floppy)) == ("B2", "C1")
}

test "the answer has no faults" { expect corner.faults(squares("A1 B1 A2")).is_empty() }

test "an empty bridge misses its counts, and its stiff mark folds" {
  faults = corner.faults([])
  expect faults.missed_counts.map(count => count.line) == [0, 8]
  expect names(faults.folding) == "B2" and faults.seized.is_empty()
}

test "a chain can seize a floppy mark" {
  expect names(corner.faults(squares("A1 A2 C2")).seized) == "C1"
}

test "every brace of a loop is redundant, but one that hangs from it isn't" {
  faults = corner.faults(squares("A1 B1 A2 B2 C2"))
  expect names(faults.redundant) == "A1 B1 A2 B2"
  expect names(faults.misplaced) == "B2"
}
