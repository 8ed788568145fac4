import ./helpers { names, squares }
import ./knowledge { Reason }

// Widens the step that gives this reason for one square, on a bridge that has just these ants.
fn widen(reason: Reason, square: Str, picture: Str, ants: Str = "") -> Text {
  clues = Clues.from_picture(picture)
  known = Knowledge.partway(squares(ants), Knowledge(clues).open)
  names(widened(Step { reason, squares: squares(square) }, clues, known).squares)
}

test "a dewdrop counts acorns as links only if the step does" {
  picture = """
      . . . .
    . . . . #
    . ~ . . .
    . . . . .
    """
  dewdrop = Reason.would_seize(squares("A2")[0])
  expect widen(dewdrop, "B2", picture, ants: "A1 B1 C1") == "B2 C2"
  expect widen(dewdrop, "D2", picture, ants: "A1 B1 C1") == "B2 C2 D2"
}

test "an acorn needs each ant that its chain can't do without, and not another acorn's" {
  picture = """
      . . . .
    . . . # #
    . # . # #
    . # # . .
    . # # . #
    """
  expect widen(:only_way(squares("A2")[0]), "B1", picture) == "A1 B1 B2"
}

test "a dead end leaves out the squares that follow only from the others" {
  picture = """
      2 1 1
    1 . # .
    2 . . .
    1 . . .
    """
  expect widen(:dead_end(squares("B1")[0]), "B3", picture) == "C1 B3"
}

test "a step about a redundant ant stays as it is" {
  picture = """
      . . .
    . . . .
    . . . .
    """
  expect widen(:redundant, "C2", picture, ants: "A1 B1 C1 A2") == "C2"
}
