import json
import ./helpers { count_by_hand, drafted, is_stiff_by_flooding, names, picture, squares }

const b2 = Square { row: 1, column: 1 }

test "a mark is an acorn or a dewdrop as the ants come and go, and an ant replaces it" {
  var draft = drafted(3, 3, "A1 B1 A2 C3", marks: "B2")
  expect picture(draft.clues()) == "  2 1 1\n2 . . .\n1 . # .\n1 . . ."
  draft.toggle_ant(squares("B1")[0])
  expect picture(draft.clues()) == "  2 0 1\n1 . . .\n1 . ~ .\n1 . . ."
  draft.toggle_ant(b2)
  expect (names(draft.ants), names(draft.marks)) == ("A1 A2 C3 B2", "")
}

test "a square that has an ant takes no mark, and one off the bridge takes nothing" {
  expect drafted(2, 2, "B2 C1", marks: "B2 A3") == drafted(2, 2, "B2")
}

test "resizing keeps what fits, and a line that comes back shows its count" {
  var draft = drafted(3, 3, "A1 B1 A2 C3", marks: "B2 A3")
  for row in [0, 2] { draft.toggle_clue(:count(row)) }
  draft.resize(2, 3)
  draft.resize(3, 4)
  expect picture(draft.clues()) == "  2 1 0 0\n. . . . .\n1 . # . .\n0 . . . ."
}

test "clearing keeps the size, and shows every count" {
  var draft = drafted(2, 3, "A1", marks: "B2")
  draft.toggle_clue(:count(0))
  draft.clear()
  expect picture(draft.clues()) == "  0 0 0\n0 . . .\n0 . . ."
}

test "a saved draft that no moves could have made isn't read" {
  a1 = `{"row":0,"column":0}`
  expect json.try_decode<Draft>(`{"ants":[` + a1 + `]}`) == drafted(4, 5, "A1")
  damaged = each(
    `{"rows":1}`,
    `{"columns":9}`,
    `{"hidden":[4]}`,
    `{"ants":[{"row":4,"column":0}]}`,
    `{"marks":[{"row":0,"column":5}]}`,
    `{"ants":[` + a1 + `,` + a1 + `]}`,
    `{"ants":[` + a1 + `],"marks":[` + a1 + `]}`,
  )
  expect json.try_decode<Draft>(damaged) is none
}

type Move = ant(Square) | clue(Clue) | resize(Length, Length)

test "after any moves, the clues are true of the ants, and the draft can be saved" (
  moves: List<Move>,
) {
  var draft = Draft()
  for move in moves {
    match move {
      :ant(square) => draft.toggle_ant(square)
      :clue(clue) => draft.toggle_clue(clue)
      :resize(rows, columns) => draft.resize(rows, columns)
    }
  }

  clues = draft.clues()
  expect clues.counts.all(count => count.braces == count_by_hand(draft.ants, count.line))
  expect clues.stiff.all(mark => is_stiff_by_flooding(draft.ants, mark))
  expect clues.floppy.all(mark => not is_stiff_by_flooding(draft.ants, mark))
  expect json.try_decode<Draft>(json.encode(draft)) == draft
}
