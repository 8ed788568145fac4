import ./helpers { drafted, names, picture, random_draft, sets_that_meet, wastes_no_ant }
import ./readiness { finish_clues }

fn answer_to(code: Str) -> Text? {
  puzzle = (try Homemade.parse(code)).puzzle()
  names(puzzle.clues.lattice.squares().filter(square => puzzle.answer.has(square)))
}

test "a code has the rows' counts, the columns' counts and then the squares, row by row" {
  var draft = drafted(2, 4, "A1 B1 A2", marks: "D1 B2")
  draft.toggle_clue(:count(column_line(1)))
  expect Homemade.from_draft(draft)?.code == "21-2x00-ooodoaoo"
  expect Homemade.parse("21-2x00-ooodoaoo").map(it => picture(it.puzzle().clues))
    == "  2 . 0 0\n2 . . . ~\n1 . # . ."
}

test "a draft that isn't ready has no code" {
  expect Homemade.from_draft(drafted(3, 3, each("", "A1 B1 A2 B2", "A1 B1 A2 C3"))) is none
}

test "a code that no ready draft could give is refused" {
  expect answer_to("211-211-ooooaoooo") == "A1 B1 A2 C3"
  expect answer_to(
    each(
      "211-211-ooooooooo",
      "211-211-ooooodood",
      "211-212-ooooaoooo",
      "22-22-oooo",
      "00-00-oooo",
      "xx-xx-dddd",
      "90-10-oooo",
      "1-1-o",
      "100000000-10-oooooooooooooooooo",
    )
  ) is none
}

test "a code that's malformed is refused, though its clues could be guessed" {
  expect answer_to("x2-xx1-ooooao") == "A1 B1 A2 C2"
  expect answer_to(
    each(
      "",
      "--",
      "x2-xx1",
      "x2-xx1-ooooa",
      "x2-xx1-ooooaoo",
      "x2-xx1-ooooao-",
      "x2-xx1-ooooa-",
      "X2-xx1-ooooao",
      "x2-xx1-0oooao",
      "x2-é1-ooooao",
    )
  ) is none
}

test "a ready draft's code opens its clues, and their answer is its ants" (
  rows: Length,
  columns: Length,
  seed: Int,
) {
  draft = finish_clues(random_draft(rows, columns, seed))
  code = Homemade.from_draft(draft)?.code else panic("the draft isn't ready")
  expect Homemade.parse(code)?.puzzle().clues == draft.clues()
  expect answer_to(code) == names(draft.ants.sorted_by(ant => (ant.row, ant.column)))
}

fn spellings(letters: Str, size: Int) -> List<Text> {
  if size == 0 { return [""] }
  spellings(letters, size - 1).flat_map(start => letters.bytes.map(last => "{start}{Char(last)}"))
}

test "the smallest codes that open are just those of ready drafts, and each has one answer" {
  var made = Set<Text>()
  for squares in spellings("amo", 4) {
    for counts in spellings("sx", 4) {
      var draft = drafted(2, 2, "")
      for at, square in draft.lattice().squares() {
        if squares[at] == 'a' { draft.toggle_ant(square) }
        if squares[at] == 'm' { draft.toggle_clue(:mark(square)) }
      }

      for at, line in draft.lattice().lines() {
        if counts[at] == 'x' { draft.toggle_clue(:count(line)) }
      }

      if Homemade.from_draft(draft) is some(homemade) { made.add(homemade.code) }
    }
  }

  expect made.has("10-10-oooo")
  for squares in spellings("ado", 4) {
    for counts in spellings("0123x", 4) {
      code = "{counts[..2]}-{counts[2..]}-{squares}"
      expect (Homemade.parse(code) is not none) == made.has(code)
      clues = Homemade.parse(code)?.puzzle().clues else continue
      expect sets_that_meet(clues).count(braces => wastes_no_ant(braces)) == 1
    }
  }
}
