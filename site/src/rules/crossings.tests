import codec
import sha256 { sha256 }
import ./helpers { names, picture }

fn puzzle_named(name: Str) -> Puzzle {
  (Crossing.parse(name) else panic("there's no such bridge")).puzzle()
}

fn answer_to(name: Str) -> Text {
  puzzle = puzzle_named(name)
  names(puzzle.clues.lattice.squares().filter(square => puzzle.answer.has(square)))
}

test "a bridge's name reads back" (bridge: Numbered) {
  crossing = Crossing.numbered(bridge)
  expect Crossing.parse(crossing.name()) == crossing
}

test "a name that no bridge has is refused" {
  expect Crossing.parse(
    each("", "gully", "gully-", "gully-0", "gully-1000", "lesson-7", "sea-1", "brook--1")
  ) is none
}

test "the levels follow one another" {
  expect Crossing.numbered(Numbered { level: :lesson, number: 6 }).next()
    == Crossing.numbered(Numbered { level: :brook, number: 1 })
  expect Crossing.numbered(Numbered { level: :ravine, number: 999 }).next() is none
  expect first_crossing.previous() is none
}

test "the lessons have the answers that were worked out by hand" {
  expect answer_to("lesson-1") == "B1 A2 B2 D2 B3"
  expect answer_to("lesson-2") == "A1 B1 A2 C2"
  expect answer_to("lesson-3") == "A1 C1 B2 A3"
  expect answer_to("lesson-4") == "A1 B1 C1 A2 A3 D3"
  expect answer_to("lesson-5") == "B1 C1 C2 A3 D3"
  expect answer_to("lesson-6") == "A1 A2 B2 C3"
}

// Shared links and saved games rely on this, so a change to the setter needs new names for its
// bridges.
test "a name always sets the same puzzle" {
  expect [answer_to("brook-1"), answer_to("gully-1"), answer_to("ravine-1")]
    == ["C1 E1 A2 B3 D3 A4 C4", "A1 E1 F2 B3 C3 D3 B4 E4 F5", "A1 B1 D1 G1 C2 E2 E3 F4 G5 F6"]
}

// Opens the bridges by name, as a link does, and goes no further than the level's last.
fn hundred_bridges(level: Str, hundred: Int) -> List<Clues> {
  var bridges = List<Clues>()
  for number in 100 * hundred + 1..=100 * hundred + 100 {
    if Crossing.parse("{level}-{number}") is some(crossing) {
      bridges.push(crossing.puzzle().clues)
    }
  }

  bridges
}

fn fingerprint(bridges: [Clues]) -> Text {
  codec.hex(sha256(bridges.map(clues => picture(clues)).join("\n\n"))[..6])
}

// A fingerprint for each hundred bridges. If one changes, then some links and saved games now open
// another puzzle. So don't update it: undo the change, or give the new bridges new names.
const fingerprints: List<(Text, List<Text>)> = [
  (
    "brook",
    [
      "d3ce7c78728f", "a99a8bc5a217", "2206e402838e", "386dd6687d76", "159c7895ad5d",
      "913862a7f0e8", "2cf116180756", "6f0139e649f8", "ede83434bdfc", "974ba033e236",
    ],
  ),
  (
    "gully",
    [
      "3638f55cb253", "aad22e9e15f0", "a69e8c1bfb0e", "6baf3a8c9ef6", "9d02c78103cc",
      "bfbaf3131d37", "bd1fe566901b", "78210f0eb21b", "9ba91a23d1d6", "e830ffe86c9b",
    ],
  ),
  (
    "ravine",
    [
      "80d4d5d13deb", "d950fbcd9153", "e15d21fd4cae", "9df791d817ab", "b97de871dc79",
      "29ef4fe7957c", "4c18b412838a", "de0bcc5a6a25", "92bfc308e88c", "38bab0f4b4d0",
    ],
  ),
]

test "every bridge can be set, has both kinds of mark, and keeps its clues" {
  set_time_limit(4m)
  (level, pinned) = each(fingerprints)
  hundred = each(0..10)
  bridges = hundred_bridges(level, hundred)
  lacking = bridges.filter(clues => clues.stiff.is_empty() or clues.floppy.is_empty())
  expect lacking.map(clues => picture(clues)) == []
  expect fingerprint(bridges) == pinned[hundred]
}

test "the lessons keep their clues and their order" {
  expect fingerprint(hundred_bridges("lesson", 0)) == "1e7026e48b1a"
}

test "a picture leaves out no clue, so nor does a fingerprint" (crossing: Numbered) {
  clues = crossing.puzzle().clues
  expect Clues.from_picture(picture(clues)) == clues
}
