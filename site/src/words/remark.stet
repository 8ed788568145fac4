// Something that the page says about the bridge, with the parts of it that it points to.
import ../rules/chains { chain_holding }
import ../rules/lattice { Line, Square, line_name }
import ../rules/links { is_chain, is_stiff, takes_at_least }

// A chain that runs from a square's row to its column.
pub data Trail { square: Square, chain: List<Square> }

pub data Remark { text: Text, trail: Trail? = none, lines: List<Line> = [] }

pub fn Remark.first_sentence(self) -> Str {
  stop = @text.find_bytes(". ") else return @text
  @text[..stop + 1]
}

expect Remark { text: "One. Two. Three." }.first_sentence() == "One."
expect Remark { text: "Just one." }.first_sentence() == "Just one."

pub fn Trail.through(links: [Square], square: Square) -> Trail? {
  claim (result is not none) == is_stiff(links, square)
  claim if result is some(trail) {
    (row, column) = (square.row_line(), square.column_line())
    trail.square == square
      and is_chain(links, trail.chain, row, column)
      and takes_at_least(trail.chain.size, links, row, column)
  }

  Trail { square, chain: try chain_holding(links, square) }
}

// Spells the chain out, as in "row 2 → column A → row 1 → column B".
pub fn Trail.route(self) -> Text {
  var line = @square.row_line(), route = line_name(line)
  for link in @chain {
    line = link.across(line)
    route.add(" → {line_name(line)}")
  }

  route
}

// Says whether a square is stiff, and why.
pub fn about_square(braces: [Square], square: Square) -> Remark {
  claim (result.trail is not none) == (is_stiff(braces, square) and not braces.has(square))
  claim if result.trail is not none { result.trail == Trail.through(braces, square) }

  lines: List<Line> = [square.row_line(), square.column_line()]
  (name, ends) = (square.name(), lines.map(line_name).join(" to "))
  if braces.has(square) {
    return Remark { text: "The ant at {name} locks {ends}.", lines }
  }

  match Trail.through(braces, square) {
    some(trail) => Remark { text: "{name} is stiff: {trail.route()}.", trail, lines }
    none => Remark { text: "{name} is floppy: no chain links {ends}.", lines }
  }
}

// Joins some words as "a, b and c".
pub fn listed(words: [Text]) -> Text {
  match words {
    [] => ""
    [only] => only
    [.., last] => "{words[..words.size - 1].join(", ")} and {last}"
  }
}

expect listed(["a"]) == "a" and listed(["a", "b", "c"]) == "a, b and c"

pub fn named(squares: [Square]) -> Text {
  listed(squares.sorted_by(square => (square.row, square.column)).map(square => square.name()))
}

pub fn capitalized(text: Str) -> Text { text[..1].upper_ascii() + text[1..] }
