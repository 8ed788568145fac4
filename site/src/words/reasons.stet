// Puts a hint's reasoning into words, with the chain that it relies on.
import ../rules/counting { is_full }
import ../rules/hints { Hint }
import ../rules/lattice { Line, Square, line_name }
import ../rules/possible { is_possible_chain, possible_chain }
import ./remark { Remark, Trail, capitalized, listed, named }

pub fn explain(hint: Hint) -> Remark {
  // A chain that a hint calls possible can be built.
  claim if hint.reason is some(:only_way(mark) | :dead_end(mark)) and result.trail is some(trail) {
    trail.square == mark and is_possible_chain(trail.chain, mark, hint.clues, hint.known)
  }

  square = hint.squares[0]
  match hint.reason {
    some(:line_full(line)) => line_full(hint, line)
    some(:line_short(line)) => line_short(hint, line)
    some(:redundant) => redundant(hint, square)
    some(:would_seize(mark)) => would_seize(hint, mark)
    some(:only_way(mark)) => only_way(hint, mark)
    some(:dead_end(mark)) => dead_end(hint, mark)
    none if hint.piece == :brace => Remark {
      text: "The cross at {square.name()} is a mistake. The answer has an ant there.",
    }
    none => Remark { text: "The ant at {square.name()} is a mistake. The answer has none there." }
  }
}

fn line_full(hint: Hint, line: Line) -> Remark {
  Remark {
    text: "{capitalized(line_name(line))} meets its count without {named(hint.squares)}, so no ant can go there.",
    lines: [line],
  }
}

fn line_short(hint: Hint, line: Line) -> Remark {
  needed = hint.squares.size.with_noun("more ant", "more ants")
  Remark {
    text: "{capitalized(line_name(line))} needs {needed}, and has room only at {named(hint.squares)}.",
    lines: [line],
  }
}

fn redundant(hint: Hint, square: Square) -> Remark {
  Remark {
    text: "This chain holds {square.name()} stiff already, so an ant there would be redundant.",
    trail: Trail.through(hint.known.braces, square),
  }
}

fn would_seize(hint: Hint, mark: Square) -> Remark {
  braces = hint.known.braces + hint.squares
  text = "An ant at {named(hint.squares)} would complete this chain, and hold the dewdrop at {mark.name()} stiff."
  if Trail.through(braces, mark) is some(trail) { return Remark { text, trail } }

  trail = Trail.through(braces + hint.clues.stiff, mark) else panic("the solver found such a chain")
  acorns = trail.chain.filter(link => hint.clues.stiff.has(link))
  promise = if acorns.size == 1 {
    "The acorn at {named(acorns)} counts as a link, since it has to end up stiff."
  } else {
    "The acorns at {named(acorns)} count as links, since they have to end up stiff."
  }

  Remark { text: "{text} {promise}", trail }
}

fn only_way(hint: Hint, mark: Square) -> Remark {
  Remark {
    text: "The acorn at {mark.name()} needs a chain. Every chain that's still possible, such as this one, has an ant at {named(hint.squares)}.",
    trail: possible_trail(hint, mark),
  }
}

fn dead_end(hint: Hint, mark: Square) -> Remark {
  square = hint.squares[0]
  braces = hint.known.braces + [square]
  lines =
    [square.row_line(), square.column_line()].filter(line => is_full(hint.clues, braces, line))
  Remark {
    text: "An ant at {square.name()} would fill {listed(lines.map(line_name))}. But every chain that could hold the acorn at {mark.name()}, such as this one, needs a new ant somewhere else in {lines.map(line_name).join(" or ")}.",
    trail: possible_trail(hint, mark),
    lines,
  }
}

// There's always one for a hint's acorn, since the answer's own chain is possible.
fn possible_trail(hint: Hint, mark: Square) -> Trail? {
  Trail { square: mark, chain: try possible_chain(mark, hint.clues, hint.known) }
}
