// Puts a hint's reasoning into words, with the chain that it relies on.
import ../rules/clues { Clues }
import ../rules/counting { is_full }
import ../rules/grounds { meets_count, room_left }
import ../rules/knowledge { Knowledge, is_possible }
import ../rules/links {
  Walk, chain_carries_over, chain_links, is_chain, is_stiff, links_carry_over,
  more_braces_hold_more,
}
import ../rules/hints { Hint }
import ../rules/lattice { Line, Square, line_name, part_counts_no_more }
import ../rules/possible { is_possible_chain, is_shortest_possible, possible_chain }
import ./remark { Remark, Trail, capitalized, listed, named }

part reasons_proof

// The remark draws a chain of these links, from the square's row to its column.
spec fn draws_chain(remark: Remark, links: [Square], square: Square) -> Bool {
  remark.trail is some(trail)
    and trail.square == square
    and is_chain(links, trail.chain, square.row_line(), square.column_line())
}

// If a mark rules out several squares, the words' example, the chain and the lines are those of the
// `example` square.
pub fn explain(hint: Hint, example: Square) -> Remark {
  proved require hint.squares.has(example)
  spec known = hint.known

  claim never panics
  claim terminates
  claim if hint.reason is some(:line_full(line) | :line_short(line)) { result.lines == [line] }
  claim if hint.reason is some(:redundant) { draws_chain(result, known.braces, example) }

  // The chain that would hold a dewdrop needs an ant on the example, and no other new one.
  claim if hint.reason is some(:would_seize(mark)) {
    draws_chain(result, known.braces + hint.clues.stiff + [example], mark)
      and result.trail is some(trail)
      and trail.chain.has(example)
  }

  // A hint about an acorn always draws a chain that can be built, and no shorter one can.
  claim if hint.reason is some(:only_way(mark) | :dead_end(mark)) {
    result.trail is some(trail)
      and trail.square == mark
      and is_shortest_possible(trail.chain, mark, hint.clues, known)
  }

  // A dead end lights just the lines that an ant on the example would fill.
  claim if hint.reason is some(:dead_end(_)) {
    every line: Line {
      result.lines.has(line)
        == (example.is_in(line) and meets_count(known.braces + [example], line, hint.clues))
    }
  }

  match hint.reason {
    some(:line_full(line)) => line_full(hint, line)
    some(:line_short(line)) => line_short(hint, line)
    some(:redundant) => redundant(hint, example)
    some(:would_seize(mark)) => would_seize(hint, example, mark)
    some(:only_way(mark)) => only_way(hint, mark)
    some(:dead_end(mark)) => dead_end(hint, example, mark)
    none if hint.piece == :brace => Remark {
      text: "The cross at {example.name()} is a mistake. The answer has an ant there.",
    }
    none => Remark { text: "The ant at {example.name()} is a mistake. The answer has none there." }
  }
}

fn line_full(hint: Hint, line: Line) -> Remark {
  Remark {
    text: "{capitalized(line_name(line))} meets its count without {named(hint.squares)}, so no ant can go there.",
    lines: [line],
  }
}

fn line_short(hint: Hint, line: Line) -> Remark {
  needed = hint.squares.size.with_noun("more ant", "more ants")
  Remark {
    text: "{capitalized(line_name(line))} needs {needed}, and has room only at {named(hint.squares)}.",
    lines: [line],
  }
}

fn redundant(hint: Hint, square: Square) -> Remark {
  Remark {
    text: "This chain holds {square.name()} stiff already, so an ant there would be redundant.",
    trail: Trail.through(hint.known.braces, square),
  }
}

fn would_seize(hint: Hint, square: Square, mark: Square) -> Remark {
  proved require hint.reason is some(:would_seize(seized)) and seized == mark
  proved require hint.squares.has(square)

  braces = hint.known.braces + [square]
  text = if hint.squares.size == 1 {
    "An ant at {square.name()} would complete this chain, and hold the dewdrop at {mark.name()} stiff."
  } else {
    "The dewdrop at {mark.name()} rules out {named(hint.squares)}. An ant on any of them would hold it stiff. For example, one at {square.name()} would complete this chain."
  }

  if Trail.through(braces, mark) is some(trail) {
    proof chain_needs_the_ant(trail.chain, braces, hint, square, mark)
    return Remark { text, trail }
  }

  links = braces + hint.clues.stiff
  proof more_braces_hold_more(hint.known.braces + hint.clues.stiff + [square], links, mark)
  trail = Trail.through(links, mark) else panic("the solver found such a chain")
  proof chain_needs_the_ant(trail.chain, links, hint, square, mark)
  acorns = trail.chain.filter(link => hint.clues.stiff.has(link))
  promise = if acorns.size == 1 {
    "The acorn at {named(acorns)} counts as a link, since it has to end up stiff."
  } else {
    "The acorns at {named(acorns)} count as links, since they have to end up stiff."
  }

  Remark { text: "{text} {promise}", trail }
}

fn only_way(hint: Hint, mark: Square) -> Remark {
  proved require hint.reason is some(:only_way(held)) and held == mark
  claim every needed in hint.squares {
    every walk: Walk {
      if is_possible_chain(walk.chain, mark, hint.clues, hint.known) { walk.chain.has(needed) }
    }
  } by {
    others = (hint.known.braces + hint.known.open).filter(other => other != needed)
    chains_leave(mark, others, hint.known)
  }

  text = if hint.squares.size == 1 {
    "The acorn at {mark.name()} needs a chain. Every chain that's still possible, such as this one, has an ant at {named(hint.squares)}."
  } else {
    "The acorn at {mark.name()} needs ants at {named(hint.squares)}. Every chain that could still hold it, such as this one, has an ant on each of them."
  }

  Remark { text, trail: possible_trail(hint, mark) }
}

fn dead_end(hint: Hint, square: Square, mark: Square) -> Remark {
  proved require hint.reason is some(:dead_end(held)) and held == mark
  proved require hint.squares.has(square)

  // It names just the lines that the ant would fill, and every chain needs another ant in them.
  claim every line: Line {
    result.lines.has(line)
      == (square.is_in(line) and meets_count(hint.known.braces + [square], line, hint.clues))
  }

  claim every walk: Walk {
    if is_possible_chain(walk.chain, mark, hint.clues, hint.known) {
      any link in walk.chain {
        link != square
          and not hint.known.braces.has(link)
          and any line in result.lines { link.is_in(line) }
      }
    }
  } by {
    chains_leave(mark, room_left(square, hint.clues, hint.known), hint.known)
  }

  // An ant on any of its squares would fill a line, and no chain that can be built uses one. So the
  // chain that's drawn is still possible when some of them have been crossed off.
  claim every ruled_out in hint.squares {
    (any line: Line {
      ruled_out.is_in(line) and meets_count(hint.known.braces + [ruled_out], line, hint.clues)
    })
      and every walk: Walk {
        if is_possible_chain(walk.chain, mark, hint.clues, hint.known) {
          not walk.chain.has(ruled_out)
        }
      }
  } by {
    dead_end_fills_a_line(ruled_out, mark, hint)
    chains_avoid_a_dead_end(ruled_out, mark, hint.clues, hint.known)
  }

  braces = hint.known.braces + [square]
  lines =
    [square.row_line(), square.column_line()].filter(line => is_full(hint.clues, braces, line))
  (filled, either) = (listed(lines.map(line_name)), lines.map(line_name).join(" or "))
  text = if hint.squares.size == 1 {
    "An ant at {square.name()} would fill {filled}. But every chain that could hold the acorn at {mark.name()}, such as this one, needs a new ant somewhere else in {either}."
  } else {
    "The acorn at {mark.name()} rules out {named(hint.squares)}. An ant on any of them would fill a line, and leave no way to hold it. For example, one at {square.name()} would fill {filled}. But every chain that could hold the acorn, such as this one, needs a new ant somewhere else in {either}."
  }

  Remark { text, trail: possible_trail(hint, mark), lines }
}

// There's always one for a hint's acorn, since the answer's own chain is possible.
fn possible_trail(hint: Hint, mark: Square) -> Trail? {
  Trail { square: mark, chain: try possible_chain(mark, hint.clues, hint.known) }
}
