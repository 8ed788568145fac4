// What it means for a square to be stiff. A brace locks its row to its column, and a square is
// stiff exactly when a chain of braces connects its row and its column.
//
// Nothing here runs. The claims of the other files are written in these terms.
import ./lattice { Line, Square, line_count }

// A chain is a walk from one line to another, which turns into the crossing line at each brace.
pub spec fn is_chain(braces: [Square], chain: [Square], from: Line, to: Line) -> Bool {
  last = chain.last() else return from == to
  braces.has(last)
    and last.is_in(to)
    and is_chain(braces, chain[..chain.size - 1], from, last.across(to))
}

// A list in a `spec data` may be of any length, so any two walks can be joined.
pub spec data Walk { chain: [Square] }

pub spec fn is_linked(braces: [Square], from: Line, to: Line) -> Bool {
  any walk: Walk { is_chain(braces, walk.chain, from, to) }
}

pub proof fn chain_links(braces: [Square], chain: [Square], from: Line, to: Line) {
  claim if is_chain(braces, chain, from, to) { is_linked(braces, from, to) }
}

pub spec fn is_stiff(braces: [Square], square: Square) -> Bool {
  is_linked(braces, square.row_line(), square.column_line())
}

// A chain is still one among any braces that include its own.
pub proof fn chain_carries_over(
  braces: [Square],
  others: [Square],
  chain: [Square],
  from: Line,
  to: Line,
) {
  require is_chain(braces, chain, from, to)
  claim every link in chain { braces.has(link) }
  claim if (every link in chain { others.has(link) }) { is_chain(others, chain, from, to) }

  if chain.last() is some(last) {
    chain_carries_over(braces, others, chain[..chain.size - 1], from, last.across(to))
  }
}

pub proof fn more_braces_hold_more(part: [Square], whole: [Square], square: Square) {
  require every brace in part { whole.has(brace) }
  claim if is_stiff(part, square) { is_stiff(whole, square) }

  (row, column) = (square.row_line(), square.column_line())
  prove every walk: Walk {
    if is_chain(part, walk.chain, row, column) { is_chain(whole, walk.chain, row, column) }
  } by {
    chain_carries_over(part, whole, walk.chain, row, column)
  }
}

// No chain between the two lines has fewer braces than this.
pub spec fn takes_at_least(size: Int, braces: [Square], from: Line, to: Line) -> Bool {
  every walk: Walk {
    if is_chain(braces, walk.chain, from, to) { walk.chain.size >= size }
  }
}

pub proof fn chain_takes_at_least(
  size: Int,
  braces: [Square],
  chain: [Square],
  from: Line,
  to: Line,
) {
  require takes_at_least(size, braces, from, to) and is_chain(braces, chain, from, to)
  claim chain.size >= size
}

// Each line has a label, and no brace has one label for its row and another for its column.
pub spec fn keeps_together(labels: [Int], braces: [Square]) -> Bool {
  labels.size == line_count
    and every brace in braces { labels[brace.row_line()] == labels[brace.column_line()] }
}

proof fn chain_stays_in_group(
  labels: [Int],
  braces: [Square],
  chain: [Square],
  from: Line,
  to: Line,
) {
  require keeps_together(labels, braces) and is_chain(braces, chain, from, to)
  claim labels[from] == labels[to]

  if chain.last() is some(last) {
    chain_stays_in_group(labels, braces, chain[..chain.size - 1], from, last.across(to))
  }
}

pub proof fn links_stay_in_group(labels: [Int], braces: [Square], from: Line, to: Line) {
  require keeps_together(labels, braces)
  claim if is_linked(braces, from, to) { labels[from] == labels[to] }

  prove every walk: Walk {
    if is_chain(braces, walk.chain, from, to) { labels[from] == labels[to] }
  } by {
    chain_stays_in_group(labels, braces, walk.chain, from, to)
  }
}

proof fn chains_join(
  braces: [Square],
  first: [Square],
  second: [Square],
  a: Line,
  b: Line,
  c: Line,
) {
  require is_chain(braces, first, a, b) and is_chain(braces, second, b, c)
  claim is_chain(braces, first + second, a, c)

  if second.last() is some(last) {
    chains_join(braces, first, second[..second.size - 1], a, b, last.across(c))
  }
}

pub proof fn links_join(braces: [Square], a: Line, b: Line, c: Line) {
  require is_linked(braces, a, b) and is_linked(braces, b, c)
  claim is_linked(braces, a, c)

  prove every first: Walk {
    every second: Walk {
      if is_chain(braces, first.chain, a, b) and is_chain(braces, second.chain, b, c) {
        is_linked(braces, a, c)
      }
    }
  } by {
    chains_join(braces, first.chain, second.chain, a, b, c)
  }
}

pub proof fn brace_links(braces: [Square], brace: Square) {
  require braces.has(brace)
  claim is_linked(braces, brace.row_line(), brace.column_line())
  claim is_linked(braces, brace.column_line(), brace.row_line())

  // The brace is a chain by itself, in either direction.
  chain_links(braces, [brace], brace.row_line(), brace.column_line())
  chain_links(braces, [brace], brace.column_line(), brace.row_line())
}

proof fn chain_runs_back(braces: [Square], chain: [Square], from: Line, to: Line) {
  require is_chain(braces, chain, from, to)
  claim is_linked(braces, to, from)

  if chain.last() is some(last) {
    chain_runs_back(braces, chain[..chain.size - 1], from, last.across(to))
    brace_links(braces, last)
    links_join(braces, to, last.across(to), from)
  }
}

// A stiff square links its row and its column, so whatever reaches one of them reaches the other.
pub proof fn stiff_square_links(braces: [Square], square: Square, from: Line) {
  require braces.has(square) or is_stiff(braces, square)
  claim is_linked(braces, from, square.row_line()) == is_linked(braces, from, square.column_line())

  (row, column) = (square.row_line(), square.column_line())
  if braces.has(square) { brace_links(braces, square) }
  prove every walk: Walk {
    if is_chain(braces, walk.chain, row, column) { is_linked(braces, column, row) }
  } by {
    chain_runs_back(braces, walk.chain, row, column)
  }

  // Either way, the square's own chain is the last leg.
  if is_linked(braces, from, row) { links_join(braces, from, row, column) }
  if is_linked(braces, from, column) { links_join(braces, from, column, row) }
}

proof fn chain_is_held(links: [Square], braces: [Square], chain: [Square], from: Line, to: Line) {
  require every link in links { braces.has(link) or is_stiff(braces, link) }
  require is_chain(links, chain, from, to)
  claim is_linked(braces, from, to)

  chain_links(braces, [], to, to)
  if chain.last() is some(last) {
    chain_is_held(links, braces, chain[..chain.size - 1], from, last.across(to))
    stiff_square_links(braces, last, from)
  }
}

// If some braces hold each of the links, then they hold any square that those links would.
pub proof fn links_carry_over(links: [Square], braces: [Square], square: Square) {
  require every link in links { braces.has(link) or is_stiff(braces, link) }
  claim if is_stiff(links, square) { is_stiff(braces, square) }

  (row, column) = (square.row_line(), square.column_line())
  prove every walk: Walk {
    if is_chain(links, walk.chain, row, column) { is_linked(braces, row, column) }
  } by {
    chain_is_held(links, braces, walk.chain, row, column)
  }
}
