// Why the search for a possible chain misses none.
part of possible

// The search builds just these: chains from the mark's row that do no harm and repeat no link.
spec fn is_route(chain: [Square], to: Line, mark: Square, clues: Clues, known: Knowledge) -> Bool {
  is_chain(known.braces + known.open, chain, mark.row_line(), to)
    and chain.all_distinct(link => link)
    and does_no_harm(known.braces + chain, clues)
}

spec fn is_among(routes: [(Line, List<Square>)], chain: [Square], to: Line) -> Bool {
  any route in routes { route.0 == to and route.1 == chain }
}

// Every route of this size is listed, and no shorter one reaches the mark's column.
spec fn misses_none(
  routes: [(Line, List<Square>)],
  size: Int,
  mark: Square,
  clues: Clues,
  known: Knowledge,
) -> Bool {
  every walk: Walk {
    every to: Line {
      if is_route(walk.chain, to, mark, clues, known) {
        (walk.chain.size != size or is_among(routes, walk.chain, to))
          and (walk.chain.size >= size or to != mark.column_line())
      }
    }
  }
}

// Unless it does harm, the chain is unfinished, and each way to go on from it is in `longer`.
spec fn is_carried_on(
  line: Line,
  chain: [Square],
  longer: [(Line, List<Square>)],
  mark: Square,
  clues: Clues,
  known: Knowledge,
) -> Bool {
  if does_no_harm(known.braces + chain, clues) {
    line != mark.column_line() and every link in known.braces + known.open {
      if link.is_in(line) and not chain.has(link) {
        is_among(longer, chain + [link], link.across(line))
      }
    }
  } else {
    true
  }
}

pub proof fn fewer_braces_do_no_harm(part: [Square], whole: [Square], clues: Clues) {
  require does_no_harm(whole, clues) and every brace in part { whole.has(brace) }
  claim does_no_harm(part, clues)

  prove every brace in part { not is_redundant(part, brace) } by {
    more_braces_hold_more(
      part.filter(other => other != brace),
      whole.filter(other => other != brace),
      brace,
    )
  }

  prove every count in clues.counts { different_in(part, count.line) <= count.braces } by {
    part_counts_no_more(part, whole, count.line)
  }
}

// A route is still one without its last link.
proof fn route_steps_back(chain: [Square], to: Line, mark: Square, clues: Clues, known: Knowledge) {
  require is_route(chain, to, mark, clues, known) and chain.size > 0
  claim is_route(chain[..chain.size - 1], chain[chain.size - 1].across(to), mark, clues, known)

  fewer_braces_do_no_harm(known.braces + chain[..chain.size - 1], known.braces + chain, clues)
}

proof fn route_is_not_missed(
  chain: [Square],
  to: Line,
  routes: [(Line, List<Square>)],
  size: Int,
  mark: Square,
  clues: Clues,
  known: Knowledge,
) {
  require size >= 0
    and misses_none(routes, size, mark, clues, known)
    and is_route(chain, to, mark, clues, known)
  claim if chain.size == size { is_among(routes, chain, to) }
  claim if chain.size < size { to != mark.column_line() }
  claim if chain.size >= size { not routes.is_empty() }

  if chain.size > size {
    route_steps_back(chain, to, mark, clues, known)
    route_is_not_missed(
      chain[..chain.size - 1],
      chain[chain.size - 1].across(to),
      routes,
      size,
      mark,
      clues,
      known,
    )
  }
}

proof fn next_round_misses_none(
  routes: [(Line, List<Square>)],
  longer: [(Line, List<Square>)],
  size: Int,
  mark: Square,
  clues: Clues,
  known: Knowledge,
) {
  require size >= 0 and misses_none(routes, size, mark, clues, known)
  require every (line, chain) in routes { is_carried_on(line, chain, longer, mark, clues, known) }
  claim misses_none(longer, size + 1, mark, clues, known)

  prove every walk: Walk {
    every to: Line {
      if is_route(walk.chain, to, mark, clues, known) and walk.chain.size == size + 1 {
        is_among(longer, walk.chain, to)
      }
    }
  } by {
    if is_route(walk.chain, to, mark, clues, known) and walk.chain.size == size + 1 {
      (start, last) = (walk.chain[..size], walk.chain[size])
      route_steps_back(walk.chain, to, mark, clues, known)
      prove not start.has(last) and start + [last] == walk.chain
    }
  }
}

// The same walk, with every loop that comes back to a link cut out.
spec fn straightened(links: [Square], chain: [Square], from: Line, to: Line) -> [Square] {
  claim if is_chain(links, chain, from, to) {
    is_chain(links, result, from, to)
      and result.all_distinct(link => link)
      and result.size <= chain.size
      and every link in result { chain.has(link) }
  }

  last = chain.last() else return []
  start = straightened(links, chain[..chain.size - 1], from, last.across(to))
  at = start.find(last) else return start + [last]
  proof chain_passes_both_lines(links, start, from, last.across(to), at, to)
  if is_chain(links, start[..at], from, to) { start[..at] } else { start[..at + 1] }
}

// A chain is in one of a link's lines just before that link, and in the other just after it.
proof fn chain_passes_both_lines(
  links: [Square],
  chain: [Square],
  from: Line,
  to: Line,
  at: Int,
  line: Line,
) {
  require 0 <= at < chain.size
  claim if is_chain(links, chain, from, to) and chain[at].is_in(line) {
    is_chain(links, chain[..at], from, line) or is_chain(links, chain[..at + 1], from, line)
  }

  if at < chain.size - 1 {
    chain_passes_both_lines(
      links,
      chain[..chain.size - 1],
      from,
      chain[chain.size - 1].across(to),
      at,
      line,
    )
  }
}

// If no route has been missed, then nor has a possible chain that repeats a link.
proof fn no_chain_is_missed(
  routes: [(Line, List<Square>)],
  size: Int,
  mark: Square,
  clues: Clues,
  known: Knowledge,
) {
  require size >= 0 and misses_none(routes, size, mark, clues, known)
  claim every walk: Walk {
    if is_possible_chain(walk.chain, mark, clues, known) {
      walk.chain.size >= size and not routes.is_empty()
    }
  } by {
    route = straightened(known.braces + known.open, walk.chain, mark.row_line(), mark.column_line())
    fewer_braces_do_no_harm(known.braces + route, known.braces + walk.chain, clues)
    route_is_not_missed(route, mark.column_line(), routes, size, mark, clues, known)
  }
}

proof fn answer_has_a_chain(answer: [Square], mark: Square, clues: Clues, known: Knowledge) {
  require is_possible(answer, clues, known) and clues.stiff.has(mark)
  claim any walk: Walk { is_possible_chain(walk.chain, mark, clues, known) }

  (row, column) = (mark.row_line(), mark.column_line())
  prove every walk: Walk {
    if is_chain(answer, walk.chain, row, column) {
      is_possible_chain(walk.chain, mark, clues, known)
    }
  } by {
    chain_carries_over(answer, known.braces + known.open, walk.chain, row, column)
    fewer_braces_do_no_harm(known.braces + walk.chain, answer, clues)
  }
}
