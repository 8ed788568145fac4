// Why the search for a possible chain misses none. Whatever can be added to a route that it drops
// can be added to one that it keeps.
part of possible

// The search has to account for these: chains from the mark's row that do no harm and repeat no
// link.
spec fn is_route(chain: [Square], to: Line, mark: Square, clues: Clues, known: Knowledge) -> Bool {
  is_chain(known.braces + known.open, chain, mark.row_line(), to)
    and chain.all_distinct(link => link)
    and does_no_harm(known.braces + chain, clues)
}

spec fn is_walk(route: Route, mark: Square, known: Knowledge) -> Bool {
  is_chain(known.braces + known.open, route.chain, mark.row_line(), route.end)
}

spec fn is_among(routes: [Route], chain: [Square], to: Line) -> Bool {
  any route in routes { route.end == to and route.chain == chain }
}

// The chain is no longer than the other, locks nothing that the other doesn't, and uses up no more
// of any count.
spec fn is_no_worse(chain: [Square], other: [Square], clues: Clues, known: Knowledge) -> Bool {
  chain.size <= other.size
    and (every link in chain { is_stiff(known.braces + other, link) })
    and every count in clues.counts {
      different_in(known.braces + chain, count.line)
        <= different_in(known.braces + other, count.line)
    }
}

// Unless the chain does harm, one that's no worse has been kept.
spec fn is_dealt_with(
  chain: [Square],
  to: Line,
  kept: [Route],
  clues: Clues,
  known: Knowledge,
) -> Bool {
  not does_no_harm(known.braces + chain, clues) or any route in kept {
    route.end == to and is_no_worse(route.chain, chain, clues, known)
  }
}

// The routes that are kept are harmless and unfinished. The empty chain, and each way to go on from
// a route that's kept, has been dealt with or is still to be tried.
spec fn misses_none(
  kept: [Route],
  routes: [Route],
  mark: Square,
  clues: Clues,
  known: Knowledge,
) -> Bool {
  (is_among(routes, [], mark.row_line()) or is_dealt_with([], mark.row_line(), kept, clues, known))
    and every route in kept {
      route.end != mark.column_line()
        and does_no_harm(known.braces + route.chain, clues)
        and every link in known.braces + known.open {
          (longer, to) = (route.chain + [link], link.across(route.end))
          if link.is_in(route.end) {
            is_among(routes, longer, to) or is_dealt_with(longer, to, kept, clues, known)
          }
        }
    }
}

pub proof fn fewer_braces_do_no_harm(part: [Square], whole: [Square], clues: Clues) {
  require does_no_harm(whole, clues) and every brace in part { whole.has(brace) }
  claim does_no_harm(part, clues)

  prove every brace in part { not is_redundant(part, brace) } by {
    more_braces_hold_more(
      part.filter(other => other != brace),
      whole.filter(other => other != brace),
      brace,
    )
  }

  prove every count in clues.counts { different_in(part, count.line) <= count.braces } by {
    part_counts_no_more(part, whole, count.line)
  }
}

// A route is still one without its last link.
proof fn route_steps_back(chain: [Square], to: Line, mark: Square, clues: Clues, known: Knowledge) {
  require is_route(chain, to, mark, clues, known) and chain.size > 0
  claim is_route(chain[..chain.size - 1], chain[chain.size - 1].across(to), mark, clues, known)

  fewer_braces_do_no_harm(known.braces + chain[..chain.size - 1], known.braces + chain, clues)
}

// A floppy square's row is on one side of a gap and its column on the other, and only a new ant
// there would cross it. So a chain that ends on the side where it began can do without that ant.
proof fn chain_crosses_back(
  braces: [Square],
  others: [Square],
  new: Square,
  chain: [Square],
  from: Line,
  to: Line,
) {
  require not is_stiff(braces, new) and every other in others { braces.has(other) }
  require is_chain(others + [new], chain, from, to)

  spec starts_by_the_row = is_linked(braces, new.row_line(), from)
  claim if starts_by_the_row == is_linked(braces, new.row_line(), to) {
    is_linked(others, from, to)
  } else {
    is_linked(others, from, if starts_by_the_row { new.row_line() } else { new.column_line() })
  }

  chain_links(others, [], from, from)
  chain_links(braces, [], new.row_line(), new.row_line())
  if chain.last() is some(last) {
    chain_crosses_back(braces, others, new, chain[..chain.size - 1], from, last.across(to))
    if last != new {
      stiff_square_links(braces, last, new.row_line())
      stiff_square_links(others, last, from)
    }
  }
}

// An ant on a floppy square makes no other ant redundant.
proof fn floppy_square_wastes_none(braces: [Square], new: Square, brace: Square) {
  require not is_stiff(braces, new) and braces.has(brace) and not is_redundant(braces, brace)
  claim not is_redundant(braces + [new], brace)

  (row, column) = (brace.row_line(), brace.column_line())
  others = braces.filter(other => other != brace)
  stiff_square_links(braces, brace, new.row_line())
  prove every walk: Walk { not is_chain(others + [new], walk.chain, row, column) } by {
    if is_chain(others + [new], walk.chain, row, column) {
      chain_crosses_back(braces, others, new, walk.chain, row, column)
    }
  }
}

// A link that can be added to a chain can be added to one that's no worse, which then stays so.
proof fn no_worse_goes_on(
  chain: [Square],
  other: [Square],
  link: Square,
  clues: Clues,
  known: Knowledge,
) {
  require is_no_worse(chain, other, clues, known) and does_no_harm(known.braces + chain, clues)
  require not other.has(link) and does_no_harm(known.braces + (other + [link]), clues)
  claim does_no_harm(known.braces + (chain + [link]), clues)
  claim is_no_worse(chain + [link], other + [link], clues, known)

  (ours, theirs) = (known.braces + chain, known.braces + other)
  prove known.braces + (chain + [link]) == ours + [link]
  prove known.braces + (other + [link]) == theirs + [link]
  brace_links(theirs + [link], link)
  prove every earlier in chain { is_stiff(theirs + [link], earlier) } by {
    more_braces_hold_more(theirs, theirs + [link], earlier)
  }

  if known.braces.has(link) {
    fewer_braces_do_no_harm(ours + [link], ours, clues)
  } else {
    prove (theirs + [link]).filter(brace => brace != link) == theirs
    links_carry_over(ours, theirs, link)
    prove not is_stiff(ours, link)
    more_braces_hold_more((ours + [link]).filter(brace => brace != link), ours, link)
    prove every brace in ours { not is_redundant(ours + [link], brace) } by {
      floppy_square_wastes_none(ours, link, brace)
    }

    prove every mark in clues.floppy { not is_stiff(ours + [link], mark) } by {
      links_carry_over(ours + [link], theirs + [link], mark)
    }
  }
}

proof fn no_worse_passes_on(
  first: [Square],
  second: [Square],
  third: [Square],
  clues: Clues,
  known: Knowledge,
) {
  require is_no_worse(first, second, clues, known) and is_no_worse(second, third, clues, known)
  claim is_no_worse(first, third, clues, known)

  prove every link in first { is_stiff(known.braces + third, link) } by {
    links_carry_over(known.braces + second, known.braces + third, link)
  }
}

proof fn route_is_not_missed(
  chain: [Square],
  to: Line,
  kept: [Route],
  routes: [Route],
  size: Int,
  mark: Square,
  clues: Clues,
  known: Knowledge,
) {
  require misses_none(kept, routes, mark, clues, known) and is_route(chain, to, mark, clues, known)
  require chain.size < size and every route in routes { route.chain.size == size }
  claim is_dealt_with(chain, to, kept, clues, known)

  if chain.last() is some(last) {
    (start, line) = (chain[..chain.size - 1], last.across(to))
    route_steps_back(chain, to, mark, clues, known)
    route_is_not_missed(start, line, kept, routes, size, mark, clues, known)
    prove not start.has(last) and start + [last] == chain
    prove every route in kept {
      if route.end == line and is_no_worse(route.chain, start, clues, known) {
        is_dealt_with(chain, to, kept, clues, known)
      }
    } by {
      if route.end == line and is_no_worse(route.chain, start, clues, known) {
        longer = route.chain + [last]
        no_worse_goes_on(route.chain, start, last, clues, known)
        prove is_dealt_with(longer, to, kept, clues, known)
        prove every best in kept {
          if is_no_worse(best.chain, longer, clues, known) {
            is_no_worse(best.chain, chain, clues, known)
          }
        } by {
          no_worse_passes_on(best.chain, longer, chain, clues, known)
        }
      }
    }
  }
}

// The same walk, with every loop that comes back to a link cut out.
spec fn straightened(links: [Square], chain: [Square], from: Line, to: Line) -> [Square] {
  claim if is_chain(links, chain, from, to) {
    is_chain(links, result, from, to)
      and result.all_distinct(link => link)
      and result.size <= chain.size
      and every link in result { chain.has(link) }
  }

  last = chain.last() else return []
  start = straightened(links, chain[..chain.size - 1], from, last.across(to))
  at = start.find(last) else return start + [last]
  proof chain_passes_both_lines(links, start, from, last.across(to), at, to)
  if is_chain(links, start[..at], from, to) { start[..at] } else { start[..at + 1] }
}

// A chain is in one of a link's lines just before that link, and in the other just after it.
proof fn chain_passes_both_lines(
  links: [Square],
  chain: [Square],
  from: Line,
  to: Line,
  at: Int,
  line: Line,
) {
  require 0 <= at < chain.size
  claim if is_chain(links, chain, from, to) and chain[at].is_in(line) {
    is_chain(links, chain[..at], from, line) or is_chain(links, chain[..at + 1], from, line)
  }

  if at < chain.size - 1 {
    chain_passes_both_lines(
      links,
      chain[..chain.size - 1],
      from,
      chain[chain.size - 1].across(to),
      at,
      line,
    )
  }
}

// If no route has been missed, then nor has a possible chain that repeats a link.
proof fn no_chain_is_missed(
  kept: [Route],
  routes: [Route],
  size: Int,
  mark: Square,
  clues: Clues,
  known: Knowledge,
) {
  require misses_none(kept, routes, mark, clues, known)
  require every route in routes { route.chain.size == size }
  claim every walk: Walk {
    if is_possible_chain(walk.chain, mark, clues, known) {
      walk.chain.size >= size and size <= max_side * max_side
    }
  } by {
    route = straightened(known.braces + known.open, walk.chain, mark.row_line(), mark.column_line())
    pigeonhole_in_range(route, link => max_side * link.row + link.column, 0, max_side * max_side)
    fewer_braces_do_no_harm(known.braces + route, known.braces + walk.chain, clues)
    if route.size < size {
      route_is_not_missed(route, mark.column_line(), kept, routes, size, mark, clues, known)
    }
  }
}

proof fn answer_has_a_chain(answer: [Square], mark: Square, clues: Clues, known: Knowledge) {
  require is_possible(answer, clues, known) and clues.stiff.has(mark)
  claim any walk: Walk { is_possible_chain(walk.chain, mark, clues, known) }

  (row, column) = (mark.row_line(), mark.column_line())
  prove every walk: Walk {
    if is_chain(answer, walk.chain, row, column) {
      is_possible_chain(walk.chain, mark, clues, known)
    }
  } by {
    chain_carries_over(answer, known.braces + known.open, walk.chain, row, column)
    fewer_braces_do_no_harm(known.braces + walk.chain, answer, clues)
  }
}
