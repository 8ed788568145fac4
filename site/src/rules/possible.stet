// The chains that could still be built to hold a stiff mark.
import ./clues { Clues, is_redundant }
import ./groups { Groups }
import ./knowledge { Knowledge, is_possible }
import ./lattice { Line, Square, count_in, different_in, max_side, part_counts_no_more, squares_in }
import ./links {
  Walk, brace_links, chain_carries_over, is_chain, is_stiff, links_carry_over, stiff_square_links,
  chain_links, is_linked, more_braces_hold_more,
}

part possible_proof

// These braces may be too few, but they break none of the rules that more braces couldn't mend.
pub spec fn does_no_harm(braces: [Square], clues: Clues) -> Bool {
  (every brace in braces { clues.has_room_at(brace) and not is_redundant(braces, brace) })
    and (every count in clues.counts { different_in(braces, count.line) <= count.braces })
    and (every square in clues.floppy { not is_stiff(braces, square) })
}

// The chain holds the mark, uses no square that's known to be empty, and does no harm when it's
// added to the braces that are certain.
pub spec fn is_possible_chain(
  chain: [Square],
  mark: Square,
  clues: Clues,
  known: Knowledge,
) -> Bool {
  is_chain(known.braces + known.open, chain, mark.row_line(), mark.column_line())
    and does_no_harm(known.braces + chain, clues)
}

pub spec fn is_shortest_possible(
  chain: [Square],
  mark: Square,
  clues: Clues,
  known: Knowledge,
) -> Bool {
  is_possible_chain(chain, mark, clues, known) and every walk: Walk {
    if is_possible_chain(walk.chain, mark, clues, known) { walk.chain.size >= chain.size }
  }
}

// Returns a shortest possible chain. Ties go by the order of the squares on the bridge, since the
// order of `known.open` depends on the answer.
pub fn possible_chain(mark: Square, clues: Clues, known: Knowledge) -> List<Square>? {
  claim if result is some(chain) { is_shortest_possible(chain, mark, clues, known) }
  claim if result is none {
    every walk: Walk { not is_possible_chain(walk.chain, mark, clues, known) }
  }

  // There's always one for a stiff mark, since the answer's own chain is possible.
  claim every answer: List<Square> {
    if is_possible(answer, clues, known) and clues.stiff.has(mark) { result is not none }
  } by {
    answer_has_a_chain(answer, mark, clues, known)
  }

  // Whether a link does harm depends on the links before it. So unlike `find_chain`, this can't
  // keep just the first route to a line. Each round tries routes that are one link longer.
  links = known.braces + known.open
  var kept = List<Route>(), routes: List<Route> = [Route { end: mark.row_line(), chain: [] }]
  for size in 0..=max_side * max_side {
    invariant every route in routes { route.chain.size == size and is_walk(route, mark, known) }
    invariant every route in kept { route.chain.size < size }
    invariant misses_none(kept, routes, mark, clues, known)

    proof no_chain_is_missed(kept, routes, size, mark, clues, known)
    fresh = keep_the_useful(routes, edit kept, clues, known)
    if fresh.first_where(route => route.end == mark.column_line()) is some(route) {
      return route.chain
    }

    routes = ways_on(fresh, links)
  }

  proof no_chain_is_missed(kept, routes, max_side * max_side + 1, mark, clues, known)
  none
}

// A chain from the mark's row, and the line that it has got to.
data Route { end: Line, chain: List<Square> }

// Keeps each route that does no harm, unless one that's kept already is no worse, and returns
// those. An open bridge of 8 by 8 has far too many routes to follow them all.
fn keep_the_useful(
  routes: [Route],
  edit kept: List<Route>,
  clues: Clues,
  known: Knowledge,
) -> List<Route> {
  claim kept == old kept + result
  claim every route in result {
    routes.has(route) and does_no_harm(known.braces + route.chain, clues)
  }

  claim every route in routes { is_dealt_with(route.chain, route.end, kept, clues, known) }

  start = kept.size
  for route in routes {
    braces = copy known.braces + route.chain
    groups = Groups(braces)
    is_needless = kept.any(other => {
      other.end == route.end
        and other.chain.size <= route.chain.size
        and other.chain.all(link => groups.holds(link))
        and fills_no_more(copy known.braces + other.chain, braces, clues)
    })

    if not is_needless and is_harmless(braces, clues) { kept.push(route) }
  }

  kept[start..]
}

fn fills_no_more(braces: [Square], others: [Square], clues: Clues) -> Bool {
  clues.counts.all(count => count_in(braces, count.line) <= count_in(others, count.line))
}

// Each way to add a link to one of the routes.
fn ways_on(routes: [Route], links: [Square]) -> List<Route> {
  claim every route in routes {
    every link in links {
      if link.is_in(route.end) {
        is_among(result, route.chain + [link], link.across(route.end))
      }
    }
  }

  claim every longer in result {
    any route in routes {
      any link in links {
        link.is_in(route.end)
          and longer.end == link.across(route.end)
          and longer.chain == route.chain + [link]
      }
    }
  }

  routes.flat_map(route => {
    squares_in(route.end)
      .filter(link => links.has(link))
      .map(link => Route { end: link.across(route.end), chain: route.chain + [link] })
  })
}

fn is_harmless(braces: [Square], clues: Clues) -> Bool {
  claim result == does_no_harm(braces, clues)

  if clues.counts.any(count => count_in(braces, count.line) > count.braces) { return false }
  faults = clues.faults(braces)
  faults.misplaced.is_empty() and faults.redundant.is_empty() and faults.seized.is_empty()
}
