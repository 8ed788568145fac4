// The chains that could still be built to hold a stiff mark.
import ./clues { Clues, is_redundant }
import ./knowledge { Knowledge, is_possible }
import ./lattice { Line, Square, count_in, different_in, max_side, part_counts_no_more, squares_in }
import ./links { Walk, chain_carries_over, is_chain, is_stiff, more_braces_hold_more }

part possible_proof

// These braces may be too few, but they break none of the rules that more braces couldn't mend.
pub spec fn does_no_harm(braces: [Square], clues: Clues) -> Bool {
  (every brace in braces { clues.has_room_at(brace) and not is_redundant(braces, brace) })
    and (every count in clues.counts { different_in(braces, count.line) <= count.braces })
    and (every square in clues.floppy { not is_stiff(braces, square) })
}

// The chain holds the mark, uses no square that's known to be empty, and does no harm when it's
// added to the braces that are certain.
pub spec fn is_possible_chain(
  chain: [Square],
  mark: Square,
  clues: Clues,
  known: Knowledge,
) -> Bool {
  is_chain(known.braces + known.open, chain, mark.row_line(), mark.column_line())
    and does_no_harm(known.braces + chain, clues)
}

pub spec fn is_shortest_possible(
  chain: [Square],
  mark: Square,
  clues: Clues,
  known: Knowledge,
) -> Bool {
  is_possible_chain(chain, mark, clues, known) and every walk: Walk {
    if is_possible_chain(walk.chain, mark, clues, known) { walk.chain.size >= chain.size }
  }
}

// Returns a shortest possible chain. Ties go by the order of the squares on the bridge, since the
// order of `known.open` depends on the answer.
pub fn possible_chain(mark: Square, clues: Clues, known: Knowledge) -> List<Square>? {
  claim if result is some(chain) { is_shortest_possible(chain, mark, clues, known) }
  claim if result is none {
    every walk: Walk { not is_possible_chain(walk.chain, mark, clues, known) }
  }

  // There's always one for a stiff mark, since the answer's own chain is possible.
  claim every answer: List<Square> {
    if is_possible(answer, clues, known) and clues.stiff.has(mark) { result is not none }
  } by {
    answer_has_a_chain(answer, mark, clues, known)
  }

  // Whether a link does harm depends on the links before it. So unlike `find_chain`, this has to
  // keep every route to a line, and not just the first.
  links = known.braces + known.open
  var routes: List<(Line, List<Square>)> = [(mark.row_line(), [])]
  spec var size = 0
  while not routes.is_empty() {
    decreases max_side * max_side - size

    // Each round has every harmless chain of one size.
    invariant size >= 0 and misses_none(routes, size, mark, clues, known)
    invariant every (_, chain) in routes { chain.size == size and chain.all_distinct(link => link) }
    invariant every (line, chain) in routes { is_chain(links, chain, mark.row_line(), line) }

    proof pigeonhole_in_range(
      routes[0].1,
      link => max_side * link.row + link.column,
      0,
      max_side * max_side,
    )
    proof no_chain_is_missed(routes, size, mark, clues, known)
    var longer = List<(Line, List<Square>)>()
    for at, (line, chain) in routes {
      // Each chain so far has gone into the next round in every way that it can.
      invariant every (end, done) in routes[..at] {
        is_carried_on(end, done, longer, mark, clues, known)
      }

      invariant every (_, next) in longer {
        next.size == size + 1 and next.all_distinct(link => link)
      }

      if not is_harmless(copy known.braces + chain, clues) { continue }
      if line == mark.column_line() { return chain }
      longer.append(ways_on(line, chain, links))
    }

    proof next_round_misses_none(routes, longer, size, mark, clues, known)
    spec size += 1
    routes = longer
  }

  proof no_chain_is_missed(routes, size, mark, clues, known)
  none
}

// Each way to add a new link to a chain that has got to this line, and the line that it leads to.
fn ways_on(line: Line, chain: [Square], links: [Square]) -> List<(Line, List<Square>)> {
  claim every link in links {
    if link.is_in(line) and not chain.has(link) {
      is_among(result, chain + [link], link.across(line))
    }
  }

  claim every (end, longer) in result {
    any link in links {
      link.is_in(line)
        and not chain.has(link)
        and end == link.across(line)
        and longer == chain + [link]
    }
  }

  squares_in(line)
    .filter(link => links.has(link) and not chain.has(link))
    .map(link => (link.across(line), chain + [link]))
}

fn is_harmless(braces: [Square], clues: Clues) -> Bool {
  claim result == does_no_harm(braces, clues)

  if clues.counts.any(count => count_in(braces, count.line) > count.braces) { return false }
  faults = clues.faults(braces)
  faults.misplaced.is_empty() and faults.redundant.is_empty() and faults.seized.is_empty()
}
