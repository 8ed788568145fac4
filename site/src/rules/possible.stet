// The chains that could still be built to hold a stiff mark.
import ./clues { Clues, is_redundant }
import ./knowledge { Knowledge }
import ./lattice { Line, Square, count_in, squares_in }
import ./links { is_chain, is_stiff }

// These braces may be too few, but they break none of the rules that more braces couldn't mend.
spec fn does_no_harm(braces: [Square], clues: Clues) -> Bool {
  (every brace in braces { clues.has_room_at(brace) and not is_redundant(braces, brace) })
    and (every count in clues.counts { count_in(braces, count.line) <= count.braces })
    and (every square in clues.floppy { not is_stiff(braces, square) })
}

// The chain holds the mark, uses no square that's known to be empty, and does no harm when it's
// added to the braces that are certain.
pub spec fn is_possible_chain(
  chain: [Square],
  mark: Square,
  clues: Clues,
  known: Knowledge,
) -> Bool {
  is_chain(known.braces + known.open, chain, mark.row_line(), mark.column_line())
    and does_no_harm(known.braces + chain, clues)
}

// Returns a shortest possible chain. Ties go by the order of the squares on the bridge, since the
// order of `known.open` depends on the answer.
pub fn possible_chain(mark: Square, clues: Clues, known: Knowledge) -> List<Square>? {
  claim if result is some(chain) { is_possible_chain(chain, mark, clues, known) }

  // Whether a link does harm depends on the links before it. So unlike `find_chain`, this has to
  // keep every route to a line, and not just the first.
  links = known.braces + known.open
  var routes: List<(Line, List<Square>)> = [(mark.row_line(), [])]
  while not routes.is_empty() {
    invariant every (line, chain) in routes { is_chain(links, chain, mark.row_line(), line) }

    var longer = List<(Line, List<Square>)>()
    for (line, chain) in routes {
      if not is_harmless(copy known.braces + chain, clues) { continue }
      if line == mark.column_line() { return chain }
      for link in squares_in(line) {
        if links.has(link) and not chain.has(link) {
          longer.push((link.across(line), chain + [link]))
        }
      }
    }

    routes = longer
  }

  none
}

fn is_harmless(braces: [Square], clues: Clues) -> Bool {
  claim result == does_no_harm(braces, clues)

  if clues.counts.any(count => count_in(braces, count.line) > count.braces) { return false }
  faults = clues.faults(braces)
  faults.misplaced.is_empty() and faults.redundant.is_empty() and faults.seized.is_empty()
}
