// Finds the chain that links two lines, so that it can be shown.
import ./lattice { Line, Square, line_count }
import ./links { chain_links, is_chain, is_linked, is_stiff, links_stay_in_group }

// Returns a shortest chain, with its braces in order.
pub fn find_chain(braces: [Square], from: Line, to: Line) -> List<Square>? {
  claim (result is not none) == is_linked(braces, from, to)
  claim if result is some(chain) { is_chain(braces, chain, from, to) }

  var routes = Map<Line, List<Square>>()
  routes[from] = []
  loop {
    invariant routes.has(from)
    invariant every line, route in routes { is_chain(braces, route, from, line) }

    if routes.get(to) is some(route) {
      proof chain_links(braces, route, from, to)
      return route
    }

    (near, brace) = way_out(routes.keys(), braces) else {
      spec reached = range_list(0, line_count).map(line => if routes.has(line) { 1 } else { 0 })
      proof links_stay_in_group(reached, braces, from, to)
      return none
    }

    routes[brace.across(near)] = routes[near] + [brace]
  }
}

// The chain that makes a square stiff, from its row to its column.
pub fn chain_holding(braces: [Square], square: Square) -> List<Square>? {
  claim (result is not none) == is_stiff(braces, square)
  claim if result is some(chain) {
    is_chain(braces, chain, square.row_line(), square.column_line())
  }

  find_chain(braces, square.row_line(), square.column_line())
}

// The first of the reached lines that has a brace which leads somewhere new, and that brace.
fn way_out(reached: [Line], braces: [Square]) -> (Line, Square)? {
  claim if result is some((line, brace)) {
    reached.has(line) and braces.has(brace) and brace.is_in(line)
  }

  claim if result is none {
    every brace in braces {
      reached.has(brace.row_line()) == reached.has(brace.column_line())
    }
  }

  for line in reached {
    for brace in braces {
      if brace.is_in(line) and not reached.has(brace.across(line)) { return (line, brace) }
    }
  }

  none
}
