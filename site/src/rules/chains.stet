// Finds the chain that links two lines, so that it can be shown.
import ./lattice { Line, Square, line_count }
import ./links {
  Walk, chain_takes_at_least, takes_at_least, chain_links, is_chain, is_linked, is_stiff,
  links_stay_in_group,
}

// Returns a shortest chain, with its braces in order.
pub fn find_chain(braces: [Square], from: Line, to: Line) -> List<Square>? {
  claim (result is not none) == is_linked(braces, from, to)
  claim if result is some(chain) { is_chain(braces, chain, from, to) }
  claim if result is some(chain) { takes_at_least(chain.size, braces, from, to) }
  claim terminates
  claim never panics

  var routes = Map<Line, List<Square>>()
  routes[from] = []
  loop {
    decreases line_count - routes.size
    invariant routes.has(from)
    invariant every line, route in routes { is_chain(braces, route, from, line) }
    invariant every line, route in routes { takes_at_least(route.size, braces, from, line) }

    // Lines are reached nearest first.
    invariant every j in 0..routes.size {
      every i in 0..j {
        routes.entry_list()[i].value.size <= routes.entry_list()[j].value.size
      }
    }

    invariant every _, route in routes {
      every line: Line {
        routes.has(line) or takes_at_least(route.size, braces, from, line)
      }
    }

    proof pigeonhole_in_range(routes.keys(), line => line, 0, line_count)
    if routes.get(to) is some(route) {
      proof chain_links(braces, route, from, to)
      return route
    }

    (near, brace) = way_out(routes.keys(), braces) else {
      spec reached = range_list(0, line_count).map(line => if routes.has(line) { 1 } else { 0 })
      proof links_stay_in_group(reached, braces, from, to)
      return none
    }

    spec nearest = routes[near].size
    prove every line, route in routes {
      if leads_out(line, routes.keys(), braces) { route.size >= nearest }
    }

    prove every line: Line {
      routes.has(line) or takes_at_least(nearest + 1, braces, from, line)
    } by {
      prove every walk: Walk {
        if not routes.has(line) and is_chain(braces, walk.chain, from, line) {
          walk.chain.size > nearest
        }
      } by {
        chain_has_to_get_out(routes, nearest, braces, walk.chain, from, line)
      }
    }

    prove every _, route in routes { route.size <= nearest + 1 } by {
      chain_takes_at_least(route.size, braces, routes[near] + [brace], from, brace.across(near))
    }

    routes[brace.across(near)] = routes[near] + [brace]
  }
}

// The chain that makes a square stiff, from its row to its column.
pub fn chain_holding(braces: [Square], square: Square) -> List<Square>? {
  claim (result is not none) == is_stiff(braces, square)
  claim if result is some(chain) {
    is_chain(braces, chain, square.row_line(), square.column_line())
      and takes_at_least(chain.size, braces, square.row_line(), square.column_line())
  }

  find_chain(braces, square.row_line(), square.column_line())
}

// How many braces it takes to hold whichever of the stiff squares takes the most.
pub fn longest_chain(braces: [Square], squares: [Square]) -> Int {
  claim every square in squares {
    if is_stiff(braces, square) {
      not takes_at_least(result + 1, braces, square.row_line(), square.column_line())
    }
  }

  claim result == 0 or any square in squares {
    is_stiff(braces, square)
      and takes_at_least(result, braces, square.row_line(), square.column_line())
  }

  var longest = 0
  for square in squares {
    if chain_holding(braces, square) is some(chain) { longest = max(longest, chain.size) }
  }

  longest
}

spec fn leads_out(line: Line, reached: [Line], braces: [Square]) -> Bool {
  any brace in braces { brace.is_in(line) and not reached.has(brace.across(line)) }
}

// A chain to a line that hasn't been reached goes through a reached one that leads out.
proof fn chain_has_to_get_out(
  routes: Map<Line, List<Square>>,
  nearest: Int,
  braces: [Square],
  chain: [Square],
  from: Line,
  to: Line,
) {
  require routes.has(from) and not routes.has(to) and is_chain(braces, chain, from, to)
  require every line, route in routes { takes_at_least(route.size, braces, from, line) }
  require every line, route in routes {
    if leads_out(line, routes.keys(), braces) { route.size >= nearest }
  }

  claim chain.size > nearest

  if chain.last() is some(last) {
    (start, line) = (chain[..chain.size - 1], last.across(to))
    if not routes.has(line) {
      chain_has_to_get_out(routes, nearest, braces, start, from, line)
    }
  }
}

// The first of the reached lines that has a brace which leads somewhere new, and that brace.
fn way_out(reached: [Line], braces: [Square]) -> (Line, Square)? {
  claim if result is some((line, brace)) {
    reached.has(line)
      and braces.has(brace)
      and brace.is_in(line)
      and not reached.has(brace.across(line))
      and every at, other in reached {
        if leads_out(other, reached, braces) { reached[..=at].has(line) }
      }
  }

  claim if result is none {
    every brace in braces {
      reached.has(brace.row_line()) == reached.has(brace.column_line())
    }
  }

  for line in reached {
    for brace in braces {
      if brace.is_in(line) and not reached.has(brace.across(line)) { return (line, brace) }
    }
  }

  none
}
