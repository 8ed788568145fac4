// The groups of rows and columns that braces lock together.
import ./lattice { Line, Square, line_count }
import ./links {
  brace_links, chain_links, is_linked, is_stiff, keeps_together, links_join, links_stay_in_group,
}

// Each line is labeled by the first line of its group.
pub data Groups { labels: [Line; line_count] }

pub fn Groups.holds(self, square: Square) -> Bool {
  @labels[square.row_line()] == @labels[square.column_line()]
}

// Chains link all the lines of each group.
spec fn are_chained(labels: [Line; line_count], braces: [Square]) -> Bool {
  every a: Line {
    every b: Line {
      if labels[a] == labels[b] { is_linked(braces, a, b) }
    }
  }
}

pub fn Groups.new(braces: [Square]) -> Groups {
  claim every a: Line {
    every b: Line {
      (result.labels[a] == result.labels[b]) == is_linked(braces, a, b)
    }
  } by {
    links_stay_in_group(result.labels, braces, a, b)
  }

  claim every square: Square { result.holds(square) == is_stiff(braces, square) }
  claim keeps_together(result.labels, braces)

  var labels: [Line; line_count] = [0, 1, 2, 3, 4, 5, 6, 7, 8, 9, 10, 11, 12, 13, 14, 15]
  prove every line: Line { is_linked(braces, line, line) } by {
    chain_links(braces, [], line, line)
  }

  for at, brace in braces {
    invariant keeps_together(labels, braces[..at]) and are_chained(labels, braces)

    (row, column) = (labels[brace.row_line()], labels[brace.column_line()])

    // A line of one group reaches a line of the other in three legs, either way round: to the
    // brace, across it, and on from there.
    prove every a: Line {
      every b: Line {
        if labels[a] == row and labels[b] == column {
          is_linked(braces, a, b) and is_linked(braces, b, a)
        }
      }
    } by {
      brace_links(braces, brace)
      links_join(braces, a, brace.row_line(), brace.column_line())
      links_join(braces, a, brace.column_line(), b)
      links_join(braces, b, brace.column_line(), brace.row_line())
      links_join(braces, b, brace.row_line(), a)
    }

    for edit label in labels {
      if label == max(row, column) { label = min(row, column) }
    }
  }

  Groups { labels }
}
