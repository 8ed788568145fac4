import ../board
import ../guide
import ../rules/lattice { Line, is_row, label }

// A line's name, in its group's color. A row's chip is round, and a column's is square.
pub view Chip(line: Line) {
  live group = board.groups.labels[line]

  <g
    class="line-chip group-{@group}"
    class.lit={guide.lit_lines.has(line)}
    class.locked={board.sketch.braces.any(brace => brace.is_in(line))}
  >
    <rect x="-17" y="-17" width="34" height="34" rx={if is_row(line) { 17 } else { 7 }}/>
    <text>{label(line)}</text>
  </g>
}
