// Lays out the diagram of locked groups. Rows go along its top and columns along its bottom. Each
// group has a band of its own, and the lines that have no brace come last.
import ../rules/chains { find_chain }
import ../rules/groups { Groups }
import ../rules/lattice { Lattice, Line, Square, is_row, line_count }

const slot_width = 44.0
const band_gap = 14.0

pub data Band { key group: Line, left: F64, width: F64, lines: List<Line> }

// `places` has each line's distance from the left edge.
pub data Diagram {
  bands: List<Band> = [],
  places: [F64; line_count] = [0.0; line_count],
  width: F64 = 0.0,
}

pub fn lay_out(lattice: Lattice, braces: [Square]) -> Diagram {
  labels = Groups(braces).labels
  locked = lattice.lines().filter(line => braces.any(brace => brace.is_in(line)))
  var diagram = Diagram {}
  for group in locked.filter(line => labels[line] == line) {
    lines = locked.filter(line => labels[line] == group)
    (left, width) = diagram.add(untangled(lines, braces))
    diagram.bands.push(Band { group, left, width, lines })
  }

  loose = lattice.lines().filter(line => not locked.has(line))
  if not loose.is_empty() { _ = diagram.add(loose) }
  diagram
}

// Places some lines after those that are there, and returns the left edge and the width of the room
// that they take.
fn Diagram.add(edit self, lines: [Line]) -> (F64, F64) {
  (rows, columns) = (lines.filter(is_row), lines.filter(line => not is_row(line)))
  left = if @width == 0.0 { 0.0 } else { @width + band_gap }
  width = slot_width * F64(max(rows.size, columns.size))
  for side in [rows, columns] {
    for at, line in side {
      @places[line] = left + width * (F64(at) + 0.5) / F64(side.size)
    }
  }

  @width = left + width
  (left, width)
}

// Orders a group's lines by how far they are from one of its ends, so that few braces cross.
fn untangled(lines: [Line], braces: [Square]) -> List<Line> {
  end = lines.max_by(line => distance(braces, lines[0], line)) else return []
  lines.sorted_by(line => (distance(braces, end, line), braces.count(brace => brace.is_in(line))))
}

fn distance(braces: [Square], from: Line, to: Line) -> Int {
  (find_chain(braces, from, to) else panic("a group's lines are all linked")).size
}
