// Where the lattice's joints are. The sides of a column's squares that run across are all parallel,
// and so are the upright sides of a row's, so one angle for each line fixes the whole shape.
import ../rules/lattice {
  Lattice, Line, Square, column_line, index_of, is_row, line_count, row_line,
}

// The length of an ant, in the drawing's units.
pub const span = 100.0

pub data Point { x: F64, y: F64 }

pub fn Point.plus(self, step: Point, times: F64 = 1.0) -> Point {
  Point { x: @x + step.x * times, y: @y + step.y * times }
}

pub fn Point.pair(self) -> Text { "{@x.to_fixed(1)},{@y.to_fixed(1)}" }

// `tilts` has each line's angle in radians, clockwise from where it rests.
pub type Pose { pub readonly lattice: Lattice, tilts: [F64; line_count], origin: Point }

// The lattice is centered on (0, 0), and then lowered by `drop`.
pub fn Pose.new(
  lattice: Lattice,
  tilts: [F64; line_count] = [0.0; line_count],
  drop: F64 = 0.0,
) -> Pose {
  loose = Pose { lattice, tilts, origin: Point { x: 0.0, y: 0.0 } }
  far_corner = loose.joint(lattice.rows, lattice.columns)
  Pose { ..loose, origin: Point { x: 0.0, y: drop }.plus(far_corner, times: -0.5) }
}

// The step that crosses a line, from one of its edges to the other.
fn Pose.stride(self, line: Line) -> Point {
  (sine, cosine) = (span * @tilts[line].sin(), span * @tilts[line].cos())
  if is_row(line) { Point { x: -sine, y: cosine } } else { Point { x: cosine, y: sine } }
}

// The joint that's below this many rows, and to the right of this many columns.
pub fn Pose.joint(self, rows: Int, columns: Int) -> Point {
  var point = @origin
  for row in 0..rows { point = point.plus(@stride(row_line(row))) }
  for column in 0..columns { point = point.plus(@stride(column_line(column))) }
  point
}

// A point in a square, or beside it. (0, 0) is its top left corner and (1, 1) its bottom right.
pub fn Pose.point_in(self, square: Square, across: F64 = 0.5, down: F64 = 0.5) -> Point {
  @joint(square.row, square.column)
    .plus(@stride(square.column_line()), times: across)
    .plus(@stride(square.row_line()), times: down)
}

// A point that's `gap` of a square off the top or the left end of a line.
pub fn Pose.before(self, line: Line, gap: F64) -> Point {
  if is_row(line) {
    return @point_in(Square { row: index_of(line), column: 0 }, across: -gap)
  }

  @point_in(Square { row: 0, column: index_of(line) }, down: -gap)
}

// A point that's `gap` of a square off the bottom or the right end of a line.
pub fn Pose.beyond(self, line: Line, gap: F64) -> Point {
  if is_row(line) {
    return @point_in(
      Square { row: index_of(line), column: @lattice.columns - 1 },
      across: 1.0 + gap,
    )
  }

  @point_in(Square { row: @lattice.rows - 1, column: index_of(line) }, down: 1.0 + gap)
}

// An SVG transform that fits a drawing to a square, so that it folds as the square does. The
// drawing is a span wide, and is centered on (0, 0).
pub fn Pose.onto_square(self, square: Square) -> Text {
  (across, down) = (@stride(square.column_line()), @stride(square.row_line()))
  slopes = [across.x, across.y, down.x, down.y].map(length => (length / span).to_fixed(3))
  "matrix({slopes.join(",")},{@point_in(square).pair()})"
}

// An SVG transform for each ant of the lattice itself. They face each way in turn.
pub fn Pose.struts(self) -> List<Text> {
  var struts = List<Text>()
  for row in 0..=@lattice.rows {
    for column in 0..=@lattice.columns {
      (joint, is_turned) = (@joint(row, column), (row + column) % 2 == 1)
      if column < @lattice.columns {
        struts.push(along(joint, @stride(column_line(column)), is_turned))
      }

      if row < @lattice.rows {
        struts.push(along(joint, @stride(row_line(row)), not is_turned))
      }
    }
  }

  struts
}

fn along(start: Point, step: Point, is_turned: Bool) -> Text {
  degrees = step.y.atan2(step.x).to_degrees() + (if is_turned { 180.0 } else { 0.0 })
  "translate({start.plus(step, times: 0.5).pair()}) rotate({degrees.to_fixed(1)})"
}
