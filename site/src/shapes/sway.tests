import ../rules/lattice { Square }
import ./pose { Point, span }

fn distance(a: Point, b: Point) -> F64 { (a.x - b.x).hypot(a.y - b.y) }

// How much the square's two diagonals differ, which is 0 for a true square.
fn skew(pose: Pose, square: Square) -> F64 {
  (row, column) = (square.row, square.column)
  falling = distance(pose.joint(row, column), pose.joint(row + 1, column + 1))
  rising = distance(pose.joint(row + 1, column), pose.joint(row, column + 1))
  (falling - rising).abs()
}

test "no ant is stretched, stiff squares stay square, and floppy ones are seen to fold" (
  lattice: Lattice,
  braces: List<Square>,
) {
  groups = Groups(braces.filter(brace => lattice.has(brace)))
  still = still_pose(lattice, groups)
  poses = List.filled_by(37, tenth => swayed(lattice, groups, F64(tenth) / 10.0))
  for square in lattice.squares() {
    for pose in poses + [still] {
      corner = pose.joint(square.row + 1, square.column + 1)
      expect (distance(corner, pose.joint(square.row, square.column + 1)) - span).abs() < 1e-9
      expect (distance(corner, pose.joint(square.row + 1, square.column)) - span).abs() < 1e-9
    }

    if groups.holds(square) {
      expect (poses + [still]).all(pose => skew(pose, square) < 1e-9)
    } else {
      expect poses.any(pose => skew(pose, square) > 8.0)
      expect skew(still, square) > 8.0
    }
  }
}

test "a shake starts and ends at rest" {
  lattice = Lattice { rows: 2, columns: 3 }
  corner = swayed(lattice, Groups([]), each(0.0, shake_seconds)).joint(0, 0)
  expect distance(corner, Point { x: -150.0, y: -100.0 }) < 1e-9
}

const small = Lattice { rows: 2, columns: 3 }

fn numbers_in(transform: Str) -> List<F64> {
  spaced = transform.replace("(", " ").replace(")", " ").replace(",", " ")
  spaced.words().list().filter_map(word => word.to_float())
}

test "a square's drawing is stretched between its own joints" {
  pose = swayed(small, Groups([]), shake_seconds / 2.0)
  square = each(small.squares())
  [a, b, c, d, e, f] = numbers_in(pose.onto_square(square)) else panic("a matrix has six numbers")
  for (down, across) in [(0, 0), (0, 1), (1, 0), (1, 1)] {
    (x, y) = (span * (F64(across) - 0.5), span * (F64(down) - 0.5))
    corner = Point { x: a * x + c * y + e, y: b * x + d * y + f }
    expect distance(corner, pose.joint(square.row + down, square.column + across)) < 0.5
  }
}

test "each ant of the lattice holds on to a joint at both ends" {
  pose = swayed(small, Groups([]), shake_seconds / 2.0)
  joints = Lattice { rows: 3, columns: 4 }.squares().map(at => pose.joint(at.row, at.column))
  for strut in pose.struts() {
    [x, y, degrees] = numbers_in(strut) else panic("a strut has a place and an angle")
    heading = Point { x: degrees.to_radians().cos(), y: degrees.to_radians().sin() }
    for reach in [-span / 2.0, span / 2.0] {
      foot = Point { x, y }.plus(heading, times: reach)
      expect joints.any(joint => distance(joint, foot) < 0.5)
    }
  }
}
