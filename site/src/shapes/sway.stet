// How the bridge moves when it's shaken. The lines of a group turn as one, and each group swings at
// its own point in the beat, so a square folds just if its row and column are in different groups.
import math { pi, tau }
import ../rules/groups { Groups }
import ../rules/lattice { Lattice, line_count }
import ./pose { Pose }

pub const shake_seconds = 3.6

const beat_seconds = 0.9
const widest_tilt = 0.19
const deepest_drop = 9.0

pub fn swayed(lattice: Lattice, groups: Groups, seconds: F64) -> Pose {
  lines = lattice.lines()
  leaders = lines.filter(line => groups.labels[line] == line)
  strength = (pi * seconds / shake_seconds).sin()
  beat = tau * seconds / beat_seconds

  var tilts = [0.0; line_count]
  for line in lines {
    rank = F64(leaders.count(leader => leader < groups.labels[line]))
    tilts[line] = widest_tilt * strength * (beat + tau * (rank + 0.25) / F64(leaders.size)).cos()
  }

  // Most of the turn that all the columns share is taken out, so that the bridge stays near level.
  lean = 0.7 * lines[lattice.rows..].sum(line => tilts[line]) / F64(lattice.columns)
  for edit tilt in tilts { tilt -= lean }
  Pose(lattice, tilts: tilts, drop: deepest_drop * strength * beat.sin())
}

// One still picture of the folded bridge.
pub fn still_pose(lattice: Lattice, groups: Groups) -> Pose {
  swayed(lattice, groups, shake_seconds / 2.0)
}
