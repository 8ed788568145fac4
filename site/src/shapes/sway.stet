// How the bridge moves when it's shaken. The lines of a group turn as one, and each group swings at
// its own point in the beat, so a square folds just if its row and column are in different groups.
import math { pi, tau }
import ../rules/groups { Groups }
import ../rules/lattice { Lattice, is_row, line_count }
import ./pose { Pose }

pub const shake_seconds = 3.6

const beat_seconds = 0.9
const widest_tilt = 0.19
const widest_still_tilt = 0.24
const deepest_drop = 9.0

pub fn swayed(lattice: Lattice, groups: Groups, seconds: F64) -> Pose {
  lines = lattice.lines()
  leaders = lines.filter(line => groups.labels[line] == line)
  strength = (pi * seconds / shake_seconds).sin()
  beat = tau * seconds / beat_seconds

  var tilts = [0.0; line_count]
  for line in lines {
    rank = F64(leaders.count(leader => leader < groups.labels[line]))
    tilts[line] = widest_tilt * strength * (beat + tau * (rank + 0.25) / F64(leaders.size)).cos()
  }

  // Most of the turn that all the columns share is taken out, so that the bridge stays near level.
  Pose(lattice, tilts: leveled(lattice, tilts, 0.7), drop: deepest_drop * strength * beat.sin())
}

// One picture in which every floppy square is seen to fold. No moment of the shake is like that,
// since some two groups are always passing each other. So the groups that have a row lean left and
// right in turn, each pair a notch further, and the columns that have no brace stay as they are.
pub fn still_pose(lattice: Lattice, groups: Groups) -> Pose {
  leaders = lattice.lines().filter(line => is_row(line) and groups.labels[line] == line)
  notch = widest_still_tilt / F64(leaders.size.ceil_div(2))

  var tilts = [0.0; line_count]
  for line in lattice.lines() {
    rank = leaders.find(groups.labels[line]) else continue
    tilts[line] = notch * F64(rank / 2 + 1) * (if rank % 2 == 0 { 1.0 } else { -1.0 })
  }

  Pose(lattice, tilts: leveled(lattice, tilts, 1.0))
}

// Turns the whole bridge back by a share of its columns' mean tilt, which folds no square.
fn leveled(lattice: Lattice, take tilts: [F64; line_count], share: F64) -> [F64; line_count] {
  lean = share * lattice.lines()[lattice.rows..].sum(line => tilts[line]) / F64(lattice.columns)
  for edit tilt in tilts { tilt -= lean }
  tilts
}
