import ../shapes/pose { Pose }
import ../words/remark { Trail }

// Draws a chain as a path that leaves its square along the row, turns at each link, and comes back
// along the column.
pub view TrailLine(trail: Trail, pose: Pose) {
  points = ([trail.square] + trail.chain).map(square => pose.point_in(square).pair()).join(" ")

  <g class="trail" aria-hidden="true">
    <polygon class="glow" points={points}/>
    <polygon class="dashes" points={points}/>
  </g>
}
