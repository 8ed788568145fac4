import ../shapes/pose { Pose }
import ../words/remark { Trail }

// Draws a chain as a path that leaves its square along the row, turns at each link, and comes back
// along the column.
pub view TrailLine(trail: Trail, pose: Pose) {
  corners = ([trail.square] + trail.chain).map(square => pose.point_in(square))
  points = corners.map(corner => corner.pair()).join(" ")

  <g class="trail" aria-hidden="true">
    <polygon class="glow" points={points}/>
    <polygon class="dashes" points={points}/>
    <circle class="start" cx={corners[0].x} cy={corners[0].y} r="35"/>
    for i, link in corners[1..] key i { <circle class="link" cx={link.x} cy={link.y} r="8"/> }
  </g>
}
