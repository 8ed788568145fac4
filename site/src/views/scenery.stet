// The forest round the bridge. It runs far past the bridge's own frame, to fill any window.
import ../shapes/pose { Point, Pose, span }

// How far each trunk is from the end of the bridge.
pub const reach = 175.0

// What's behind the bridge, which is this wide and this tall.
pub view Backdrop(width: F64, height: F64) {
  <g aria-hidden="true">
    <circle class="sun" cx={width * 0.5 + 70.0} cy={-height * 0.5 - 20.0} r="150"/>
    <g transform="translate(0 {height / 2.0})">
      for bush in -7..=7 {
        <circle class="far-bush" cx={bush * 190} cy={-70 + (bush * 53).floor_mod(110)} r="165"/>
      }
      for bush in -8..=8 {
        <circle class="near-bush" cx={bush * 160 + 60} cy={70 + (bush * 37).floor_mod(70)} r="125"/>
      }
      <path class="stream" d="M-1600,72{"q50,-14 100,0t100,0".repeat(16)}V1200H-1600Z"/>
      for ripple in -8..=8 {
        <path
          class="ripple"
          d="M{ripple * 170},{90 + (ripple * 29).floor_mod(70)}q16,-7 32,0t32,0"
        />
      }
    </g>
  </g>
}

// The two trees, whose twigs bend to keep hold of the bridge's corners.
pub view Trees(pose: Pose) {
  (rows, columns) = (pose.lattice.rows, pose.lattice.columns)
  (x, y) = (span * F64(columns) / 2.0 + reach, span * F64(rows) / 2.0)

  <g aria-hidden="true">
    <Tree x={x} y={y} top={pose.joint(0, columns)} bottom={pose.joint(rows, columns)}/>
    <g transform="scale(-1 1)">
      <Tree x={x} y={y} top={mirrored(pose.joint(0, 0))} bottom={mirrored(pose.joint(rows, 0))}/>
    </g>
  </g>
}

fn mirrored(point: Point) -> Point { Point { ..point, x: -point.x } }

// The tree on the right, whose trunk is at x, and whose twigs grow at -y and y.
view Tree(x: F64, y: F64, top: Point, bottom: Point) {
  <Twig root={Point { x, y: -y }} tip={top}/>
  <Twig root={Point { x, y }} tip={bottom}/>
  <g transform="translate({x} 0)">
    <path
      class="bark"
      d="M-10,-1200C-30,-400 -5,-200 -22,0S-20,300 -70,620V1200H210V620C150,300 130,100 135,-100S120,-600 130,-1200Z"
    />
    <path
      class="grain"
      d="M22,-700C10,-400 30,-260 14,-90M70,-420C78,-300 62,-200 72,-30M20,40C24,200 10,300 -8,480M92,60C88,200 104,330 124,520M52,250C54,350 48,420 52,560"
    />
    <ellipse class="grain" cx="52" cy="70" rx="13" ry="27"/>
    <Leaf transform="translate(-14 {-y - 105.0}) rotate(196) scale(1.05)"/>
    <Leaf transform="translate(130 {-y * 0.4}) rotate(-35) scale(1.5)"/>
    <Leaf transform="translate(130 {-y * 0.4}) rotate(25) scale(1.1)"/>
  </g>
}

view Twig(root: Point, tip: Point) {
  bend = (root.x + tip.x) / 2.0

  <Leaf transform="translate({root.x - 38.0} {root.y + 12.0}) rotate(112) scale(0.7)"/>
  <path
    class="bark"
    d="M{root.x},{root.y - 6.0}Q{bend},{root.y - 8.0} {tip.x},{tip.y - 4.0}a4,4 0 0 0 0,8Q{bend},{root.y + 8.0} {root.x},{root.y + 34.0}Z"
  />
}

// A leaf grows to the right from (0, 0).
view Leaf(transform: Str) {
  <g transform={transform}>
    <path class="leaf" d="M8,0C25,-34 75,-30 104,0C75,30 25,34 8,0Z"/>
    <path class="vein" d="M0,0H88M30,0l16,-15M30,0l16,15M54,0l14,-12M54,0l14,12"/>
  </g>
}
