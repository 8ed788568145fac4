// The leafcutters, who wait on a twig until the bridge is finished and then file across it.

const spacing = 76.0
const units_a_second = 62.0

// They walk from -reach to reach, at the height `y`. The first two start out from behind the tree.
pub view Parade(reach: F64, y: F64, is_marching: Bool) {
  count = (2.0 * reach / spacing).to_int_clamped(1, 40)
  seconds = 2.0 * reach / units_a_second

  <g
    class="parade"
    class.marching={is_marching}
    key={is_marching}
    transform="translate(0 {y})"
    style.--reach="{reach}px"
    style.--lap="{seconds}s"
    aria-hidden="true"
  >
    for place in 0..count {
      <g class="marcher" style.--wait="{seconds * (F64(place) - 2.15) / F64(count)}s">
        <Leafcutter lean={(place * 17) % 30 - 18}/>
      </g>
    }
  </g>
}

// An ant seen from the side, with its feet on (0, 0).
view Leafcutter(lean: Int) {
  <g transform="translate(19 -19) rotate({lean})">
    <path
      class="cutting"
      d="M0,0C-20,-6 -26,-26 -16,-40Q-8,-30 2,-38Q4,-28 14,-27C15,-14 9,-5 0,0Z"
    />
    <path class="rib" d="M0,0Q-4,-18 -13,-33M-3,-12l10,-10"/>
  </g>
  <path class="legs" d="M-1,-12 -11,-9 -17,0M2,-12 3,-6 0,0M5,-12 13,-8 17,0"/>
  <path class="legs other" d="M-1,-12 -7,-8 -9,0M2,-12 6,-7 7,0M5,-12 10,-7 10,0"/>
  <path class="feeler" d="M18,-20 24,-27 31,-24"/>
  <g class="body">
    <ellipse cx="-15" cy="-14" rx="10" ry="6.5" transform="rotate(-12 -15 -14)"/>
    <ellipse cx="2" cy="-14" rx="8" ry="3.8"/>
    <circle cx="15" cy="-17" r="5.8"/>
  </g>
  <circle cx="17" cy="-18" r="1.3" fill="#fff"/>
}
