// The small drawings that are used all over the page. Each is centered on (0, 0), in a square that
// is 100 wide.
import ../shapes/pose { Pose }

// The page draws this once, and every ant is a `<use href="#ant">`. An ant faces right, and holds
// on at (-50, 0) and (50, 0).
pub view AntStencil() {
  <svg class="stencil" aria-hidden="true">
    <defs>
      <g id="ant">
        <g fill="none" stroke="currentColor" stroke-linecap="round" stroke-linejoin="round">
          <g stroke-width="1.7">
            <path d="M2,2 -9,12 -31,11 -50,0 -31,-11 -9,-12 2,-2"/>
            <path d="M-1,18 5,12 6,0 5,-12 -1,-18"/>
            <path d="M10,2 20,11 35,9 50,0 35,-9 20,-11 10,-2"/>
          </g>
          <path stroke-width="1.1" d="M38,3 32,6 25,0 32,-6 38,-3"/>
        </g>
        <g fill="currentColor">
          <path d="M-35,0C-30,-10 -8,-11 -6,0C-8,11 -30,10 -35,0"/>
          <circle cx="-4" r="2.8"/>
          <ellipse cx="6" rx="9" ry="4.4"/>
          <ellipse cx="21" rx="7.2" ry="6.2"/>
        </g>
        <path
          d="M-26,-3Q-19,-7 -12,-4"
          fill="none"
          stroke="#fff"
          opacity="0.3"
          stroke-width="1.8"
          stroke-linecap="round"
        />
        <g fill="#fff" opacity="0.85">
          <circle cx="24" cy="-3.2" r="1.2"/><circle cx="24" cy="3.2" r="1.2"/>
        </g>
      </g>
    </defs>
  </svg>
}

// The ants of the lattice itself. They're drawn slim, so that the braces stand out.
pub view Struts(pose: Pose) {
  <g class="struts" aria-hidden="true">
    for i, strut in pose.struts() key i { <use href="#ant" transform="{strut} scale(1 0.72)"/> }
  </g>
}

pub view Brace(is_ghost: Bool = false) {
  <g class={if is_ghost { "ghost-brace" } else { "brace" }}>
    <use href="#ant" transform="rotate(-45) scale(1.414)"/>
  </g>
}

pub view Cross(is_faint: Bool = false) {
  <path class="cross" class.faint={is_faint} d="M-9,-9 9,9M9,-9 -9,9"/>
}

// The mark of a square that has to be stiff.
pub view Acorn() {
  <g class="acorn" transform="rotate(14)">
    <path class="nut" d="M-17,-6C-19,12 -9,22 0,27C9,22 19,12 17,-6Z"/>
    <path class="shine" d="M-10,2Q-10,11 -5,16"/>
    <path
      class="cap"
      d="M-21,-3C-22,-16 -11,-21 -2,-21Q-2,-26 1,-29L5,-27Q2,-25 2,-21C11,-21 22,-16 21,-3Q0,2 -21,-3Z"
    />
    <path class="scales" d="M-14,-7l4,-8M-6,-5l5,-11M3,-5l4,-10M11,-6l3,-6"/>
  </g>
}

// The mark of a square that has to be floppy.
pub view Dewdrop() {
  <g class="dewdrop">
    <path class="water" d="M0,-28C6,-15 20,-5 20,8A20,19 0 0 1 -20,8C-20,-5 -6,-15 0,-28Z"/>
    <path class="shine" d="M-12,10Q-6,2 0,10T12,10"/>
  </g>
}
