<svg xmlns="http://www.w3.org/2000/svg" viewBox="-16 -16 32 32">
  <rect x="-14.5" y="-14.5" width="29" height="29" rx="4" fill="#cfe8b4" stroke="#63432c" stroke-width="3"/>
  <g transform="rotate(-45)" fill="#cf3f10">
    <path d="M-6,-7 7,7M-6,7 7,-7M1,-8V8" stroke="#cf3f10" stroke-width="1.4" stroke-linecap="round"/>
    <ellipse cx="-8" rx="6" ry="4"/>
    <ellipse cx="1.5" rx="4" ry="2.4"/>
    <circle cx="8.5" r="3.4"/>
  </g>
</svg>
