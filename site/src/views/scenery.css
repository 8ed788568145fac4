g { pointer-events: none }

.sun { fill: light-dark(#ffffff70, #e9f2ff0d) }
.far-bush { fill: light-dark(#d3e5b4, #16322f) }
.near-bush { fill: light-dark(#bcd9a0, #1a3d35) }
.stream { fill: light-dark(#a3d3d6, #163a4d) }
.ripple { fill: none; stroke: light-dark(#fffc, #fff3); stroke-width: 3; stroke-linecap: round }

.bark { fill: light-dark(#a67c52, #54402f) }
.grain { fill: none; stroke: light-dark(#87603c, #3f2f22); stroke-width: 5; stroke-linecap: round }
.leaf { fill: light-dark(#74ad52, #2f6643) }
.vein { fill: none; stroke: light-dark(#4f8639, #204a30); stroke-width: 2.5; stroke-linecap: round }
