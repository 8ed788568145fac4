@import "stet/look";

@palette { color: #b4441c; gray: warm }

:root {
  --font-heading: "Iowan Old Style", "Palatino Linotype", Palatino, Georgia, serif;
  --font-size: 0.95rem;
  --radius: 0.6rem;

  --sky-high: light-dark(#fdf3d3, #10202b);
  --sky-low: light-dark(#d5e8c0, #173430);
  --pane: light-dark(#fffbee, #1d2f33);
  --ant: light-dark(#43291a, #e2c9a0);
  --strut: light-dark(#63432c, #b39c78);
  --brace: light-dark(#cf3f10, #ff8248);
  --chain: light-dark(#1857d6, #7cc4ff);
  --doubt: light-dark(#8a3ffc, #c9a6ff);
  --fault: light-dark(#c8163c, #f0456b);
}

html, body { background: light-dark(#f6efdf, #141311) }

svg text { text-anchor: middle; dominant-baseline: central }

/* A group takes its color from its first row. */
.group-0 { --group: #7fc65a }
.group-1 { --group: #b597f2 }
.group-2 { --group: #f5c531 }
.group-3 { --group: #45c9c0 }
.group-4 { --group: #f59bc4 }
.group-5 { --group: #82aef5 }
.group-6 { --group: #f7a45c }
.group-7 { --group: #b4b9ad }
