.town { display: block; width: 100%; height: 100%; }

.stars { stroke: #dfe6ff; stroke-width: 1.4; stroke-linecap: round; opacity: 0.6; }
.moon { fill: #e9e4cf; }
.haze { transition: opacity 1.5s; }
.hills { fill: #1b2547; }
.far .walls { fill: #151c38; }
.near .walls { fill: #0d1226; }
.quay { fill: #080b17; }

/* A faint stroke makes a halo, and costs far less to draw than a blur. */
.windows {
  fill: #232d52;
  stroke: #ffb75e;
  stroke-width: 4;
  stroke-linejoin: round;
  stroke-opacity: 0;
  transition: fill 1.2s, stroke-opacity 1.2s;
}

.near .windows { fill: #1a2242; }
.town .windows.lit { fill: #ffdf94; stroke-opacity: 0.2; }
.far .windows.lit { fill: #e0a95e; stroke-opacity: 0.12; }
.reflection { opacity: 0.2; }
.reflection .windows { stroke-width: 9; fill: transparent; }

.front {
  fill: color-mix(in srgb, var(--owner) 13%, #0a0e1d);
  stroke: color-mix(in srgb, var(--owner) 45%, #0a0e1d);
}

.flag { fill: var(--owner); stroke: var(--owner); }
.pane { fill: #070a14; transition: fill 1s; }
.pane.lit { fill: var(--owner); }

.sign {
  fill: var(--owner);
  font: 10px var(--font-heading);
  letter-spacing: 0.14em;
  text-anchor: middle;
  text-transform: uppercase;
}
