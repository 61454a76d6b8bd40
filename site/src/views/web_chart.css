.web { display: block; width: 100%; user-select: none; }

.lead { fill: none; stroke: #39425c; stroke-width: 1.2; transition: stroke 0.4s; }
.lead.used { stroke: var(--owner); stroke-width: 1.8; opacity: 0.75; }

.lead.chosen {
  stroke: var(--foreground);
  stroke-width: 2.2;
  stroke-dasharray: 6 3;
  opacity: 1;
  animation: current 0.7s linear infinite;
}

@keyframes current { to { stroke-dashoffset: -9; } }

.node { color: var(--owner); cursor: pointer; outline: none; }

.plate {
  fill: color-mix(in srgb, var(--owner) 17%, var(--panel));
  stroke: color-mix(in srgb, var(--owner) 65%, var(--panel));
  transition: fill 0.4s, stroke 0.4s;
}

.name { fill: var(--foreground); font: 15px var(--font-heading); }
.caption { fill: currentColor; font-size: 12px; }

.node[data-standing="locked"] { color: #8690aa; }
.node[data-standing="locked"] .plate { fill: var(--background); stroke: #2a3249; }
.node[data-standing="locked"] .name { fill: #8f99b3; }
.node[data-standing="open"] { color: #cfc6b0; }
.node[data-standing="open"] .plate { fill: var(--panel); stroke: #a39b87; }
.node[data-standing="ready"] { color: #4a3410; }

.node[data-standing="ready"] .plate {
  fill: var(--paper);
  stroke: #fff;
  filter: drop-shadow(0 0 6px #ffe2a066);
}

.node[data-standing="ready"] .name { fill: var(--ink); }

.node[data-standing="underway"] .plate {
  fill: var(--panel);
  stroke: var(--owner);
  stroke-dasharray: 5 4;
}

.node:hover .plate { stroke-width: 2; }

.node[aria-pressed="true"] .plate {
  stroke: var(--brass);
  stroke-width: 3;
  filter: drop-shadow(0 0 7px #f2c14e99);
}

.node:focus-visible .plate { stroke: #fff; stroke-width: 4; }

.tag { pointer-events: none; }
.tag rect { fill: var(--copper); }
.tag text { fill: #1d0e04; font-size: 11px; font-weight: 600; text-anchor: middle; }

.mark rect { fill: var(--owner); }
.mark.at-risk rect { fill: #ff7a5c; }
.mark.can-copy rect { fill: var(--paper); }
.mark text { fill: var(--ink); font-size: 11px; font-weight: 600; text-anchor: middle; }
