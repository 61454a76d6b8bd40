#lineage { min-height: 1.5em; margin: 0 0 0.5rem; color: #d5cdb8; }
.tree { display: block; width: 100%; user-select: none; }
.tree > g { transition: opacity 0.3s; }
.faded { opacity: 0.14; }

.rule { stroke: #1c2440; }
.mark { fill: var(--muted-foreground); font-size: 12px; text-anchor: middle; }
.descent { fill: none; stroke: var(--owner); opacity: 0.55; }

.idea { color: var(--ink); cursor: pointer; outline: none; }
.idea > circle { fill: var(--owner); stroke: var(--background); stroke-width: 2; }

.idea:hover > circle, .idea:focus-visible > circle, .idea[aria-pressed="true"] > circle {
  stroke: #fff;
  stroke-width: 3;
}

/* family_tree.stet spaces the words for these sizes of type. */
.idea text {
  fill: var(--foreground);
  stroke: var(--background);
  stroke-width: 4;
  stroke-linejoin: round;
  paint-order: stroke;
  font: 13px var(--font-heading);
  text-anchor: middle;
}

.idea.words-beside text { text-anchor: end; }

.copier circle { fill: none; stroke: var(--owner); stroke-width: 2; stroke-dasharray: 4 2; }
.idea .copier text { fill: var(--owner); font-size: 11px; font-style: italic; }
