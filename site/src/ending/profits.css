.segmented { flex-wrap: wrap; max-width: 100%; height: auto; }
.exchanges { display: grid; gap: 0.45rem; margin: 0.8rem 0; }

.exchange {
  display: grid;
  grid-template-columns: minmax(0, 1fr) 5rem minmax(0, 1fr);
  align-items: start;
}

.totals p { display: block; margin: 0; color: var(--muted-foreground); }
.totals strong { font: 1.5rem var(--font-heading); color: var(--foreground); }

/* A figure with no room beside its bar goes under it, so that no bar is squeezed out of scale. */
.given, .gained { display: flex; flex-wrap: wrap; align-items: center; }
.given { flex-direction: row-reverse; text-align: end; }
.other { font: 1.1rem/1.5rem var(--font-heading); color: var(--owner); text-align: center; }
.sum { padding: 0 0.5rem; font-size: 0.9rem; line-height: 1.5rem; }

i { height: 1.5rem; }
[data-kind="royalties"] { background: var(--owner); }

[data-kind="orders"] {
  background: repeating-linear-gradient(135deg, var(--owner) 0 3px, color-mix(in srgb, var(--owner) 35%, transparent) 3px 6px);
}

[data-kind="sales"] { background: color-mix(in srgb, var(--owner) 38%, transparent); }

[data-kind="quarters"] {
  background: repeating-conic-gradient(var(--foreground) 0 25%, color-mix(in srgb, var(--owner) 55%, transparent) 0 50%) 0 0 / 6px 6px;
}

.kinds {
  --owner: #d5cdb8;
  display: flex;
  flex-wrap: wrap;
  justify-content: center;
  gap: 0.2rem 1.5rem;
  margin: 0;
  font-size: 0.85rem;
  color: var(--muted-foreground);
}

.kinds i { display: inline-block; width: 1.2rem; height: 0.75rem; margin-right: 0.4rem; }

@media (max-width: 46rem) {
  .segmented button { padding-inline: 0.45rem; }
  .sum { flex-basis: 100%; padding: 0; }
}
