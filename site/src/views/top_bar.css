/* Next year and Skip ahead stay on the screen, in a top bar of one or two rows, or in a phone's
   bottom bar. The rest of the page keeps clear of them by the sizes below, which aren't measured. So
   if you change a bar's height or the width at which it wraps, change these too. tapping.tests,
   choosing.tests and chart_frame.tests measure the result. */
:global(:root) {
  /* Each of these holds its bar, and a finger's breadth more. */
  --room-for-one-row: 4.5rem;
  --room-for-two-rows: 7.5rem;
  --room-for-no-bar: 0.75rem;

  /* What the card keeps clear at each edge of the screen. A question has its own room above. */
  --top-bar-room: var(--room-for-two-rows);
  --bottom-bar-room: var(--room-for-no-bar);
  --room-above-question: var(--top-bar-room);

  /* These allow for the tallest top bar and for the bottom bar, whether or not they're showing. */
  --room-around-chart-item: 7rem 4rem;
  --room-below-desk: var(--room-for-one-row);
}

/* From this width the bar seldom wraps, and a laptop has no height to spare. If it did wrap, only a
   question's header would lie over it. */
@media (width > 79rem) {
  :global(:root) { --room-above-question: var(--room-for-one-row); }
}

/* From this width it never wraps, however long its figures are. */
@media (width > 84rem) {
  :global(:root) { --top-bar-room: var(--room-for-one-row); }
}

.top-bar {
  position: sticky;
  top: 0;
  z-index: 5;
  display: flex;
  flex-wrap: wrap;
  align-items: center;
  gap: 0.4rem 1.3rem;
  padding: 0.45rem 1.2rem;
  background: var(--background);
  border-bottom: 1px solid var(--border);
}

h1 { margin: 0; font-size: 1.35rem; font-style: italic; color: var(--brass); white-space: nowrap; }

.date { display: flex; align-items: baseline; gap: 0.5rem; margin: 0; white-space: nowrap; }
.date strong { font: 1.9rem/1 var(--font-heading); font-variant-numeric: lining-nums; }

.purse { display: flex; gap: 1.3rem; margin: 0 auto 0 0; white-space: nowrap; }
.purse dt { font-size: 0.75rem; font-weight: 400; color: var(--muted-foreground); }
.purse dd { margin: 0; font: 1.25rem/1.1 var(--font-heading); font-variant-numeric: lining-nums; }

.tools { display: flex; gap: 0.2rem; }
.turn { display: flex; gap: 0.5rem; }

@media (max-width: 79rem) {
  h1 { position: absolute; clip-path: inset(50%); }
}

/* On a phone the figures scroll away, and the buttons that move time on stay under the thumb. */
@media (max-width: 46rem) {
  :global(:root) {
    --top-bar-room: var(--room-for-no-bar);
    --bottom-bar-room: var(--room-for-one-row);
  }

  .top-bar {
    position: static;
    justify-content: space-between;
    padding-inline: 0.7rem;
    column-gap: 0.4rem;
  }

  .tools button { padding-inline: 0.5rem; }
  .purse { order: 1; width: 100%; justify-content: space-between; gap: 0.5rem; }

  .turn {
    position: fixed;
    inset: auto 0 0;
    z-index: 5;
    padding: 0.5rem 0.7rem;
    border-top: 1px solid var(--border);
    background: var(--background);
  }

  .turn button { flex: 1; padding-inline: 0.4rem; }
  .turn.idle { display: none; }
}
