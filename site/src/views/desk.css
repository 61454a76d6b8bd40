/* The web and the other papers are on the left of the desk, and the selected card on the right. */
.desk {
  display: grid;
  grid-template-columns: minmax(0, 1fr) 23.5rem;
  grid-template-rows: auto 1fr;
  gap: 0.4rem 1rem;
  align-items: start;
  max-width: 110rem;
  margin: 0 auto;
  padding: 0.5rem 1.2rem 1.2rem;
}

.desk > aside { grid-row: span 2; display: grid; gap: 0.6rem; }

.desk > aside > :global(section) {
  padding: 0.8rem 1rem;
  border: 1px solid var(--border);
  border-radius: 10px;
  background: var(--panel);
}

.papers { display: grid; grid-template-columns: minmax(0, 1fr); gap: 0.4rem; }
.papers :global([role="tabpanel"]) { margin: 0; padding: 0; }

/* The web has room for these under the wire, where they cover no card. */
.papers :global(.zoomable-buttons) { inset: auto auto 0.8rem 0; }

/* The card goes below the papers. `is_stacked` in desk.stet has the same width. */
@media (max-width: 66rem) {
  .desk {
    grid-template-columns: minmax(0, 1fr);
    grid-template-rows: none;
    gap: 0.6rem;
    padding: 0.3rem 0.7rem var(--room-below-desk);
  }

  .desk > aside {
    grid-row: auto;
    grid-template-columns: repeat(auto-fit, minmax(min(20rem, 100%), 1fr));
    align-items: start;
  }
}
