/* What Tab reaches is measured and scrolled to at once, so the chart can't still be gliding. */
.frame :global(.zoomable-picture:has(:focus-visible)) { transition: none; }

/* That scroll keeps it clear of the top bar, and of a phone's bottom bar (see top_bar.css). */
.frame :global([data-chart] [tabindex]) { scroll-margin-block: var(--room-around-chart-item); }

@media (max-width: 46rem) {
  .frame { width: 100%; height: 120vw; max-height: 75dvh; }

  /* This keeps the chart's last row clear of the zoom buttons. */
  .frame :global(svg[data-chart]) { padding-bottom: 1.1rem; }
}
