@media (max-width: 46rem) {
  .frame { width: 100%; height: 120vw; max-height: 75dvh; }

  /* This keeps the chart's last row clear of the zoom buttons. */
  .frame :global(svg[data-chart]) { padding-bottom: 1.1rem; }
}
