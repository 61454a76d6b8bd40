.handbook { width: min(46rem, 100vw - 1.5rem); max-width: none; }
h2 { margin: 0; font-size: 1.7rem; outline: none; }
dl { display: grid; grid-template-columns: 6.5rem 1fr; gap: 0.6rem 1rem; margin: 1rem 0; }
dt { font: 1.1rem/1.25 var(--font-heading); color: var(--brass); }
dd { grid-column: -2; margin: 0; font-size: 0.95rem; }

@media (max-width: 46rem) {
  dl { grid-template-columns: 1fr; gap: 0.3rem; }
}
