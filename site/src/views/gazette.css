.gazette {
  display: grid;
  grid-template-columns: 11rem 1fr;
  gap: 0.4rem 1rem;
  padding: 0.6rem 0.3rem 0.6rem 1rem;
  border: 1px solid var(--border);
  border-radius: 10px;
  background: var(--panel);
}

header { text-align: center; }

h2 {
  margin: 0;
  padding: 0.15rem 0;
  border-block: 3px double #59628a;
  font-size: 1.3rem;
  font-variant: small-caps;
}

.craze { margin: 0.5rem 0 0; font: italic 0.95rem/1.25 var(--font-heading); color: var(--copper); }

ol {
  height: 8.4rem;
  margin: 0;
  padding: 0;
  overflow-y: auto;
  list-style: none;
  font: 1rem/1.4 var(--font-heading);
  color: #d5cdb8;
}

li { display: grid; grid-template-columns: 2.8rem 1fr; margin: 0; }
b { font-weight: 400; color: var(--muted-foreground); }
.yours span { color: var(--brass); }

@media (max-width: 46rem) {
  .gazette { grid-template-columns: 1fr; padding-right: 1rem; }
  ol { height: auto; max-height: 14rem; }
}
