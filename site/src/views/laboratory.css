.laboratory { display: grid; gap: 0.45rem; }

header {
  display: flex;
  flex-wrap: wrap;
  align-items: baseline;
  justify-content: space-between;
  column-gap: 0.5rem;
}

h2 { margin: 0; font-size: 1.1rem; }

.benches { display: grid; gap: 0.3rem; margin: 0; padding: 0; list-style: none; font-size: 0.9rem; }
.benches li { margin: 0; }

.busy {
  display: grid;
  grid-template-columns: auto 1fr 4rem auto;
  gap: 0.5rem;
  align-items: center;
}

.busy :global(svg) { width: 1.1rem; height: 1.1rem; color: var(--brass); }
.busy progress { width: 100%; }

.free {
  padding: 0.25rem 0.6rem;
  border: 1px dashed #4a5474;
  border-radius: var(--radius);
  color: var(--muted-foreground);
}

.free.wasted { border-color: var(--paper); color: var(--paper); }

.threats { margin: 0; padding: 0; list-style: none; font-size: 0.87rem; }
.threats li { display: flex; flex-wrap: wrap; justify-content: space-between; column-gap: 0.5rem; margin: 0; }
.threats span { color: var(--copper); }

.threats button {
  color: var(--foreground);
  font-weight: 400;
  text-decoration: underline #5a6485;
  text-underline-offset: 3px;
}

#expand { flex-wrap: wrap; justify-content: space-between; row-gap: 0; height: auto; }
