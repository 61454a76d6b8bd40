.title {
  display: grid;
  grid-template-columns: minmax(0, 1.25fr) minmax(0, 1fr);
  gap: 1rem 3rem;
  align-items: center;
  max-width: 70rem;
  min-height: calc(100dvh - max(8rem, 14.2vw));
  margin: 0 auto;
  padding: 1.5rem 1.5rem 0.5rem;
}

.pitch { display: grid; gap: 0.85rem; }
p { margin: 0; }

.dateline {
  font-size: 0.82rem;
  letter-spacing: 0.16em;
  text-transform: uppercase;
  color: var(--copper);
}

h1 {
  margin: 0;
  font-size: clamp(2.4rem, 5vw, 4.3rem);
  font-style: italic;
  line-height: 1;
  color: var(--brass);
}

.lede { font: 1.3rem/1.4 var(--font-heading); }
.goal { font: italic 1.15rem var(--font-heading); color: #d5cdb8; }

ul { display: grid; gap: 0.4rem; margin: 0; padding: 0; list-style: none; color: #d5cdb8; }
li { display: flex; gap: 0.7rem; align-items: center; margin: 0; }
li :global(svg) { flex: none; width: 1.2rem; height: 1.2rem; color: var(--brass); }
b { color: var(--foreground); }

#lost {
  padding: 0.55rem 0.8rem;
  border-left: 3px solid var(--copper);
  background: var(--panel);
}

form { display: flex; flex-flow: row wrap; gap: 0.6rem; align-items: end; margin-top: 0.3rem; }
form button { align-self: end; }
label { width: 7.5rem; }

.window { mask-image: linear-gradient(transparent, #000 45%); }

@media (max-width: 46rem) {
  .title { grid-template-columns: minmax(0, 1fr); }
  .title > :global(svg) { order: -1; height: 11rem; }
}
