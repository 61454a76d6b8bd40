.invention {
  display: grid;
  gap: 0.6rem;
  align-content: start;
  outline: none;
}

/* Choosing an invention scrolls to these, and stops clear of the bars (see top_bar.css). */
.invention, h2 { scroll-margin-block: var(--top-bar-room) var(--bottom-bar-room); }

p, dl { margin: 0; }

header { display: grid; grid-template-columns: auto 1fr; column-gap: 0.7rem; align-items: center; }

header :global(svg) {
  grid-row: span 2;
  width: 2.1rem;
  height: 2.1rem;
  color: var(--brass);
  stroke-width: 1.5;
}

h2 { margin: 0; font-size: 1.4rem; line-height: 1.15; }

.blurb { font: italic 1rem/1.35 var(--font-heading); color: #d5cdb8; }
.story { padding-left: 0.6rem; border-left: 3px solid var(--owner); font-size: 0.92rem; }
#coming-out, #copy-gain { font-size: 0.92rem; }
.heading, .licence, .obstacle { font-size: 0.85rem; color: var(--muted-foreground); }
.obstacle { color: var(--copper); }

.links { display: grid; grid-template-columns: auto 1fr; gap: 0.3rem 0.7rem; font-size: 0.87rem; }
.links dt { color: var(--muted-foreground); font-weight: 400; }
.links dd { display: flex; flex-wrap: wrap; gap: 0 0.75rem; margin: 0; }

.links button {
  color: var(--foreground);
  font-weight: 400;
  text-align: start;
  text-decoration: underline #5a6485;
  text-underline-offset: 3px;
}
