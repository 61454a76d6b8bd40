/* A question keeps off the buttons that bring it up, so that one tap too many can't answer it.
   The room that it leaves for them is set in top_bar.css. */
.decision {
  inset-block: var(--room-above-question) var(--bottom-bar-room);
  width: min(52rem, 100vw - 1.5rem);
  max-width: none;
  max-height: calc(100% - var(--room-above-question) - var(--bottom-bar-room));
  padding: 1.5rem;
  border: 1px solid #6b5a2c;
  background: radial-gradient(circle at 50% 0, #3a3320, transparent 45%), var(--panel);
}

p { margin: 0; }

header {
  display: grid;
  justify-items: center;
  gap: 0.2rem;
  margin: 0;
  text-align: center;
  outline: none;
}

.halo {
  display: grid;
  place-items: center;
  width: 4rem;
  height: 4rem;
  margin-bottom: 0.4rem;
  border: 1px solid var(--brass);
  border-radius: 50%;
  color: var(--brass);
  animation: kindle 1.2s both;
}

.halo :global(svg) { width: 2.1rem; height: 2.1rem; stroke-width: 1.5; }

@keyframes kindle {
  from { box-shadow: 0 0 0 #f2c14e00; }
  30% { box-shadow: 0 0 70px 14px #f2c14eaa; }
  to { box-shadow: 0 0 26px #f2c14e55; }
}

.dateline {
  font-size: 0.78rem;
  letter-spacing: 0.14em;
  text-transform: uppercase;
  color: var(--brass);
}

header :global(.risk) { max-width: 40rem; margin-top: 0.5rem; }

h2 { margin: 0; font-size: 2.1rem; line-height: 1.1; }
.blurb { max-width: 34rem; font: italic 1.08rem/1.35 var(--font-heading); color: #d5cdb8; }

.choices {
  display: grid;
  grid-template-columns: repeat(auto-fit, minmax(13rem, 1fr));
  gap: 0.7rem;
  margin: 1.2rem 0 0.9rem;
}

.choice {
  display: grid;
  grid-template-rows: auto auto 1fr auto;
  gap: 0.25rem;
  padding: 0.9rem;
  border: 1px solid var(--border);
  border-radius: 10px;
  background: var(--background);
}

.choice.closed { grid-template-rows: auto 1fr auto; }

.yield { color: var(--muted-foreground); }
.yield strong { font: 1.8rem/1 var(--font-heading); color: var(--foreground); }
.parts { font-size: 0.82rem; color: var(--brass); }
.terms { margin: 0.3rem 0 0.6rem; font-size: 0.92rem; color: #d5cdb8; }
.choice button { background: var(--paper); color: var(--ink); }
.choice button:enabled:hover { background: var(--brass); }

.outlook { display: grid; gap: 0.15rem; margin: 0; font-size: 0.88rem; }
.outlook :global(div) { display: grid; grid-template-columns: 4.8rem 1fr; }
.outlook dt { color: var(--muted-foreground); font-weight: 400; }
.outlook dd { margin: 0; }
.reckoning { font-size: 0.88rem; text-align: center; }
.back { display: flex; margin: 0.5rem auto 0; }

@media (max-width: 46rem), (max-height: 30rem) {
  .decision { padding: 0.9rem; }
  .halo { display: none; }
  h2 { font-size: 1.6rem; }
  .blurb { font-size: 0.95rem; }
  .choices { gap: 0.4rem; margin: 0.6rem 0; }
  .choice { gap: 0.1rem; padding: 0.6rem; }
  .yield strong { font-size: 1.3rem; }
  .terms { margin: 0 0 0.3rem; font-size: 0.85rem; }
}
