.top-bar { position: sticky; top: 0; z-index: 5; display: flex; align-items: center; gap: 0.4rem 2rem; padding: 0.45rem 1.2rem; background: var(--background); border-bottom: 1px solid var(--border); }
h1 { margin: 0; font-size: 1.35rem; font-style: italic; color: var(--brass); white-space: nowrap; }

.date { display: flex; align-items: baseline; gap: 0.5rem; margin: 0; white-space: nowrap; }
.date strong { font: 1.9rem/1 var(--font-heading); font-variant-numeric: lining-nums; }

.purse { display: flex; gap: 1.6rem; margin: 0 auto 0 0; white-space: nowrap; }
.purse dt { font-size: 0.75rem; font-weight: 400; color: var(--muted-foreground); }
.purse dd { margin: 0; font: 1.25rem/1.1 var(--font-heading); font-variant-numeric: lining-nums; }

.tools, .turn { display: flex; gap: 0.5rem; }
