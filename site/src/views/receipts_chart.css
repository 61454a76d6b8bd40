[data-source="trade"] { --source: #66719a; }
[data-source="lectures"] { --source: #f4e9cd; }
[data-source="products"] { --source: #f2c14e; }
[data-source="patents"] { --source: #e0763c; }
[data-source="quarters"] { --source: #6fc3a5; }

.receipts { margin: 0.4rem 0; }

figcaption {
  display: flex;
  flex-wrap: wrap;
  align-items: baseline;
  gap: 0.1rem 1.1rem;
  margin-bottom: 0.3rem;
  font-size: 0.85rem;
}

h3 { margin: 0 auto 0 0; font-size: 1.1rem; color: var(--foreground); }

.key::before {
  content: "";
  display: inline-block;
  width: 0.65rem;
  height: 0.65rem;
  margin-right: 0.35rem;
  background: var(--source);
}

svg { display: block; width: 100%; }
rect { fill: var(--source); }
text { fill: var(--muted-foreground); font-size: 12px; }
.rule { stroke: var(--border); }
.amount { text-anchor: end; }
.year { text-anchor: middle; }
