.risk { margin: 0; font-size: 0.92rem; color: var(--muted-foreground); }
.risk.threatened { color: var(--copper); }
