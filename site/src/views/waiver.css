p { margin: 0; font-size: 0.87rem; }
.others { font-size: 0.85rem; color: var(--muted-foreground); }

.offer { display: flex; flex-wrap: wrap; gap: 0.35rem 0.7rem; align-items: center; }
.offer p { flex: 1 1 8rem; }
