.rights { display: grid; gap: 0.35rem; font-size: 0.87rem; }
p { margin: 0; }

ul { display: flex; gap: 2px; margin: 0; padding: 0; list-style: none; }

li {
  flex-basis: 0;
  margin: 0;
  padding: 0.2rem 0.4rem;
  border-top: 4px solid var(--owner);
  background: color-mix(in srgb, var(--owner) 14%, transparent);
  color: var(--owner);
  font-size: 0.8rem;
}

strong { display: block; color: var(--foreground); }

.deals { display: flex; flex-wrap: wrap; gap: 0.35rem; }
.deals button { flex: auto; }
