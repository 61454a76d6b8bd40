.panorama { position: relative; padding-top: 2.5rem; background: #0a0f24; }

.view {
  height: max(13rem, 100vw * 300 / 1440);
  mask-image: linear-gradient(transparent, #000 25%);
}

hgroup {
  position: absolute;
  inset: 1.2rem 1rem auto;
  text-align: center;
  text-shadow: 0 2px 14px #0a0f24;
  outline: none;
  scroll-margin-top: 10rem;
}

hgroup p { margin: 0; font: italic 1.1rem var(--font-heading); color: #d5cdb8; }
hgroup h2 { margin: 0; font-size: clamp(1.7rem, 3.6vw, 3.2rem); line-height: 1.1; color: #ffe9b0; }

.ending {
  display: grid;
  grid-template-columns: minmax(0, 1fr);
  gap: 1.4rem;
  max-width: 92rem;
  margin: 0 auto;
  padding: 0.4rem 1.2rem 1.5rem;
}

.years {
  display: flex;
  flex-wrap: wrap;
  align-items: center;
  justify-content: center;
  gap: 0.2rem 1rem;
  font-weight: 400;
}

.years span { width: 12.5rem; color: var(--muted-foreground); white-space: nowrap; }
.years input { width: min(30rem, 100%); }

.honours {
  display: grid;
  grid-template-columns: repeat(auto-fit, minmax(18rem, 1fr));
  gap: 0.8rem;
  margin: 0;
  padding: 0;
  list-style: none;
}

.honours li {
  display: grid;
  grid-template-columns: auto 1fr;
  gap: 0 0.9rem;
  align-content: center;
  margin: 0;
  padding: 0.8rem 1rem;
  border: 1px solid var(--border);
  border-radius: 10px;
  background: var(--panel);
}

.honours li.won { border-color: #8a7233; }
.honours h3 { margin: 0; font-size: 1.2rem; }
.honours p { margin: 0; font-size: 0.9rem; color: var(--muted-foreground); }

.medal {
  grid-row: span 2;
  align-self: center;
  display: grid;
  place-items: center;
  width: 3rem;
  height: 3rem;
  border: 1px dashed #59628a;
  border-radius: 50%;
  color: #8690aa;
}

.won .medal {
  border: 0;
  background: radial-gradient(circle at 35% 30%, #ffe9b0, #d9a229);
  color: var(--ink);
  box-shadow: 0 0 20px #f2c14e55;
}

section > header {
  display: flex;
  flex-wrap: wrap;
  align-items: baseline;
  gap: 0.1rem 1rem;
  margin-bottom: 0.2rem;
}

section h2 { margin: 0 auto 0 0; font-size: 1.7rem; }
.key { font-size: 0.9rem; color: var(--owner); }
.key::before { content: "● "; }
