@import "stet/look";

@palette { color: #f2c14e; gray: cool }

/* The page is always a night scene, lit by brass and paper. */
:root {
  --font-heading: "Iowan Old Style", "Palatino Linotype", Palatino, Georgia, "Liberation Serif", serif;
  --font-size: 15px;
  --radius: 7px;
  --panel: #151b2e;
  --paper: #f4e9cd;
  --ink: #261b0a;
  --brass: #f2c14e;
  --copper: #f0a070;
}

:root:has(.game), .game {
  --background: #0c101d;
  --foreground: #f1ead8;
  --muted: #1d2540;
  --muted-foreground: #a3abc2;
  --secondary: #252e4b;
  --accent: #252e4b;
  --border: #29314a;
  --card: var(--panel);
  --popover: var(--panel);
}

[data-owner="you"] { --owner: #f2c14e; }
[data-owner="quill"] { --owner: #7db8ff; }
[data-owner="thorne"] { --owner: #f58497; }
[data-owner="bellamy"] { --owner: #8fd97f; }
[data-owner="voss"] { --owner: #c9a2ff; }
[data-owner="okoro"] { --owner: #52dcd4; }

small { color: var(--muted-foreground); }
h1, h2, h3 { font-family: var(--font-heading); font-weight: 500; letter-spacing: 0; }

/* The window onto the town crops the sky, and on a narrow screen the outskirts. */
.window { position: relative; height: max(8rem, 14.2vw); }

.footnote { margin: 0.5rem 0; font-size: 0.85rem; color: var(--muted-foreground); }

/* A row of a few labelled numbers. */
.figures { display: flex; gap: 0.4rem; margin: 0; }

.figures > div {
  flex: 1;
  padding: 0.35rem 0.55rem;
  border-radius: var(--radius);
  background: var(--background);
}

.figures dt {
  font-size: 0.75rem;
  font-weight: 400;
  color: var(--muted-foreground);
  white-space: nowrap;
}

.figures dd { margin: 0; font: 1.2rem/1.2 var(--font-heading); font-variant-numeric: lining-nums; }

@media (prefers-reduced-motion: reduce) {
  *, ::before, ::after { animation: none !important; transition: none !important; }
}
