@import "stet/look";

@palette { color: #f2c14e; gray: cool }

/* The page is always a night scene, lit by brass and paper. */
:root, .dark {
  color-scheme: dark;
  --font-heading: "Iowan Old Style", "Palatino Linotype", Palatino, Georgia, "Liberation Serif", serif;
  --font-size: 15px;
  --radius: 7px;
  --background: #0c101d;
  --foreground: #f1ead8;
  --muted-foreground: #a3abc2;
  --border: #29314a;
  --card: #151b2e;
  --popover: #151b2e;
  --panel: #151b2e;
  --paper: #f4e9cd;
  --ink: #261b0a;
  --brass: #f2c14e;
  --copper: #f0a070;
}

[data-owner="you"] { --owner: #f2c14e; }
[data-owner="quill"] { --owner: #7db8ff; }
[data-owner="thorne"] { --owner: #f58497; }
[data-owner="bellamy"] { --owner: #8fd97f; }
[data-owner="voss"] { --owner: #c9a2ff; }
[data-owner="okoro"] { --owner: #52dcd4; }

h1, h2, h3 { font-weight: 500; letter-spacing: 0; }

@media (prefers-reduced-motion: reduce) {
  *, ::before, ::after { animation: none !important; transition: none !important; }
}
