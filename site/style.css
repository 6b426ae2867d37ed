@import "stet/look";

@palette { color: #0f6b70; gray: warm }

:root {
  --font-heading: "Iowan Old Style", "Palatino Linotype", Palatino, Georgia, serif;
  --radius: 10px;
  --river: #0d4f57;
  --paper: #fffaee;
  --straw: #f6ead0;
  --line: #e2d2ae;
  --ink: #2b2a22;
  --faded: #6b6350;
  --gold: #fbbf2d;
  --yes: #14795a;
  --no: #bd4326;
  --yes-bar: #1b8a68;
  --no-bar: #f3a183;
}

main { min-height: 100dvh; background: var(--river); color: var(--ink) }

.fruit-icon { width: 1.5em; height: 1.5em; flex: none; vertical-align: middle }

@media (prefers-reduced-motion: reduce) {
  *, ::before, ::after { animation: none !important; transition: none !important }
}
