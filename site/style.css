@import "stet/look";

@palette { color: #0f6b70; gray: warm }

:root {
  --font-heading: "Iowan Old Style", "Palatino Linotype", Palatino, Georgia, serif;
  --radius: 10px;
  --secondary: light-dark(#f6ead0, #2b2a22);
  --river: #0d4f57;
  --paper: #fffaee;
  --straw: #f6ead0;
  --line: #e2d2ae;
  --ink: #2b2a22;
  --faded: #6b6350;
  --gold: #fbbf2d;
  --yes: #14795a;
  --no: #bd4326;
  --plan-paper: #edf5fd;
  --pencil: #2a5a9a;
  --faded-bar: #e4dfd0;
  --open-bar: #7fb3c4;
  --yes-bar: #1b8a68;
  --no-bar: #f3a183;
}

main { min-height: 100dvh; background: var(--river); color: var(--ink); outline: none }

.fruit-icon { width: 1.5em; height: 1.5em; flex: none; vertical-align: middle }

@media (width >= 108rem) and (height >= 56rem) {
  :root { font-size: 122% }
}

@media (prefers-reduced-motion: reduce) {
  *, ::before, ::after { animation: none !important; transition: none !important }
}

.panel {
  display: flex;
  flex-direction: column;
  gap: 0.6rem;
  min-width: 0;
  padding: 0.9rem 1rem 1rem;
  border-radius: 1rem;
  background: var(--paper);
  box-shadow: 0 6px 20px #03282d66;
}

.panel > header { display: flex; align-items: center; justify-content: space-between; gap: 0.5rem }
h2 { margin: 0; font-family: var(--font-heading); font-size: 1.4rem; line-height: 1.75rem }
h3 { margin: 0; color: var(--faded); font: 700 0.72rem var(--font-sans); letter-spacing: 0.07em; text-transform: uppercase }

dialog { background: var(--paper); color: var(--ink) }
dialog > h2 { margin-bottom: 0.5rem }
dialog > footer { display: flex; flex-wrap: wrap; justify-content: end; gap: 0.5rem }
