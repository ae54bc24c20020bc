/* The colors are a danfo's: yellow with black stripes, on dusty paper. */
:root {
  --yellow: #ffc20e;
  --ink: #1b1714;
  --paper: #f7efdc;
  --sheet: #fffcf4;
  --line: #ddcfae;
  --faint: #6b5f4e;
  --good: #17714a;
  --bad: #b3261e;
  --favor: #0b6470;
  --radius: 10px;
  --font-heading: "Avenir Next Condensed", "Roboto Condensed", "Arial Narrow", "Liberation Sans Narrow", sans-serif;
}

/* On a large screen, everything grows to fill it. */
html { font-size: max(1rem, min(1.05vw, 1.9vh)) }
body, .app { background: var(--paper); color: var(--ink) }
.app { min-height: 100dvh }
h1, h2, h3 { font-family: var(--font-heading); font-weight: 800; margin: 0 }
p { margin: 0 }
button.primary { background: var(--ink); color: var(--yellow); font-weight: 700 }

.temper-gentle { --temper: #1d6f4a; --temper-wash: #cfe8d2 }
.temper-chatty { --temper: #855500; --temper-wash: #ffe6a3 }
.temper-shy { --temper: #27508f; --temper-wash: #d3e2f5 }
.temper-proud { --temper: #6a3a86; --temper-wash: #e5d5f0 }
.temper-fiery { --temper: #a82a1c; --temper-wash: #fbd0c2 }

.temper { padding: 0 0.45rem; border-radius: 1rem; background: var(--temper-wash); color: var(--temper); font-size: 0.72rem; font-weight: 700 }
.good { color: var(--good) }
.bad { color: var(--bad) }

.sheet { display: grid; align-content: start; gap: 0.6rem; min-width: 0; padding: 0.9rem 1.1rem; border: 2px solid var(--ink); border-radius: 14px; background: var(--sheet) }
.sheet h3 { display: flex; justify-content: space-between; font-size: 1.15rem; text-transform: uppercase }
.aside { color: var(--faint); font-size: 0.85rem }
.faces { display: flex; align-items: center }
.faces .portrait { margin-right: -0.5rem; outline: 2px solid var(--sheet) }

.portrait {
  display: block;
  flex: none;
  width: var(--portrait, 3.5rem);
  height: var(--portrait, 3.5rem);
  border-radius: 50%;
  background: var(--temper-wash);
}

.denomination { font: 800 30px var(--font-heading) }
.notes { display: inline-flex; gap: 2px; vertical-align: middle }
.notes svg { width: var(--note-width, 2.9rem); height: auto }

@media (prefers-reduced-motion: reduce) {
  *, ::before, ::after { animation: none !important; transition: none !important }
}
