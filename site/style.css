@import "stet/look";

@palette { color: #ffb347 }

:root {
  --night: #130f1f;
  --raised: #1f1930;
  --line: #372e4d;
  --faint: #6d6288;
  --dim: #b3a8c9;
  --ink: #fbf3e4;
  --ember: #ffb347;
  --radius: 0.7rem;
  --font-heading: "Iowan Old Style", "Palatino Linotype", Georgia, serif;
}

/* It's always night round the fire, so the look takes its colors from the ones above. */
:root, .dark {
  --background: var(--night);
  --foreground: var(--ink);
  --card: var(--raised);
  --popover: var(--raised);
  --secondary: var(--line);
  --muted: var(--line);
  --muted-foreground: var(--dim);
  --accent: var(--line);
  --border: var(--line);
  --primary: var(--ember);
  --primary-foreground: var(--night);
}

dialog { max-width: calc(100vw - 1.5rem); }
dialog > header { display: flex; align-items: center; gap: 1rem; margin-bottom: 0.8rem; }
dialog h2 { margin: 0 auto 0 0; font: 700 1.7rem var(--font-heading); }

.eyebrow {
  margin: 0;
  color: var(--dim);
  font: 700 0.75rem var(--font-sans);
  letter-spacing: 0.1em;
  text-transform: uppercase;
}

/* The puzzle and the jam each have a brief and a panel, which share these styles. */
.brief { grid-area: brief; margin-bottom: 1rem; }
.brief header { display: flex; align-items: center; justify-content: space-between; }
.brief h2 { margin: 0.1rem 0 0.3rem; font: 700 2.6rem/1.1 var(--font-heading); }
.tip { min-height: 2lh; margin: 0; color: var(--dim); font-size: 1rem; }
.panel { grid-area: panel; display: grid; gap: 1.1rem; align-content: start; }

.box {
  display: grid;
  gap: 0.6rem;
  padding: 1rem;
  border: 1px solid var(--line);
  border-radius: 1rem;
  background: var(--raised);
}

.controls { display: flex; flex-wrap: wrap; gap: 0.5rem; }
.controls > * { flex: 1; min-height: 2.6rem; padding-inline: 0.5rem; white-space: nowrap; }

/* The stripes are the bar's four beats. */
.beats { background: repeating-linear-gradient(to right, #ffffff12 0 25%, #ffffff06 0 50%); }

/* The narrow layout. src/app.css lists the layouts. */
@media (width <= 56rem) {
  .brief { margin-bottom: 0.4rem; }
  .brief h2 { font-size: 1.7rem; }
  .tip { font-size: 0.9rem; }
  .box { gap: 0.3rem; padding: 0.7rem; }
}

/* Whatever belongs to a drummer has their name as a class, and takes its colors from here. */
.ada { --color: #ff7a6b; --skin: #a8683f; --hair: #120a12; }
.bo { --color: #ffc24b; --skin: #f0c39b; --hair: #4a2c1c; }
.cleo { --color: #a5e06b; --skin: #e8b88a; --hair: #100d1a; }
.dev { --color: #4fd8cf; --skin: #c48a58; --hair: #170f14; }
.esi { --color: #84aaff; --skin: #96593a; --hair: #120a12; }
.finn { --color: #e896f5; --skin: #f8d3b8; --hair: #c9622c; }

@media (prefers-reduced-motion: reduce) {
  * { animation: none !important; transition: none !important; }
}
