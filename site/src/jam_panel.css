/* app.css moves the names above the rows on a phone. */
.squares { display: grid; grid-template-columns: 3.8rem 1fr; align-items: center; }
.squares b, .habits b { color: var(--color); font-size: 0.85rem; line-height: 1.15; }
.squares small { color: var(--dim); font-size: 0.7rem; font-weight: 400; line-height: 1.15; }

.lock {
  display: flex;
  flex-wrap: wrap;
  align-items: center;
  align-content: center;
  justify-content: start;
  gap: 0;
  height: 2.25rem;
  min-height: 0;
  padding: 0;
  border-radius: 0.35rem;
  text-align: start;
  cursor: pointer;
  touch-action: manipulation;
}

.lock b { width: 2.2rem; }

.padlock {
  width: 1.25rem;
  height: 1.1rem;
  padding: 0.1rem;
  border-radius: 0.3rem;
  color: var(--dim);
}

.lock[aria-pressed="true"] .padlock { background: var(--color); color: var(--night); }

@media (hover: hover) {
  .lock[aria-pressed="false"]:hover .padlock { background: #ffffff38; color: var(--ink); }
}

.beats { display: flex; gap: 3px; padding: 3px 1.5px; }

.beats button {
  flex: 1;
  min-width: 0;
  height: 2rem;
  min-height: 0;
  padding: 0;
  border-radius: 0.35rem;
  background: #ffffff14;
  cursor: pointer;
  touch-action: manipulation;
}

.beats button:hover, .beats .is-now { background: #ffffff38; }
.beats button[aria-pressed="true"] { background: var(--color); }
.beats .is-now[aria-pressed="true"] { background: var(--ink); }

.habits {
  display: grid;
  grid-template-columns: repeat(auto-fit, minmax(8.4rem, 1fr));
  gap: 0.3rem 0.7rem;
}

.habits header {
  grid-column: 1 / -1;
  display: flex;
  align-items: center;
  justify-content: space-between;
}

.habits label { display: flex; align-items: center; gap: 0.2rem; }
.habits b { flex: 0 0 2rem; }
.habits select { flex: 1; min-width: 0; }

/* In the wide layout, the whole jam has to fit a window that's 800 pixels high. */
@media (width > 56rem) {
  .panel { gap: 0.75rem; }
  .tempo { display: flex; align-items: center; justify-content: space-between; }
  .tempo input { width: 65%; }
}
