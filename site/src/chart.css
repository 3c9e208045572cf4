.chart { display: grid; grid-template-columns: 2.6rem 1fr; align-items: center; }
.chart b { color: var(--color); font-size: 0.85rem; }
.chart svg { display: block; width: 100%; height: auto; }
.playhead { fill: #ffffff22; }

.legend {
  display: flex;
  flex-wrap: wrap;
  gap: 0.25rem 1.1rem;
  margin: 0.7rem 0 0 2.6rem;
  padding: 0;
  color: var(--dim);
  font-size: 0.85rem;
}

.legend li { display: flex; align-items: center; gap: 0.35rem; margin: 0; --color: var(--ember); }
.legend svg { width: 1.25rem; height: 1.25rem; }
