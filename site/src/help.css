.help { width: 36rem; }
p { margin: 0 0 0.9rem; color: var(--ink); }

.example {
  display: grid;
  grid-template-columns: max-content minmax(0, 15rem);
  gap: 0.1rem 1rem;
  align-items: center;
  justify-content: center;
  margin: 0 0 0.9rem;
  padding: 0.7rem;
  border-radius: var(--radius);
  background: var(--night);
  color: var(--dim);
  text-align: right;
}

circle { fill: var(--faint); }
.hit { fill: var(--color); }

.keys { display: grid; grid-template-columns: 1fr 1fr; gap: 0 2rem; margin-top: 0.4rem; }
