.songbook { width: 46rem; }
header p { margin: 0; color: var(--ember); }

ul {
  display: grid;
  grid-template-columns: repeat(auto-fit, minmax(max(5.4rem, 17%), 1fr));
  gap: 0.4rem;
  margin: 0.4rem 0 1rem;
  padding: 0;
  list-style: none;
}

ul:last-child { margin-bottom: 0; }
li { display: grid; margin: 0; }

a {
  display: grid;
  justify-items: center;
  gap: 0.25rem;
  padding: 0.6rem 0.2rem;
  border: 1px solid transparent;
  border-radius: var(--radius);
  color: var(--ink);
  font-weight: 600;
  text-align: center;
  text-decoration: none;
}

a:hover { background: var(--line); }
a.is-open { border-color: var(--ember); }

svg { width: min(5.6rem, 85%); height: auto; }
.disc { fill: var(--night); }
.track { fill: none; stroke: var(--line); stroke-width: 0.7; }
.hit { fill: var(--color); }
