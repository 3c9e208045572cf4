[role="alert"] { margin: 0 0 0.8rem; color: var(--ember); }

.tally { transition: border-color 0.5s, box-shadow 0.5s; }
.tally.is-won { border-color: var(--ember); box-shadow: 0 0 2rem #ffb34730; }

dl { display: flex; gap: 2rem; margin: 0; }
dl > div { display: block; }
dl > :last-child { margin-left: auto; text-align: right; }
dd { margin: 0; font: 700 1.8rem/1.25 var(--font-sans); }

/* It keeps its height whatever it says, so that the buttons below it stay still. */
[role="status"] { display: grid; align-items: center; min-height: 3lh; }
[role="status"] p { margin: 0; }
[role="status"] b { color: var(--color, var(--ember)); }

.verdict { display: flex; align-items: center; gap: 0.8rem; --star-size: 2rem; }
.verdict strong { display: block; color: var(--ember); font-size: 1.15rem; }

.target header { display: flex; align-items: center; gap: 0.4rem; margin-bottom: 0.6rem; }
.target h3 { margin-right: auto; }

/* The narrow layout. */
@media (width <= 56rem) {
  dd { font-size: 1.4rem; }
}
