.outline { fill: none; stroke: none; stroke-width: 2.2; }
.right .outline, .missing .outline { stroke: var(--color); }
.missing .outline { stroke: var(--ink); }

.fill { fill: var(--color); transition: scale 0.25s, fill 0.25s; }
.rest .fill, .missing .fill { fill: var(--faint); scale: 0.33; }

.is-now .fill { fill: var(--ink); scale: 1.45; transition-duration: 0s; }
.is-now.rest .fill, .is-now.missing .fill { fill: var(--dim); scale: 0.5; }

.cross { stroke: var(--night); stroke-width: 2.4; stroke-linecap: round; }
