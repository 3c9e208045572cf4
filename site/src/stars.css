.stars { color: var(--faint); font-size: var(--star-size, 1rem); line-height: 1; white-space: nowrap; }
.earned { color: var(--ember); }
