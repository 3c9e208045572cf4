/* app.css makes it stick wherever it's beside the controls. */
.stage { grid-area: stage; position: relative; align-self: start; user-select: none; }
svg { display: block; width: 100%; height: auto; }
.traffic { position: absolute; inset: 0; overflow: visible; pointer-events: none; }

.play {
  position: absolute;
  top: 58%;
  left: 50%;
  min-width: 5.5rem;
  border-radius: 2rem;
  translate: -50%;
}

.arrow path {
  fill: none;
  stroke: var(--color);
  stroke-width: 3;
  stroke-linecap: round;
  stroke-linejoin: round;
}

.arrow text {
  fill: var(--color);
  font-size: 22px;
  font-weight: 700;
  text-anchor: middle;
  dominant-baseline: central;
}
