.stage { grid-area: stage; position: relative; align-self: start; user-select: none; }
svg { display: block; width: 100%; height: auto; }
.traffic { position: absolute; inset: 0; overflow: visible; pointer-events: none; }

.play {
  position: absolute;
  top: 60.5%;
  left: 50%;
  min-width: 5.5rem;
  border-radius: 2rem;
  translate: -50% -50%;
}

.arrow path {
  fill: none;
  stroke: var(--color);
  stroke-width: 3;
  stroke-linecap: round;
  stroke-linejoin: round;
}

.arrow text {
  fill: var(--color);
  font-size: 22px;
  font-weight: 700;
  text-anchor: middle;
  dominant-baseline: central;
}

.fire, .flame { transform-origin: 0 24px; }
.fire { transition: scale 0.8s; }
.flame { animation: flicker 0.9s ease-in-out infinite alternate; }
.outer { fill: #f2553a; }
.middle { fill: #ff9d3c; animation-duration: 0.67s; animation-direction: alternate-reverse; }
.inner { fill: #ffe9a3; animation-duration: 0.5s; }
.log { stroke: #562d1f; stroke-width: 15; stroke-linecap: round; }
.log.near { stroke: #7d4126; }

@keyframes flicker {
  from { transform: skewX(-3deg) scale(1.02, 0.96); }
  to { transform: skewX(3deg) scale(0.98, 1.05); }
}

@media (width > 56rem) {
  .stage { position: sticky; top: 1.5dvh; margin-top: 1.5dvh; }
}
