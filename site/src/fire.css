.fire, .flame { transform-origin: 0 24px; }
.fire { transition: scale 0.8s; }
.flame { animation: flicker 0.9s ease-in-out infinite alternate; }
.outer { fill: #f2553a; }
.middle { fill: #ff9d3c; animation-duration: 0.67s; animation-direction: alternate-reverse; }
.inner { fill: #ffe9a3; animation-duration: 0.5s; }
.log { stroke: #562d1f; stroke-width: 15; stroke-linecap: round; }
.log.near { stroke: #7d4126; }

@keyframes flicker {
  from { transform: skewX(-3deg) scale(1.02, 0.96); }
  to { transform: skewX(3deg) scale(0.98, 1.05); }
}

.spark { fill: var(--color); opacity: 0; animation: burst ease-out infinite; }

@keyframes burst {
  10%, 70% { opacity: 1; }
  100% { translate: var(--end); scale: 0.5; }
}
