.orbit { fill: none; stroke: var(--color); stroke-width: 1.5; opacity: 0.6; }
.ghost circle { fill: var(--color); stroke: var(--night); stroke-width: 2; }
.ghost path { stroke: var(--night); stroke-width: 2.4; stroke-linecap: round; }

.preview .turning { animation: turn 0.45s ease-out; }

/* This lasts as long as leg_time in flight.stet. */
.flight .turning { animation: fly 0.8s ease-in-out forwards; }

@keyframes turn {
  from { rotate: var(--unturned); opacity: 0; }
}

@keyframes fly {
  0% { translate: var(--from-x) var(--from-y); rotate: var(--unturned); scale: var(--on-ring); }
  40% { translate: 0 0; rotate: var(--unturned); scale: 1; }
  78% { rotate: 0deg; scale: 1; }
  100% { scale: var(--on-ring); }
}
