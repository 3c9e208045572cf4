.seat {
  position: absolute;
  aspect-ratio: 1;
  padding: 0;
  border-radius: 50%;
  translate: -50% -50%;
  cursor: pointer;
  touch-action: manipulation;
  -webkit-tap-highlight-color: transparent;
  box-shadow: 0 0.6rem 1.6rem #0007;
  transition: box-shadow 0.4s;
}

.seat:focus-visible { outline: 3px solid var(--ink); outline-offset: 3px; }
.seat.is-right { box-shadow: 0 0 1.8rem color-mix(in srgb, var(--color) 35%, transparent); }

.is-suggested::after {
  content: "";
  position: absolute;
  inset: -4%;
  border: 3px dashed var(--ink);
  border-radius: 50%;
  animation: beckon 0.8s ease-in-out infinite alternate;
}

@keyframes beckon {
  to { opacity: 0.25; }
}

svg { display: block; width: 100%; height: auto; overflow: visible; }

.rim { fill: #1b1529; stroke: #3a3150; stroke-width: 2; transition: stroke 0.4s; }
.is-right .rim { stroke: var(--color); stroke-width: 3; }
.is-locked .rim { stroke-width: 7; }

/* It sits just outside the dots, so that it hides none of them. */
.padlock {
  position: absolute;
  top: -1%;
  right: -1%;
  width: 20%;
  height: 20%;
  padding: 4%;
  border-radius: 50%;
  background: var(--color);
  color: var(--night);
  stroke-width: 2.5;
  pointer-events: none;
}

.rug { fill: #362c50; transition: fill 0.4s; }
.is-right .rug { fill: color-mix(in srgb, var(--color) 22%, #2b2340); }

@media (hover: hover) {
  .seat:hover .rug { fill: color-mix(in srgb, var(--color) 42%, #2b2340); }
}

/* The drummer's name. app.css enlarges it on a phone. */
text { fill: var(--ink); font-size: 15px; font-weight: 700; text-anchor: middle; }
