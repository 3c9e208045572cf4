.shirt, .hat { fill: var(--color); }
.skin { fill: var(--skin); }
.hair { fill: var(--hair); }
.eye { fill: #1d1018; }
.grin { fill: #fffaf0; }
.wood { fill: #7d4126; }
.steel { fill: #77809b; }
.brass { fill: #e3ae4c; }
.hide { fill: #f7e8cd; }
.hand { stroke: #0004; }

.line, .cord, .beads, .sticks, .snore {
  fill: none;
  stroke-linecap: round;
  stroke-linejoin: round;
}

.line { stroke: #1d1018; stroke-width: 2; }
.cord { stroke: #f7e8cd; stroke-width: 1.4; }
.beads { stroke: #7d4126; stroke-width: 3.4; stroke-dasharray: 0 6; }
.sticks { stroke: #f0c48b; stroke-width: 7; }
.snore { stroke: var(--dim); stroke-width: 2; }

.head { transition: transform 0.3s; }
.asleep .head { transform: translate(1px, 5px) rotate(-12deg); }
.asleep { opacity: 0.65; }
