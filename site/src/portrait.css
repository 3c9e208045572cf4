.shirt, .hat { fill: var(--color); }
.skin { fill: var(--skin); }
.hair { fill: var(--hair); }
.eye { fill: #1d1018; }
.grin { fill: #fffaf0; }
.wood { fill: #7d4126; }
.steel { fill: #77809b; }
.brass { fill: #e3ae4c; }
.hide { fill: #f7e8cd; }

.line, .cord, .beads, .sticks, .snore {
  fill: none;
  stroke-linecap: round;
  stroke-linejoin: round;
}

.line { stroke: #1d1018; stroke-width: 2; }
.cord { stroke: #f7e8cd; stroke-width: 1.4; }
.beads { stroke: #7d4126; stroke-width: 3.4; stroke-dasharray: 0 6; }
.sticks { stroke: #f0c48b; stroke-width: 7; }
.snore { stroke: var(--dim); stroke-width: 2; }

.hand { stroke: #0004; transition: translate 0.18s; }
.strikes { translate: -19px 5px; transition-duration: 0.02s; }
.strikes.left { translate: 19px 5px; }

.head { transition: transform 0.3s; }
.nods { transform: translateY(3px); transition-duration: 0.04s; }
.asleep .head { transform: translate(1px, 5px) rotate(-12deg); }
.asleep { opacity: 0.65; }
