@import "stet/look";

@palette { color: #ffb347 }

:root {
  --night: #130f1f;
  --raised: #1f1930;
  --line: #372e4d;
  --faint: #6d6288;
  --dim: #b3a8c9;
  --ink: #fbf3e4;
  --ember: #ffb347;
  --radius: 0.7rem;
  --font-heading: "Iowan Old Style", "Palatino Linotype", Georgia, serif;
}

body {
  background: radial-gradient(circle at 35% 50%, #251936, var(--night) 65%) var(--night);
  color: var(--ink);
}

/* Whatever belongs to a drummer has their name as a class, and takes its colors from here. */
.ada { --color: #ff7a6b; --skin: #a8683f; --hair: #120a12; }
.bo { --color: #ffc24b; --skin: #f0c39b; --hair: #4a2c1c; }
.cleo { --color: #a5e06b; --skin: #e8b88a; --hair: #100d1a; }
.dev { --color: #4fd8cf; --skin: #c48a58; --hair: #170f14; }
.esi { --color: #84aaff; --skin: #96593a; --hair: #120a12; }
.finn { --color: #e896f5; --skin: #f8d3b8; --hair: #c9622c; }

main { display: grid; grid-template-columns: 88dvh; justify-content: center; min-height: 100dvh; }
