// The campfire in the middle of the circle.
import ./drummer { Drummer }
import ./geometry

// Turning by this much each time spreads the sparks evenly, with no pattern to them.
const golden_angle = 137.5

// It grows with each part that's right.
pub view Fire(parts_right: Int) {
  <g class="fire" style.scale="{0.55 + 0.11 * F64(parts_right)}">
    <radialGradient id="firelight">
      <stop offset="0" stop-color="#ff9440" stop-opacity="0.5"/>
      <stop offset="0.4" stop-color="#e0503c" stop-opacity="0.17"/>
      <stop offset="1" stop-color="#e0503c" stop-opacity="0"/>
    </radialGradient>
    <circle r="290" fill="url(#firelight)"/>
    <path
      class="flame outer"
      d="M 0 24 C -42 24 -48 -14 -30 -42 C -27 -32 -22 -28 -19 -28 C -24 -56 -8 -72 4 -88 C 4 -62 24 -54 24 -32 C 28 -34 31 -40 32 -46 C 48 -14 42 24 0 24 Z"
    />
    <path
      class="flame middle"
      d="M 0 24 C -36 24 -28 -14 -12 -22 C -10 -36 -6 -44 0 -54 C 6 -32 26 -22 26 0 C 26 14 16 24 0 24 Z"
    />
    <path class="flame inner" d="M 0 24 C -22 24 -14 0 1 -18 C 10 -2 22 24 0 24 Z"/>
  </g>
  <path class="log" d="M -44 38 L 40 20"/>
  <path class="log near" d="M -40 20 L 44 38"/>
}

// A win throws up sparks in the drummers' colors.
pub view Sparks() {
  for index in 0..42 {
    end = geometry.polar(90.0 + 22.0 * F64(index % 5), golden_angle * F64(index))
    <circle
      class="spark {Drummer.ada.ahead(index).name}"
      r={3 + index % 4}
      style.--end="{end.x}px {end.y - 25.0}px"
      style.animation-delay="{index % 7 * 130}ms"
      style.animation-duration="{1500 + 30 * index}ms"
    />
  }
}
