// The six drummers round their fire.
import icons { Icon }
import ./commands
import ./drummer { Drummer }
import ./geometry { stage_height, stage_width }
import ./ghosts { Ghosts }
import ./playback
import ./seat { Seat }
import ./session

const view_box = "{-stage_width / 2.0} {-stage_height / 2.0} {stage_width} {stage_height}"
const arrow_distance = 296.0

pub view Stage() {
  <section class="stage" aria-label="The circle">
    <svg viewBox={view_box} aria-hidden="true">
      <Fire parts_right={playback.shown.parts_right(session.target)}/>
      for receiver in Drummer.all { <Arrow receiver={receiver}/> }
    </svg>
    for drummer in Drummer.all {
      <Seat
        drummer={drummer}
        part={playback.shown.part(drummer)}
        wanted={session.target.part(drummer)}
        current_step={playback.step}
        is_suggested={session.suggested == drummer}
        on.pointerenter={session.aim(drummer)}
        on.pointerleave={session.aim(none)}
        on.focus={session.aim(drummer)}
        on.blur={session.aim(none)}
        on.click={commands.run(:pass(drummer))}
      />
    }
    <Traffic/>
    <PlayButton/>
  </section>
}

// The pass that's under way, or the one that's being considered.
view Traffic() {
  <svg class="traffic" viewBox={view_box} aria-hidden="true">
    for hop in session.preview key hop.receiver { <Ghosts hop={hop} motion={:preview}/> }
    if session.in_flight.first() is some(hop) {
      // A new key begins the animation again.
      <Ghosts key="{session.attempt.passes.size} {hop.receiver.name}" hop={hop} motion={:flight}/>
    }
  </svg>
}

view PlayButton() {
  <button
    class="play"
    class.primary={playback.transport == :not_started}
    disabled={playback.transport == :unavailable}
    on.click={playback.toggle()}
  >
    match playback.transport {
      :not_started | :paused => { <Icon name={icons.play}/> "Play" }
      :playing => { <Icon name={icons.pause}/> "Pause" }
      :unavailable => "No sound here"
    }
  </button>
}

// The way into a seat, which is labeled with that drummer's habit.
view Arrow(receiver: Drummer) {
  live angle = geometry.seat_angle(receiver) - 30.0
  live label = geometry.polar(arrow_distance + 26.0, @angle)

  <g class="arrow {receiver.name}">
    <path
      transform="rotate({@angle}) translate(0 {-arrow_distance})"
      d="M -24 2 Q 0 -3 24 2 m -8 -8 l 8 8 l -10 5"
    />
    <text x={@label.x} y={@label.y}>"+{receiver.habit}"</text>
  </g>
}

// It grows with each part that's right.
view Fire(parts_right: Int) {
  <g class="fire" style.scale="{0.55 + 0.11 * F64(parts_right)}">
    <radialGradient id="firelight">
      <stop offset="0" stop-color="#ff9440" stop-opacity="0.5"/>
      <stop offset="0.4" stop-color="#e0503c" stop-opacity="0.17"/>
      <stop offset="1" stop-color="#e0503c" stop-opacity="0"/>
    </radialGradient>
    <circle r="290" fill="url(#firelight)"/>
    <path
      class="flame outer"
      d="M 0 24 C -42 24 -48 -14 -30 -42 C -27 -32 -22 -28 -19 -28 C -24 -56 -8 -72 4 -88 C 4 -62 24 -54 24 -32 C 28 -34 31 -40 32 -46 C 48 -14 42 24 0 24 Z"
    />
    <path
      class="flame middle"
      d="M 0 24 C -36 24 -28 -14 -12 -22 C -10 -36 -6 -44 0 -54 C 6 -32 26 -22 26 0 C 26 14 16 24 0 24 Z"
    />
    <path class="flame inner" d="M 0 24 C -22 24 -14 0 1 -18 C 10 -2 22 24 0 24 Z"/>
  </g>
  <path class="log" d="M -44 38 L 40 20"/>
  <path class="log near" d="M -40 20 L 44 38"/>
}
