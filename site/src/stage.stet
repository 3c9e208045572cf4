// The six drummers round their fire.
import icons { Icon }
import ./commands
import ./drummer { Drummer }
import ./fire { Fire, Sparks }
import ./flight
import ./geometry { stage_height, stage_width }
import ./ghosts { Ghosts }
import ./jam
import ./playback
import ./seat { Seat }
import ./session
import ./solving

const view_box = "{-stage_width / 2.0} {-stage_height / 2.0} {stage_width} {stage_height}"
const arrow_distance = 296.0

pub view Stage() {
  <section class="stage" aria-label="The circle">
    <svg viewBox={view_box} aria-hidden="true">
      if session.is_won { <Sparks/> }
      <Fire parts_right={playback.shown.parts_right(playback.wanted)}/>
      for receiver in Drummer.all { <Arrow receiver={receiver}/> }
    </svg>
    for drummer in Drummer.all {
      <Seat
        drummer={drummer}
        habit={session.habits.of(drummer)}
        part={playback.shown.part(drummer)}
        wanted={playback.wanted.part(drummer)}
        current_step={playback.step}
        is_suggested={solving.suggested == drummer}
        is_locked={is_shown_locked(drummer)}
        on.pointerenter={session.aim(drummer)}
        on.pointerleave={session.aim(none)}
        on.focus={session.aim(drummer)}
        on.blur={session.aim(none)}
        on.click={commands.run(:pass(drummer))}
      />
    }
    <Traffic/>
    <PlayButton/>
  </section>
}

// With slow headphones the dots come late, and the lock waits for them, so that they never change
// under it.
fn is_shown_locked(drummer: Drummer) -> Bool {
  session.is_jamming
    and jam.locks.has(drummer)
    and playback.shown.part(drummer) == jam.groove.part(drummer)
}

// The pass that's under way, or the one that's being considered.
view Traffic() {
  <svg class="traffic" viewBox={view_box} aria-hidden="true">
    for leg in session.preview key leg.receiver { <Ghosts leg={leg} motion={:preview}/> }
    if flight.legs.first() is some(leg) {
      // A new key begins the animation again.
      <Ghosts key="{flight.animation_key} {leg.receiver.name}" leg={leg} motion={:flight}/>
    }
  </svg>
}

view PlayButton() {
  <button
    class="play"
    class.primary={playback.transport == :not_started}
    disabled={playback.transport == :unavailable}
    on.click={playback.toggle()}
  >
    match playback.transport {
      :not_started | :paused => { <Icon name={icons.play}/> "Play" }
      :playing => { <Icon name={icons.pause}/> "Pause" }
      :unavailable => "No sound here"
    }
  </button>
}

// The way into a seat, which is labeled with that drummer's habit.
view Arrow(receiver: Drummer) {
  live angle = geometry.seat_angle(receiver) - 30.0
  live label = geometry.polar(arrow_distance + 26.0, @angle)

  <g class="arrow {receiver.name}">
    <path
      transform="rotate({@angle}) translate(0 {-arrow_distance})"
      d="M -24 2 Q 0 -3 24 2 m -8 -8 l 8 8 l -10 5"
    />
    <text x={@label.x} y={@label.y}>"+{session.habits.of(receiver)}"</text>
  </g>
}
