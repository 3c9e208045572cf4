// A drummer inside their ring of dots. The whole of it is the button that makes them pass.
import icons { Icon }
import ./dot { Dot }
import ./drummer { Drummer }
import ./geometry { ring_radius, seat_radius, stage_height, stage_width }
import ./habits { Habit }
import ./marks
import ./pattern { Pattern }
import ./portrait { Mood, Portrait, Stroke }

pub view Seat(
  drummer: Drummer,
  habit: Habit,
  part: Pattern,
  wanted: Pattern,
  current_step: Int?,
  is_suggested: Bool,
  is_locked: Bool,
  ...button,
) {
  live center = geometry.seat_center(drummer)
  live size = 2.0 * seat_radius

  <button
    class="plain seat {drummer.name}"
    class.is-right={part == wanted}
    class.is-suggested={is_suggested}
    class.is-locked={is_locked}
    style.left="{50.0 + 100.0 * @center.x / stage_width}%"
    style.top="{50.0 + 100.0 * @center.y / stage_height}%"
    style.width="{100.0 * @size / stage_width}%"
    aria-label="Pass from {drummer.label}"
    aria-describedby="about-{drummer.name}"
    ...
  >
    <svg viewBox="{-seat_radius} {-seat_radius} {@size} {@size}" aria-hidden="true">
      <circle class="rim" r={seat_radius - 1.0}/>
      <circle class="rug" r="67"/>
      <Portrait drummer={drummer} mood={mood(part, wanted)} stroke={stroke(part, current_step)}/>
      <text y="58">{drummer.label}</text>
      <Ring part={part} wanted={wanted} current_step={current_step}/>
    </svg>
    if is_locked { <Icon class="padlock" name={icons.lock}/> }
    <span id="about-{drummer.name}" class="sr-only">
      "Plays {marks.spoken(part)}. Should play {marks.spoken(wanted)}. "
      if habit == 0 { "Takes it on time." } else { "Delays by {habit}." }
      if is_locked { " Locked." }
    </span>
  </button>
}

fn mood(part: Pattern, wanted: Pattern) -> Mood {
  if part.is_silent() { :asleep } else if part == wanted { :happy } else { :searching }
}

// The hands take turns.
fn stroke(part: Pattern, current_step: Int?) -> Stroke {
  step = current_step else return :waiting
  hit = part.hits().find(step) else return :waiting
  if hit % 2 == 0 { :left_hand } else { :right_hand }
}

view Ring(part: Pattern, wanted: Pattern, current_step: Int?) {
  <g class="ring">
    for step in 0..part.steps {
      place = geometry.polar(ring_radius, geometry.step_angle(step, part.steps))
      <Dot
        mark={marks.at(step, part, wanted)}
        is_now={current_step == step}
        transform="translate({place.x} {place.y})"
      />
    }
  </g>
}
