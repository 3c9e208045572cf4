// A drummer inside their ring of dots. The whole of it is the button that makes them pass.
import ./dot { Dot }
import ./drummer { Drummer }
import ./geometry { ring_radius, seat_radius, stage_height, stage_width }
import ./marks
import ./pattern { Pattern }
import ./portrait { Mood, Portrait }

pub view Seat(drummer: Drummer, part: Pattern, wanted: Pattern, ...button) {
  live center = geometry.seat_center(drummer)
  live size = 2.0 * seat_radius

  <button
    class="plain seat {drummer.name}"
    class.is-right={part == wanted}
    style.left="{50.0 + 100.0 * @center.x / stage_width}%"
    style.top="{50.0 + 100.0 * @center.y / stage_height}%"
    style.width="{100.0 * @size / stage_width}%"
    aria-label="Pass from {drummer.label}"
    aria-describedby="about-{drummer.name}"
    ...
  >
    <svg viewBox="{-seat_radius} {-seat_radius} {@size} {@size}" aria-hidden="true">
      <circle class="rim" r={seat_radius - 1.0}/>
      <circle class="rug" r="67"/>
      <Portrait drummer={drummer} mood={mood(part, wanted)}/>
      <text y="58">{drummer.label}</text>
      <Ring part={part} wanted={wanted}/>
    </svg>
    <span id="about-{drummer.name}" class="sr-only">
      "Plays {marks.spoken(part)}. Should play {marks.spoken(wanted)}. Delays by {drummer.habit}."
    </span>
  </button>
}

fn mood(part: Pattern, wanted: Pattern) -> Mood {
  if part.is_silent() { :asleep } else if part == wanted { :happy } else { :searching }
}

view Ring(part: Pattern, wanted: Pattern) {
  <g class="ring">
    for step in 0..part.steps {
      place = geometry.polar(ring_radius, geometry.step_angle(step, part.steps))
      <Dot mark={marks.at(step, part, wanted)} transform="translate({place.x} {place.y})"/>
    }
  </g>
}
