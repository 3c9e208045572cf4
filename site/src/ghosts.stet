// A pattern on its way to a drummer, drawn as small dots that hover outside their ring.
import ./geometry
import ./passing { Leg }

const hover_radius = 113.0

// A preview waits at the receiver's seat. A flight travels there from the seat before, and drops
// in.
pub type Motion = preview | flight

pub view Ghosts(leg: Leg, motion: Motion) {
  live sender = leg.receiver.ahead(-1)
  live from = geometry.seat_center(@sender)
  live to = geometry.seat_center(leg.receiver)

  <g class="ghosts {motion.name} {@sender.name}" transform="translate({@to.x} {@to.y})">
    <g
      class="turning"
      style.--from-x="{@from.x - @to.x}px"
      style.--from-y="{@from.y - @to.y}px"
      style.--unturned="{-geometry.step_angle(leg.habit, leg.sent.steps)}deg"
      style.--on-ring="{geometry.ring_radius / hover_radius}"
    >
      <circle class="orbit" r={hover_radius}/>
      for step in leg.incoming().hits() {
        place = geometry.polar(hover_radius, geometry.step_angle(step, leg.sent.steps))
        <g class="ghost" transform="translate({place.x} {place.y})">
          <circle r="10"/>
          if leg.own().has_hit(step) {
            <path class="cancels" d="M -5 0 h 10"/>
          } else {
            <path class="adds" d="M -5 0 h 10 M 0 -5 v 10"/>
          }
        </g>
      }
    </g>
  </g>
}
