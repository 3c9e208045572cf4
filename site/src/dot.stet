import ./marks { Mark }

// One step, drawn at the origin. It's filled if it's played, and has an outline if it's wanted.
pub view Dot(mark: Mark, is_now: Bool = false, ...g) {
  <g class="dot {mark.name}" class.is-now={is_now} ...>
    <circle class="outline" r="12.5"/>
    <circle class="fill" r="9"/>
    if mark == :extra { <path class="cross" d="M -3.5 -3.5 l 7 7 m 0 -7 l -7 7"/> }
  </g>
}
