// The six rings unrolled into rows, where it's easier to compare one part with the next.
import ./circle { Circle }
import ./dot { Dot }
import ./drummer { Drummer }
import ./marks { Mark }

const row_width = 480.0
const row_height = 38.0

pub view Chart(playing: Circle, target: Circle, current_step: Int?) {
  live step_width = row_width / F64(target.steps)

  <div class="chart" aria-hidden="true">
    for drummer in Drummer.all {
      <b class={drummer.name}>{drummer.label}</b>
      <svg class="beats {drummer.name}" viewBox="0 0 {row_width} {row_height}">
        if current_step is some(now) {
          <rect
            class="playhead"
            x={F64(now) * @step_width}
            width={@step_width}
            height={row_height}
          />
        }
        <g class="steps">
          for step in 0..target.steps {
            <Dot
              mark={marks.at(step, playing.part(drummer), target.part(drummer))}
              transform="translate({(F64(step) + 0.5) * @step_width} {row_height / 2.0})"
            />
          }
        </g>
      </svg>
    }
  </div>
  <ul class="legend">
    <Meaning mark={:right} text="right"/>
    <Meaning mark={:missing} text="still needed"/>
    <Meaning mark={:extra} text="has to go"/>
  </ul>
}

view Meaning(mark: Mark, text: Str) {
  <li><svg viewBox="-15 -15 30 30" aria-hidden="true"><Dot mark={mark}/></svg>{text}</li>
}
