// The list of levels. All of them are open from the start.
import icons { Icon }
import widgets/dialog
import ./circle { Circle }
import ./drummer { Drummer }
import ./geometry
import ./levels { Level }
import ./progress
import ./session
import ./stars { Stars }

const sets: List<(Int, Text)> = [(8, "Eight steps"), (12, "Twelve steps"), (16, "Sixteen steps")]

pub view Songbook(on.close) {
  <dialog.Dialog class="songbook" aria-label="All the grooves" on.close={on.close()}>
    <header>
      <h2>"Grooves"</h2>
      <p>"{progress.total_stars} of {3 * levels.all.size} stars"</p>
      <button class="ghost icon" aria-label="Close" on.click={on.close()}>
        <Icon name={icons.x}/>
      </button>
    </header>
    for (steps, title) in sets key steps {
      <h3 class="eyebrow">{title}</h3>
      <ul>
        for level in levels.all.filter(it => it.puzzle.target.steps == steps) {
          <li>
            <Entry
              level={level}
              on.click={
                session.set_jamming(false)
                on.close()
              }
            />
          </li>
        }
      </ul>
    }
  </dialog.Dialog>
}

view Entry(level: Level, ...a) {
  <a href="?groove={level.id}" class.is-open={level.id == session.level.id} ...>
    <Emblem groove={level.puzzle.target}/>
    <span class="title">{level.title}</span>
    <Stars count={progress.stars(level)}/>
  </a>
}

// A groove as six rings, one inside the other.
view Emblem(groove: Circle) {
  <svg viewBox="-50 -50 100 100" aria-hidden="true">
    <circle class="disc" r="50"/>
    for drummer in Drummer.all {
      radius = 14.0 + 6.0 * F64(drummer.seat())
      <circle class="track" r={radius}/>
      for step in groove.part(drummer).hits() {
        place = geometry.polar(radius, geometry.step_angle(step, groove.steps))
        <circle class="hit {drummer.name}" cx={place.x} cy={place.y} r="2.9"/>
      }
    }
  </svg>
}
