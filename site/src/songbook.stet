// The list of levels. All of them are open from the start.
import icons { Icon }
import widgets/dialog
import ./attempt
import ./circle { Circle }
import ./drummer { Drummer }
import ./geometry
import ./habits { usual_habits }
import ./levels { Level }
import ./progress
import ./session
import ./stars { Stars }

table LevelSet | title: Str {
  eight        | "Eight steps"
  twelve       | "Twelve steps"
  sixteen      | "Sixteen steps"
  new_habits   | "New habits"
}

fn set_of(level: Level) -> LevelSet {
  if level.puzzle.habits != usual_habits { return :new_habits }
  match level.puzzle.target.steps {
    8 => :eight
    12 => :twelve
    else => :sixteen
  }
}

pub view Songbook(on.close) {
  <dialog.Dialog class="songbook" aria-label="All the grooves" on.close={on.close()}>
    <header>
      <h2>"Grooves"</h2>
      <p>"{progress.total_stars} of {3 * levels.all.size} stars"</p>
      <button class="ghost icon" aria-label="Close" on.click={on.close()}>
        <Icon name={icons.x}/>
      </button>
    </header>
    for set in LevelSet.all {
      <h3 class="eyebrow">{set.title}</h3>
      <ul>
        for level in levels.all.filter(it => set_of(it) == set) {
          <li>
            <Entry
              level={level}
              on.click={
                session.set_jamming(false)
                on.close()
              }
            />
          </li>
        }
      </ul>
    }
  </dialog.Dialog>
}

view Entry(level: Level, ...a) {
  <a href="?groove={level.id}" class.is-open={level.id == attempt.level.id} ...>
    <Emblem groove={level.puzzle.target}/>
    <span class="title">{level.title}</span>
    <Stars count={progress.stars(level)}/>
  </a>
}

// A groove as six rings, one inside the other.
view Emblem(groove: Circle) {
  <svg viewBox="-50 -50 100 100" aria-hidden="true">
    <circle class="disc" r="50"/>
    for drummer in Drummer.all {
      radius = 14.0 + 6.0 * F64(drummer.seat())
      <circle class="track" r={radius}/>
      for step in groove.part(drummer).hits() {
        place = geometry.polar(radius, geometry.step_angle(step, groove.steps))
        <circle class="hit {drummer.name}" cx={place.x} cy={place.y} r="2.9"/>
      }
    }
  </svg>
}
