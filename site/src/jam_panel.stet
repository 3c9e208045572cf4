// The controls for making up a groove, and for turning it into a puzzle.
import icons { Icon }
import ./attempt
import ./drummer { Drummer }
import ./habits { Habit, max_habit, usual_habits }
import ./jam
import ./jamming
import ./link
import ./pattern { Steps }
import ./playback
import ./scramble { Par }
import ./scrambling
import ./session
import ./spelling { Spelling }

const meters: List<Steps> = [8, 12, 16]

const habit_names: List<Text> =
  List.filled_by(max_habit + 1, habit => if habit == 0 { "on time" } else { "{habit} late" })

table Difficulty | label: Str | passes: Par {
  easy           | "Easy"     | scramble.min_par
  tricky         | "Tricky"   | 5
  fiendish       | "Fiendish" | link.max_par
}

pub view JamBrief() {
  <section class="brief">
    <p class="eyebrow">"No target, and no par"</p>
    <header>
      <h2>"Jam"</h2>
      <button class="small" on.click={jamming.make(:parts(:start_from(attempt.game.puzzle)))}>
        "Start from {attempt.level.title}"
      </button>
    </header>
    <p class="tip">
      "Press the squares to write a groove, or press the drummers and see where passing takes it."
    </p>
  </section>
}

pub view JamPanel() {
  <div class="panel">
    <Squares/>
    <Settings/>
    <HabitPickers/>
    <Scrambler/>
  </div>
}

// The squares answer a press at once, where the rings wait for slow headphones.
view Squares() {
  <div class="squares">
    for drummer in Drummer.all {
      <Lock drummer={drummer}/>
      <div class="beats {drummer.name}">
        for step in 0..session.groove.steps {
          <button
            class="plain"
            class.is-now={playback.step == step}
            aria-label="{drummer.label}, step {step + 1}"
            aria-pressed={session.groove.part(drummer).has_hit(step)}
            on.click={jamming.make(:parts(:square(drummer, step)))}
          ></button>
        }
      </div>
    }
  </div>
}

// The name is part of the button, which makes it big enough for a finger and takes no room from the
// squares.
view Lock(drummer: Drummer) {
  live is_on = jam.locks.has(drummer)

  <button
    class="plain lock {drummer.name}"
    aria-label="Lock {drummer.label}"
    aria-describedby="instrument-{drummer.name}"
    aria-pressed={@is_on}
    on.click={jamming.make(:lock(drummer))}
  >
    <b>{drummer.label}</b>
    <Icon class="padlock" name={if @is_on { icons.lock } else { icons.lock_open }}/>
    <small id="instrument-{drummer.name}">{drummer.instrument}</small>
  </button>
}

view Settings() {
  live is_clear = jam.draft.cleared_groove() == jam.groove

  <div class="row">
    <div class="segmented" role="group" aria-label="Steps in a bar">
      for steps in meters {
        <button
          aria-pressed={jam.groove.steps == steps}
          on.click={jamming.make(:parts(:meter(steps)))}
        >
          "{steps} steps"
        </button>
      }
    </div>
    <button class="end" disabled={not jam.can_undo} on.click={jamming.make(:undo)}>
      <Icon name={icons.undo_2}/>"Undo"
    </button>
    <button disabled={@is_clear} on.click={jamming.make(:parts(:clear))}>"Clear"</button>
  </div>
  <TempoSlider/>
}

// The figure follows the slider, but the music waits until it's let go, since each new tempo begins
// a new bar.
view TempoSlider() {
  var position = jam.tempo

  task follow_jam {
    restart on jam.tempo

    @position = jam.tempo
  }

  // A touch that's interrupted has moved the slider too, though the browser reports no change.
  fn keep_position() {
    if @position != jam.tempo { jamming.make(:tempo(@position)) }
  }

  <label class="tempo">
    "{@position} beats a minute"
    <input
      type="range"
      aria-label="Tempo"
      min="60"
      max="160"
      value={@position}
      on.input={@position = value}
      on.change={jamming.make(:tempo(value))}
      on.pointercancel={keep_position()}
    />
  </label>
}

view HabitPickers() {
  <section class="habits">
    <header>
      <h3 class="eyebrow">"Habits, in steps"</h3>
      <button
        class="small"
        disabled={jam.habits == usual_habits}
        on.click={jamming.make(:habits(usual_habits))}
      >
        "Usual habits"
      </button>
    </header>
    for drummer in Drummer.all { <HabitPicker drummer={drummer}/> }
  </section>
}

// The browser picks the choice that's typed. Its letters are kept from the page's shortcuts.
view HabitPicker(drummer: Drummer) {
  var spelling = Spelling()

  <label class={drummer.name}>
    <b>{drummer.label}</b>
    <select
      aria-label="{drummer.label}'s habit"
      value={jam.habits.of(drummer)}
      on.change={jamming.make(:habits(jam.habits.with_habit(drummer, value)))}
      on.keydown={if @spelling.press(event, habit_names) { event.stop_propagation() }}
      on.blur={@spelling = Spelling()}
    >
      for habit, name in habit_names key habit { <option value="{habit}">{name}</option> }
    </select>
  </label>
}

view Scrambler() {
  <section class="box">
    <h3 class="eyebrow">"Scramble it into a puzzle to share"</h3>
    <div class="controls">
      for difficulty in Difficulty.all {
        <button
          disabled={scrambling.make_puzzle.running}
          on.click={scrambling.make_puzzle(difficulty.passes)}
        >
          <Icon name={icons.shuffle}/>{difficulty.label}
        </button>
      }
    </div>
  </section>
}
