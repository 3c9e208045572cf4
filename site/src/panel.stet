// The words and controls that go beside the circle.
import browser
import icons { Icon }
import router
import widgets/toasts
import ./address
import ./attempt
import ./chart { Chart }
import ./commentary
import ./drummer { Drummer, drummer_count }
import ./game
import ./hints
import ./levels
import ./passing { Leg }
import ./playback
import ./recitals { Recital }
import ./session
import ./solving
import ./stars { Stars }

pub view Brief() {
  <section class="brief">
    if address.is_link_broken {
      <p role="alert">
        "That link doesn't hold a puzzle that can be solved, so here's one of ours."
      </p>
    }
    if levels.position_of(attempt.level.id) is some(position) {
      <p class="eyebrow">"Groove {position + 1} of {levels.all.size}"</p>
    }
    <header>
      <h2>{attempt.level.title}</h2>
      if attempt.level.is_homemade() {
        <button on.click={await copy_link()}><Icon name={icons.link}/>"Copy link"</button>
      }
    </header>
    <p class="tip">{attempt.level.tip}</p>
  </section>
}

fn copy_link() {
  if await Clipboard.write("{window.origin}{router.url}") {
    toasts.show("The link is copied.", kind: :success)
  } else {
    toasts.show("This browser wouldn't copy it. You'll find it in the address bar.", kind: :warning)
  }
}

pub view Panel() {
  <div class="panel">
    <section class="box tally" class.is-won={session.is_won} aria-label="Your passes">
      <Figures/>
      <div role="status"><Status/></div>
      <Controls/>
    </section>
    <section class="target">
      <header>
        <h3 class="eyebrow">"The parts"</h3>
        <RecitalButton recital={:target} label="Hear the target"/>
        <RecitalButton recital={:replay} label="Replay" is_empty={attempt.game.passes.is_empty()}/>
      </header>
      <Chart playing={playback.shown} target={playback.wanted} current_step={playback.step}/>
    </section>
  </div>
}

view RecitalButton(recital: Recital, label: Str, is_empty: Bool = false) {
  live is_on = recitals.current == recital

  <button
    class="small"
    class.primary={@is_on}
    aria-pressed={@is_on}
    disabled={is_empty or playback.transport == :unavailable}
    on.click={playback.toggle_recital(recital)}
  >
    <Icon name={if @is_on { icons.square } else { icons.volume_2 }}/>{label}
  </button>
}

view Figures() {
  live parts_right = playback.shown.parts_right(playback.wanted)

  <dl>
    <div><dt class="eyebrow">"Passes"</dt><dd>{attempt.game.passes.size}</dd></div>
    <div><dt class="eyebrow">"Par"</dt><dd>{attempt.game.puzzle.par}</dd></div>
    <div><dt class="eyebrow">"Parts right"</dt><dd>"{@parts_right} of {drummer_count}"</dd></div>
  </dl>
}

view Status() {
  if recitals.current is some(recital) {
    <p><b>"Listen."</b>" {now_playing(recital)}"</p>
  } else if session.is_won {
    <Verdict/>
  } else if session.groove.is_silent() {
    <p>"Everyone has fallen silent. Undo will bring the beat back."</p>
  } else if session.aimed is some(giver) and not session.preview.is_empty() {
    <Comment giver={giver} lead="If {giver.label} passes:" legs={session.preview}/>
  } else if hints.current is some(hint) {
    <p><b>"Hint:"</b>" {commentary.advise(hint)}"</p>
  } else if attempt.game.passes.last() is some(giver) {
    <Comment giver={giver} lead="{giver.label} passed." legs={attempt.game.last_legs()}/>
  } else {
    <p>
      "Press a drummer to hand their pattern to the next one, until everyone has the right part."
    </p>
  }
}

fn now_playing(recital: Recital) -> Text {
  if recital == :target { return "This is the groove that you're after." }
  passes = attempt.game.passes
  giver = passes.get(playback.bar - 1) else return "This is where you began."
  "This is after pass {playback.bar} of {passes.size}, from {giver.label}."
}

view Comment(giver: Drummer, lead: Str, legs: [Leg]) {
  <p><b class={giver.name}>{lead}</b>" {commentary.describe(legs)}"</p>
}

view Verdict() {
  live passes = attempt.game.passes.size
  live par = attempt.game.puzzle.par

  <p class="verdict">
    <Stars count={game.stars(@passes, @par)}/>
    <span>
      <strong>"That's the groove! "</strong>
      if @passes <= @par { "It can't be done in fewer." } else { "It can be done in {@par}." }
    </span>
  </p>
}

view Controls() {
  live is_untouched = attempt.game.passes.is_empty()

  <div class="controls">
    <button disabled={@is_untouched} on.click={solving.undo()}>
      <Icon name={icons.undo_2}/>"Undo"
    </button>
    <button disabled={@is_untouched} on.click={solving.start_over()}>
      <Icon name={icons.rotate_ccw}/>"Start over"
    </button>
    if not session.is_won {
      <button aria-busy={hints.find.running} on.click={solving.ask_for_hint()}>
        <Icon name={icons.lightbulb}/>"Hint"
      </button>
    } else if levels.after(attempt.level.id) is some(next) {
      <a class="button primary" href="?groove={next.id}">
        "Next groove"<Icon name={icons.arrow_right}/>
      </a>
    } else {
      <button class="primary" on.click={session.set_jamming(true)}>"Make your own"</button>
    }
  </div>
}
