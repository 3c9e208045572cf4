// Plays the page at random, and compares what's heard with the dots at every step of the music.
import random
import test_tabs { BrowserTab, css, open_tab, wait }
import ./drummer { Drummer }
import ./helpers { FakeSpeaker, rings }
import ./levels
import ./speaker { Speaker }

with test_tabs, Speaker = FakeSpeaker {}

// The shortest step lasts 94 ms, so no slice of time holds two. Each slice has a frame before its
// last millisecond.
const slice = 91ms
const frame_rate = 12

// A hair longer, so that no step begins just where a slice ends, and rounding decides nothing.
const slice_seconds = 0.091_007
const longest_count_in = 0.15

// How long a worker takes in the simulated browser.
const worker_time = 10ms

type Move =
  | pass
  | undo
  | start_over
  | play_or_pause
  | hear_target
  | replay
  | hint
  | jam
  | square
  | meter
  | tempo
  | habit
  | lock
  | clear
  | start_from
  | scramble
  | level

// Passes are the commonest move, and give Undo and Replay something to work on.
const moves: List<Move> = Move.all + [:pass, :pass, :pass, :pass, :replay, :square]

// Knows only what a player can see and hear.
type Listener {
  tab: BrowserTab,
  lit: Int? = none,
  steps: Int = 0,
  step_seconds: F64 = 0.0,
  is_playing: Bool = false,

  // The next step begins in the slice of time that leads up to this.
  due: F64 = 0.0,

  // Sound that's on its way can't be called back, so a move or the end of a recital is heard late.
  moved_at: F64 = 0.0,
  recital_until: F64 = 0.0,
}

fn press_if_offered(tab: BrowserTab, label: Str) {
  if tab.count(label) == 1 and tab.is_enabled(label) { tab.click(label) }
}

fn is_jamming(tab: BrowserTab) -> Bool { tab.attribute("Jam", "aria-pressed") == "true" }

fn set_jamming(tab: BrowserTab, is_on: Bool) {
  if is_jamming(tab) != is_on { tab.click("Jam") }
}

fn press_in_jam(tab: BrowserTab, label: Str) {
  set_jamming(tab, true)
  press_if_offered(tab, label)
}

fn press_in_puzzle(tab: BrowserTab, label: Str) {
  set_jamming(tab, false)
  press_if_offered(tab, label)
}

fn steps_shown(tab: BrowserTab) -> Int { tab.count(css(".seat.ada .dot")) }

// `choice` picks the drummer, square, meter, tempo, habit or level.
fn make(tab: BrowserTab, move: Move, choice: Int) {
  drummer = Drummer.all[choice % 6]
  match move {
    :pass => tab.click("Pass from {drummer.label}")
    :undo => press_if_offered(tab, "Undo")
    :start_over => press_in_puzzle(tab, "Start over")
    :play_or_pause => tab.click(css(".play"))
    :hear_target => press_in_puzzle(tab, "Hear the target")
    :replay => press_in_puzzle(tab, "Replay")
    :hint => press_in_puzzle(tab, "Hint")
    :jam => tab.click("Jam")
    :square => {
      set_jamming(tab, true)
      tab.click("{drummer.label}, step {choice / 6 % steps_shown(tab) + 1}")
    }
    :meter => press_in_jam(tab, "{8 + 4 * (choice % 3)} steps")
    :tempo => {
      set_jamming(tab, true)
      tab.type("Tempo", "{60 + choice % 101}")
    }
    :habit => {
      set_jamming(tab, true)
      tab.type("{drummer.label}'s habit", "{choice / 6 % 16}")
    }
    :lock => press_in_jam(tab, "Lock {drummer.label}")
    :clear => press_in_jam(tab, "Clear")
    :start_from => {
      set_jamming(tab, true)
      tab.click(css("button", showing: "Start from"))
    }
    :scramble => {
      press_in_jam(tab, "Easy")
      wait(worker_time)
    }
    :level => {
      tab.click("Grooves")
      tab.click(css("a", showing: levels.all[choice % levels.all.size].title))
    }
  }
}

fn tempo_shown(tab: BrowserTab) -> Int {
  if is_jamming(tab) {
    return tab.value("Tempo").to_int() else panic("a tempo is a number")
  }

  title = tab.texts(css(".brief h2"))[0]
  if levels.all.first_where(it => it.title == title) is some(level) { return level.puzzle.tempo }
  tab.address().split('_').list()[2].to_int() else panic("a link's third part is its tempo")
}

fn is_lit(tab: BrowserTab, step: Int?) -> Bool {
  at = step else return tab.count(css(".ring > .is-now")) == 0
  tab.count(css(".ring > .is-now:nth-child({at + 1})")) == 6
}

// The drummers whose rings have a filled dot at this step.
fn dotted(tab: BrowserTab, step: Int) -> List<Text> {
  tab.texts(css(".seat:has(.ring > :nth-child({step + 1}):is(.right, .extra)) text"))
}

// Listens for a while after a move.
fn Listener.listen(edit self, slices: Int) {
  @steps = rings(@tab).size / 6
  @step_seconds = 240.0 / F64(tempo_shown(@tab) * @steps)
  @is_playing = @tab.texts(css(".play")) == ["Pause"]

  @moved_at = Speaker.time

  // A move may stop the music or count it in again, but never skips to another step.
  if is_lit(@tab, none) {
    @lit = none
    @due = Speaker.time + longest_count_in + Speaker.delay
    @recital_until = 0.0
  }

  for _ in 0..slices { @hear_slice() }
}

fn Listener.hear_slice(edit self) {
  next = @lit.map(step => (step + 1) % @steps) else 0

  // A pass may land just after the step has sounded, so its dots are read first. In a recital no
  // pass is in the air, and each bar's dots appear only as it begins.
  promised = dotted(@tab, next)
  is_recital = @tab.is_visible("Listen.")
  earlier = Speaker.time
  Speaker.time += slice_seconds
  if is_recital { @recital_until = Speaker.time + Speaker.delay }
  is_new_stage = next == 0 and Speaker.time < @recital_until + 0.001
  wait(slice - 1ms)
  expected = if is_new_stage { dotted(@tab, next) } else { promised }
  wait(1ms)
  heard = Speaker.strikes
    .filter(strike => earlier < strike.1 + Speaker.delay <= Speaker.time)
    .sorted_by(strike => strike.0.seat())

  if is_lit(@tab, @lit) {
    expect heard.all(strike => @lit is none and strike.1 <= @moved_at)
    expect not @is_playing or Speaker.time < @due
    return
  }

  expect @is_playing and is_lit(@tab, next)
  if @lit is none { @due = Speaker.time }
  expect Speaker.time > @due - slice_seconds
  expect heard.map(strike => Text(strike.0.label)) == expected
  @lit = next
  @due += @step_seconds
}

fn play_at_random(seed: Int) {
  var rng = random.new(seed)
  tab = open_tab("/")
  tab.set_frame_rate(frame_rate)
  var listener = Listener { tab }
  for _ in 0..30 {
    make(tab, moves[rng.below(moves.size)], rng.below(10_000))

    // The next move comes at once, or while a pass is in the air, or some bars later.
    listener.listen(rng.below([1, 3, 12, 64][rng.below(4)]))
  }
}

test "whatever is pressed, each step sounds just the dots that it lights" {
  set_time_limit(120s)
  play_at_random(each(0..8))
}

test "each step sounds just the dots that it lights, however late it reaches the ear" {
  set_time_limit(120s)
  slices_late = each(1, 2, 4, 7)
  Speaker.delay = (slice * slices_late).float_seconds()
  play_at_random(100 + slices_late)
}
