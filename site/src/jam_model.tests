// Plays the jam at random, and compares it with a plain model after every move.
import random
import test_tabs { BrowserTab, css, wait }
import ./circle { Circle }
import ./drummer { Drummer }
import ./habits { Habits }
import ./helpers { FakeSpeaker, backbeat, circle_of, habits_of, notices, open_saved_jam, rings }
import ./passing
import ./speaker { Speaker }

with test_tabs, Speaker = FakeSpeaker {}

// The rules for the jam's parts, meters, habits and locks, written again on plain text.
data Model {
  parts: List<Text>,
  habits: Habits,
  locked: [Bool; 6] = [false; 6],

  // The parts before the first change of meter, until one is changed in some other way.
  unmetered: List<Text>,
}

type Move = lock | square | pass | meter | clear | start_from | habit | undo

const moves: List<Move> = Move.all + [:lock, :pass, :pass, :undo]

fn parts_of(circle: Circle) -> List<Text> { Drummer.all.map(it => circle.part(it).notation()) }

// Makes a move on the page, and returns what should come of it. That's none if a lock stops it.
fn Model.make(self, tab: BrowserTab, move: Move, drummer: Drummer, choice: Int) -> Model? {
  (seat, groove) = (drummer.seat(), circle_of(@parts.join("-")))
  var next = copy self
  match move {
    :lock => {
      tab.click("Lock {drummer.label}")
      next.locked[seat] = not @locked[seat]
    }
    :square => {
      step = choice % groove.steps
      tab.click("{drummer.label}, step {step + 1}")
      if @locked[seat] { return none }
      next.parts[seat] = groove.part(drummer).toggled(step).notation()
    }
    :pass => {
      tab.click("Pass from {drummer.label}")
      legs = passing.legs(groove, @habits, drummer)
      if @parts[seat].has('x') and legs.any(leg => @locked[leg.receiver.seat()]) { return none }
      next.parts = parts_of(passing.after_pass(groove, @habits, drummer))
    }
    :meter => {
      steps = [8, 8, 12, 16][choice % 4]
      tab.click("{steps} steps")
      if steps != groove.steps and @locked.has(true) { return none }
      next.parts = parts_of(circle_of(@unmetered.join("-")).resized(steps))
    }
    :clear => {
      for i in 0..6 {
        if not @locked[i] { next.parts[i] = ".".repeat(groove.steps) }
      }

      expect tab.is_disabled("Clear") == (next == self)
      if next != self { tab.click("Clear") }
    }
    :start_from => {
      tab.click("Start from Backbeat")
      if groove.steps != 8 and @locked.has(true) { return none }
      next.habits = habits_of([1, 2, 1, 3, 2, 4])
      for i, part in parts_of(circle_of(backbeat)) {
        if not @locked[i] { next.parts[i] = part }
      }
    }
    :habit => {
      tab.type("{drummer.label}'s habit", "{choice % 3}")
      next.habits.by_seat[seat] = choice % 3
    }
    :undo => tab.press("u")
  }

  if move != :meter and next.parts != @parts { next.unmetered = next.parts }
  next
}

// Each seat's description is far quicker to read than its dots.
fn locked_parts(tab: BrowserTab) -> List<Text?> {
  tab.texts(css(".seat .sr-only")).map(about => {
    if about.ends_with("Locked.") { some(Text(about.cut('.').0)) } else { none }
  })
}

test "whatever is pressed, the jam agrees with a plain model, and no locked part changes" {
  set_time_limit(120s)
  var rng = random.new(each(0..6))

  // Unison makes long passes common.
  tab = open_saved_jam(["x..x...."; 6], habits: "0-0-0-0-0-0")
  tab.set_frame_rate(1)
  unison = List.filled(6, Text("x..x...."))
  var model = Model { parts: unison, habits: habits_of([0; 6]), unmetered: unison }
  var earlier = List<Model>(), seen = locked_parts(tab)
  for _ in 0..50 {
    (move, drummer) = (moves[rng.below(moves.size)], Drummer.all[rng.below(6)])

    // A square that's pressed during a pass is tested by itself, in jam_panel.tests.
    if move == :square and not model.locked[drummer.seat()] { wait(5s) }
    outcome = model.make(tab, move, drummer, rng.below(24))
    expect notices(tab) == if outcome is none { 1 } else { 0 }
    if outcome is none { tab.click("Dismiss") }
    if move == :undo {
      model = earlier.pop() else model
    } else if outcome is some(next) and next != model {
      earlier.push(replace(edit model, next))
    }

    // The next move comes at once, or some legs later.
    for leg in 0..=rng.below(3) {
      if leg > 0 { wait(810ms) }
      now = locked_parts(tab)
      for seat, part in now {
        expect (part is not none) == model.locked[seat]
        if part is not none and seen[seat] is not none { expect part == seen[seat] }
      }

      seen = now
    }

    expect tab.is_disabled("Undo") == earlier.is_empty()
    if tab.count(css(".flight")) == 0 { expect rings(tab) == model.parts.join("-") }
  }
}
