test "a bar is four beats, however many steps it has" (tempo: Tempo, steps: Steps) {
  metronome = Metronome(2.0, tempo, steps)
  expect metronome.time_of(0) == 2.0

  // As many bars as there are beats in a minute take four minutes.
  expect metronome.time_of(tempo * steps).is_near(242.0, 0.000_001)
}

// The last of these ticks comes after years of playing.
test "each tick begins when it's booked for" (tempo: Tempo, steps: Steps, count: u32) {
  metronome = Metronome(each(0.1, 86_400.3), tempo, steps)
  tick = Int(count)
  (before, after) = (metronome.time_of(tick) - 0.001, metronome.time_of(tick) + 0.001)
  expect metronome.tick_at(before) == tick - 1 and metronome.tick_after(before) == tick
  expect metronome.tick_at(after) == tick and metronome.tick_after(after) == tick + 1
}

test "nothing is booked before the first tick, however long the count-in" {
  expect Metronome(5.0, 160, 16).tick_after(0.0) == 0
}
