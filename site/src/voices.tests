fn peak(samples: [F32]) -> F32 { samples.map(sample => sample.abs()).max() else 0.0 }

// A rough pitch, from how often a twentieth of a second rises through zero. The noise of the attack
// is skipped.
fn pitch(drummer: Drummer) -> Int {
  whole = stroke(drummer)
  samples = whole[sample_rate / 50..]
  20 * List.filled_by(sample_rate / 20, i => i).count(i => samples[i] < 0.0 <= samples[i + 1])
}

test "each stroke can be heard at once, without clipping or clicking" {
  samples = stroke(each(Drummer.all))
  expect samples.all(sample => -0.8 < sample < 0.8)
  expect peak(samples[..sample_rate / 50]) > 0.1
  expect samples[0] == 0.0 and peak(samples[samples.size - 10..]) < 0.0001
}

test "the instruments run from deep to bright, well apart" {
  pitches = [Drummer.ada, :dev, :finn, :esi, :cleo].map(pitch)
  expect 50 <= pitches[0] <= 130
  for i in 1..pitches.size { expect pitches[i] >= 2 * pitches[i - 1] }
}

test "the echo dies away, and differs between the ears" {
  left = echo(0)
  expect peak(left[left.size / 2..]) < peak(left) / 8.0
  expect left != echo(1)
}
