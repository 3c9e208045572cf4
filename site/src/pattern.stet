// One bar of rhythm, as a ring of steps that each hold a hit or a rest.

pub const max_steps = 16

pub type Steps = Int where 1 <= it <= max_steps

// Bit n stands for step n. The solver compares many thousands of patterns, and bits make that
// cheap.
pub type Pattern { pub readonly steps: Steps, bits: u32 }
  claim @bits >> @steps == 0

pub fn Pattern.silence(steps: Steps) -> Pattern {
  claim result.steps == steps and result.is_silent()

  Pattern { steps, bits: 0 }
}

pub fn Pattern.all(steps: Steps) -> List<Pattern> {
  claim every pattern: Pattern { result.has(pattern) == (pattern.steps == steps) }

  patterns = List.filled_by(1 << steps, bits => Pattern { steps, bits: u32(bits) })
  prove every pattern: Pattern {
    if pattern.steps == steps {
      pattern.bits < patterns.size and patterns[pattern.bits] == pattern
    }
  }

  patterns
}

pub fn Pattern.has_hit(self, step: Int) -> Bool { 0 <= step < @steps and (@bits >> step) & 1 == 1 }

pub fn Pattern.is_silent(self) -> Bool {
  claim result == every step in 0..max_steps { not @has_hit(step) }

  @bits == 0
}

// The steps that have a hit, in order.
pub fn Pattern.hits(self) -> List<Int> {
  claim every step: Int { result.has(step) == @has_hit(step) }

  List.filled_by(@steps, step => step).filter(step => @has_hit(step))
}

pub fn Pattern.merged(self, other: Pattern) -> Pattern {
  require other.steps == @steps
  claim result.steps == @steps

  // A merged pattern has a hit exactly where one of its two sources had one.
  claim every step in 0..@steps {
    result.has_hit(step) == (@has_hit(step) != other.has_hit(step))
  }

  claim result.is_silent() == (self == other)

  Pattern { steps: @steps, bits: @bits ^ other.bits }
}

// Every hit comes `delay` steps later, and those that fall off the end come round to the start.
pub fn Pattern.delayed(self, delay: Size) -> Pattern {
  claim result.steps == @steps and result.is_silent() == @is_silent()
  claim every step in 0..@steps { result.has_hit((step + delay) % @steps) == @has_hit(step) }

  shift = delay % @steps
  wrapped = @bits >> (@steps - shift)
  rest = @bits ^ (wrapped << (@steps - shift))
  Pattern { steps: @steps, bits: (rest << shift) | wrapped }
}

pub proof fn delays_add_up(pattern: Pattern, first: u8, second: u8) {
  spec twice = pattern.delayed(first).delayed(second)
  spec once = pattern.delayed(Int(first) + second)
  claim twice == once

  prove every step in 0..pattern.steps { twice.has_hit(step) == once.has_hit(step) } by {
    spec middle = (step - second).floor_mod(pattern.steps)
    spec origin = (middle - first).floor_mod(pattern.steps)
    prove (middle + second) % pattern.steps == step by { cases pattern.steps }
    prove (origin + first) % pattern.steps == middle
    prove (origin + (Int(first) + second)) % pattern.steps == step
  }
}

// Turns a rest into a hit, or a hit into a rest.
pub fn Pattern.toggled(self, step: Int) -> Pattern {
  require 0 <= step < @steps
  claim result.steps == @steps
  claim every other in 0..@steps {
    (result.has_hit(other) != @has_hit(other)) == (other == step)
  }

  Pattern { steps: @steps, bits: @bits ^ (u32(1) << step) }
}

// Divides the bar into another number of steps, and moves each hit to the nearest of them.
pub fn Pattern.resized(self, steps: Steps) -> Pattern {
  var pattern = Pattern.silence(steps)
  for hit in @hits() {
    nearest = (2 * hit * steps + @steps) / (2 * @steps) % steps
    if not pattern.has_hit(nearest) { pattern = pattern.toggled(nearest) }
  }

  pattern
}

// Writes an x for each hit and a dot for each rest, as in "x..x..x.".
pub fn Pattern.notation(self) -> Text {
  var text = ""
  for step in 0..@steps {
    text.push(if @has_hit(step) { 'x' } else { '.' })
  }

  text
}

pub fn Pattern.parse(notation: Str) -> Pattern? {
  var pattern = Pattern.silence(try Steps.of(notation.size))
  for step, mark in notation.bytes {
    match mark {
      'x' => pattern = pattern.toggled(step)
      '.' => {}
      else => return none
    }
  }

  pattern
}
