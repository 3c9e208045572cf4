// What the six drummers are playing at one moment.
import ./drummer { Drummer, drummer_count }
import ./pattern { Pattern, Steps }

pub type Circle { pub readonly steps: Steps, parts: [Pattern; drummer_count] }
  claim every part in @parts { part.steps == @steps }

pub fn Circle.silence(steps: Steps) -> Circle {
  Circle { steps, parts: [Pattern.silence(steps); drummer_count] }
}

pub fn Circle.part(self, drummer: Drummer) -> Pattern {
  claim result.steps == @steps

  @parts[drummer.seat()]
}

pub fn Circle.with_part(self, drummer: Drummer, part: Pattern) -> Circle {
  require part.steps == @steps
  claim result.steps == @steps and result.part(drummer) == part
  claim every other: Drummer { other == drummer or result.part(other) == @part(other) }

  var parts = @parts
  parts[drummer.seat()] = part
  Circle { steps: @steps, parts }
}

// The same groove in another meter.
pub fn Circle.resized(self, steps: Steps) -> Circle {
  // The loop would give the same, but the prover can't see that, and Draft.groove's claim needs it.
  if steps == @steps { return self }

  var circle = Circle.silence(steps)
  for drummer in Drummer.all {
    circle = circle.with_part(drummer, @part(drummer).resized(steps))
  }

  circle
}

pub fn Circle.is_silent(self) -> Bool {
  claim result == every drummer: Drummer { @part(drummer).is_silent() }

  @parts.all(part => part.is_silent())
}

// How many drummers are playing the part that `target` gives them.
pub fn Circle.parts_right(self, target: Circle) -> Int {
  Drummer.all.count(drummer => @part(drummer) == target.part(drummer))
}

// The six parts in seating order, with dashes between them.
pub fn Circle.notation(self) -> Text { @parts.map(part => part.notation()).join("-") }

pub fn Circle.parse(notation: Str) -> Circle? {
  rows = notation.split('-').list()
  if rows.size != drummer_count { return none }
  var circle = Circle.silence(try Steps.of(rows[0].size))
  for drummer in Drummer.all {
    part = try Pattern.parse(rows[drummer.seat()])
    if part.steps != circle.steps { return none }
    circle = circle.with_part(drummer, part)
  }

  circle
}
