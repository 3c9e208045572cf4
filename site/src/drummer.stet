// The six drummers, clockwise from the top of the circle.

pub const drummer_count = 6

// A drummer's habit is how many steps late they take up whatever they're handed.
pub table Drummer | label: Str | instrument: Str | habit: Size {
  ada             | "Ada"      | "bass drum"     | 1
  bo              | "Bo"       | "snare"         | 2
  cleo            | "Cleo"     | "shaker"        | 1
  dev             | "Dev"      | "conga"         | 3
  esi             | "Esi"      | "claves"        | 2
  finn            | "Finn"     | "bell"          | 4
}

pub fn Drummer.seat(self) -> Int { Int(self) }

// The drummer who sits this many places farther round, or back if it's negative.
pub fn Drummer.ahead(self, places: Int) -> Drummer {
  claim result.seat() == (@seat() + places).floor_mod(6)
  claim never panics

  Drummer.all[(@seat() + places.floor_mod(drummer_count)) % drummer_count]
}
