// The six drummers, clockwise from the top of the circle.

pub const drummer_count = 6

pub table Drummer | label: Str | instrument: Str {
  ada             | "Ada"      | "bass drum"
  bo              | "Bo"       | "snare"
  cleo            | "Cleo"     | "shaker"
  dev             | "Dev"      | "conga"
  esi             | "Esi"      | "claves"
  finn            | "Finn"     | "bell"
}

pub fn Drummer.seat(self) -> Int { Int(self) }

// The drummer who sits this many places farther round, or back if it's negative.
pub fn Drummer.ahead(self, places: Int) -> Drummer {
  claim result.seat() == (@seat() + places).floor_mod(6)
  claim never panics

  Drummer.all[(@seat() + places.floor_mod(drummer_count)) % drummer_count]
}
