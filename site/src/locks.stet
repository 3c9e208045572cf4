// Whose parts are locked in the jam.
import ./circle { Circle }
import ./drummer { Drummer, drummer_count }

pub data Locks { by_seat: [Bool; drummer_count] }

pub const no_locks = Locks { by_seat: [false; drummer_count] }

pub fn Locks.has(self, drummer: Drummer) -> Bool { @by_seat[drummer.seat()] }

pub fn Locks.toggled(self, drummer: Drummer) -> Locks {
  claim every other: Drummer { (result.has(other) != @has(other)) == (other == drummer) }

  var by_seat = @by_seat
  by_seat[drummer.seat()] = not @has(drummer)
  Locks { by_seat }
}

// The locked drummers whose parts differ between two grooves. In another meter, every part does.
pub fn Locks.broken_by(self, before: Circle, after: Circle) -> List<Drummer> {
  claim every drummer: Drummer {
    result.has(drummer) == (@has(drummer) and before.part(drummer) != after.part(drummer))
  }

  Drummer.all.filter(drummer => @has(drummer) and before.part(drummer) != after.part(drummer))
}

// The locked drummers' names in seating order, with dashes between them.
pub fn Locks.notation(self) -> Text {
  Drummer.all.filter(drummer => @has(drummer)).map(drummer => drummer.name).join("-")
}

pub fn Locks.parse(notation: Str) -> Locks? {
  var locks = no_locks
  if notation.is_empty() { return locks }
  for name in notation.split('-') {
    drummer = try Drummer.from_name(name)
    locks.by_seat[drummer.seat()] = true
  }

  locks
}
