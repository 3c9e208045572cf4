// How many steps late each drummer takes up whatever they're handed.
import ./drummer { Drummer, drummer_count }

pub const max_habit = 15

// It can be longer than the bar, and then wraps round it.
pub type Habit = Int where 0 <= it <= max_habit

pub data Habits { by_seat: [Habit; drummer_count] }

pub const usual_habits = Habits { by_seat: [1, 2, 1, 3, 2, 4] }

pub fn Habits.of(self, drummer: Drummer) -> Habit { @by_seat[drummer.seat()] }

pub fn Habits.with_habit(self, drummer: Drummer, habit: Habit) -> Habits {
  claim result.of(drummer) == habit
  claim every other: Drummer { other == drummer or result.of(other) == @of(other) }

  var by_seat = @by_seat
  by_seat[drummer.seat()] = habit
  Habits { by_seat }
}

// The six numbers in seating order, with dashes between them.
pub fn Habits.notation(self) -> Text { @by_seat.map(habit => "{habit}").join("-") }

pub fn Habits.parse(notation: Str) -> Habits? {
  numbers = notation.split('-').list()
  if numbers.size != drummer_count { return none }
  var habits = usual_habits
  for seat, number in numbers {
    habits.by_seat[seat] = try Habit.of(try number.bytes.parse_digits(10))
  }

  habits
}
