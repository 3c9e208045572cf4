// How many steps late each drummer takes up whatever they're handed.
import ./drummer { Drummer, drummer_count }

pub const max_habit = 15

// It can be longer than the bar, and then wraps round it.
pub type Habit = Int where 0 <= it <= max_habit

pub data Habits { by_seat: [Habit; drummer_count] }

pub const usual_habits = Habits { by_seat: [1, 2, 1, 3, 2, 4] }

pub fn Habits.of(self, drummer: Drummer) -> Habit { @by_seat[drummer.seat()] }
