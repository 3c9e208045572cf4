import ./circle { Circle }

pub fn circle_of(notation: Str) -> Circle {
  Circle.parse(notation) else panic("that isn't a circle")
}
