import ./helpers { circle_of }

test "a circle is written in seating order" {
  circle = circle_of("x...-.x..-..x.-...x-xx..-....")
  expect circle.part(:bo).hits() == [1] and circle.part(:esi).hits() == [0, 1]
  expect circle.notation() == "x...-.x..-..x.-...x-xx..-...."
}

test "a circle needs six parts of one length" {
  expect Circle.parse(each("", "-----", "x-x-x-x-x", "x-x-x-x-x-x-x", "x-x-x-x-x-xx")) is none
}
