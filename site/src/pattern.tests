fn pattern(notation: Str) -> Pattern { Pattern.parse(notation) else panic("that isn't a pattern") }

test "hits that coincide become rests, and the others are kept" {
  expect pattern("xx..").merged(pattern("x.x.")).notation() == ".xx."
  expect pattern("x..x").merged(pattern("x..x")).is_silent()
}

test "a delay carries the last hits round to the start of the bar" {
  expect pattern("x..x..x.").delayed(3).notation() == ".x.x..x."
  expect pattern("x..........x").delayed(1).notation() == "xx.........."
  expect pattern("x.............xx").delayed(4).hits() == [2, 3, 4]
  expect pattern("xx..").delayed(each(0, 4, 8)).notation() == "xx.."
}

test "notation reads back" (first: Bool, rest: List<Bool>) {
  var notation = if first { "x" } else { "." }
  for is_hit in rest[..min(rest.size, 15)] {
    notation.push(if is_hit { 'x' } else { '.' })
  }

  expect pattern(notation).notation() == notation
}

test "other text isn't a pattern" {
  expect Pattern.parse(each("", "x.o.", "x. .", "é", "x................")) is none
}

test "a change of meter moves each hit to the nearest step, and none cancel" {
  expect pattern("x..x..x.").resized(16).notation() == "x.....x.....x..."
  expect pattern("xxxxxxxx").resized(12).notation() == "x.xx.xx.xx.x"
  expect pattern("x..xx..........x").resized(8).notation() == "x.x....."
}
