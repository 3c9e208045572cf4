import ./helpers { circle_of }

fn passed(notation: Str, giver: Drummer) -> Text {
  after_pass(circle_of(notation), giver).notation()
}

test "the giver plays on, and the next drummer merges a late copy" {
  expect passed("xx..-.xx.-x...-....-....-....", :ada) == "xx..-.x.x-x...-....-....-...."
}

test "the last drummer passes to the first" {
  expect passed("x...-....-....-....-....-.x..", :finn) == "x.x.-....-....-....-....-.x.."
}

test "a drummer who falls silent sends the pattern on, and the delays add up" {
  expect passed("x...-..x.-x...-x...-....-....", :ada) == "x...-....-x..x-x...-....-...."
}

test "a drummer who was already resting takes the pattern and stops it" {
  expect passed("x...-....-x...-....-....-....", :ada) == "x...-..x.-x...-....-....-...."
}

test "silence goes no farther than the next drummer" {
  expect hops(Circle.silence(8), each(Drummer.all)).size == 1
}

test "a pass that silences everyone stops where it began" {
  circle = circle_of("xx-xx-xx-xx-xx-xx")
  expect hops(circle, :cleo).map(hop => hop.receiver) == [:dev, :esi, :finn, :ada, :bo, :cleo]
  expect after_pass(circle, :cleo).is_silent()
}

test "a pattern that comes home is merged by its giver" {
  expect passed("x...-..x.-...x-..x.-x...-x...", :ada) == "xx..-....-....-....-....-...."
}

// The rules again, on plain text. Bars of two steps make long passes common.
fn plain_pass(take rows: List<Text>, giver: Int) -> List<Text> {
  habits = [1, 2, 1, 3, 2, 4]
  var moving = rows[giver]
  for distance in 1..=6 {
    seat = (giver + distance) % 6
    for _ in 0..habits[seat] {
      moving = "{moving[moving.size - 1..]}{moving[..moving.size - 1]}"
    }

    var merged = ""
    for step in 0..moving.size {
      merged.push(if moving[step] == rows[seat][step] { '.' } else { 'x' })
    }

    rows[seat] = merged
    if rows[seat].has('x') { break }
  }

  rows
}

test "a pass agrees with a plain model" (marks: [[Bool; 16]; 6], giver: Drummer) {
  steps = each(1, 2, 8, 12, 16)
  rows = marks.map(row => row[..steps].map(is_hit => if is_hit { "x" } else { "." }).join(""))
  expect passed(rows.join("-"), giver) == plain_pass(rows, giver.seat()).join("-")
}
