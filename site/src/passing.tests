import ./habits { usual_habits }
import ./helpers { circle_of, habits_of, notation_of }

fn passed(notation: Str, giver: Drummer, habits: Habits = usual_habits) -> Text {
  after_pass(circle_of(notation), habits, giver).notation()
}

test "the giver plays on, and the next drummer merges a late copy" {
  expect passed("xx..-.xx.-x...-....-....-....", :ada) == "xx..-.x.x-x...-....-....-...."
}

test "the last drummer passes to the first" {
  expect passed("x...-....-....-....-....-.x..", :finn) == "x.x.-....-....-....-....-.x.."
}

test "a drummer who falls silent sends the pattern on, and the delays add up" {
  expect passed("x...-..x.-x...-x...-....-....", :ada) == "x...-....-x..x-x...-....-...."
}

test "a drummer who was already resting takes the pattern and stops it" {
  expect passed("x...-....-x...-....-....-....", :ada) == "x...-..x.-x...-....-....-...."
}

test "silence goes no farther than the next drummer" {
  expect legs(Circle.silence(8), usual_habits, each(Drummer.all)).size == 1
}

test "a pass that silences everyone stops where it began" {
  circle = circle_of("xx-xx-xx-xx-xx-xx")
  expect legs(circle, usual_habits, :cleo).map(leg => leg.receiver)
    == [:dev, :esi, :finn, :ada, :bo, :cleo]
  expect after_pass(circle, usual_habits, :cleo).is_silent()
}

test "a pattern that comes home is merged by its giver" {
  expect passed("x...-..x.-...x-..x.-x...-x...", :ada) == "xx..-....-....-....-....-...."
}

test "a habit of 0 is on time, and one that's longer than the bar wraps round it" {
  habits = habits_of([1, 0, each(3, 11), 3, 2, 4])
  expect passed("x..x....-x..x....-x.......-........-........-........", :ada, habits: habits)
    == "x..x....-........-x..x..x.-........-........-........"
}

test "a lap that comes home on time silences its giver too, and stops" {
  (circle, habits) = (circle_of("x..x....-".repeat(5) + "x..x...."), habits_of([0, 0, 0, 0, 0, 8]))
  expect legs(circle, habits, :ada).size == 6 and after_pass(circle, habits, :ada).is_silent()
}

// The rules again, on plain text. Bars of two steps make long passes common.
fn plain_pass(take rows: List<Text>, habits: [Habit], giver: Int) -> List<Text> {
  var moving = rows[giver]
  for distance in 1..=6 {
    seat = (giver + distance) % 6
    for _ in 0..habits[seat] {
      moving = "{moving[moving.size - 1..]}{moving[..moving.size - 1]}"
    }

    var merged = ""
    for step in 0..moving.size {
      merged.push(if moving[step] == rows[seat][step] { '.' } else { 'x' })
    }

    rows[seat] = merged
    if rows[seat].has('x') { break }
  }

  rows
}

test "a pass agrees with a plain model" (marks: [[Bool; 16]; 6], giver: Drummer, drawn: Habits) {
  habits = each(usual_habits, drawn)
  steps = each(1, 2, 8, 12, 16)
  rows = marks.map(row => notation_of(row[..steps]))
  expect passed(rows.join("-"), giver, habits: habits)
    == plain_pass(rows, habits.by_seat, giver.seat()).join("-")
}
