import ./helpers { circle_of }

fn from_ada(notation: Str) -> Text { describe(passing.hops(circle_of(notation), :ada)) }

test "the hits that are gained and lost are counted" {
  expect from_ada("x...-....-....-....-....-....") == "Bo takes it 2 steps late, and gains 1 hit."
  expect from_ada("xx..-x.xx-....-....-....-....") == "Bo takes it 2 steps late, and loses 2 hits."
  expect from_ada("xxx.-.x.x-....-....-....-....")
    == "Bo takes it 2 steps late, and gains 2 hits but loses 1."
  expect from_ada("....-.x.x-....-....-....-....")
    == "There are no hits to hand on, so nothing changes."
}

test "everyone who falls silent is named" {
  expect from_ada("x.-x.-..-..-..-..")
    == "Bo falls silent and sends it on. Cleo takes it 1 step late, and gains 1 hit."
  expect from_ada("x-x-x-x-x-x")
    == "Bo, Cleo, Dev, Esi and Finn fall silent and send it on. Ada falls silent. That's a full lap."
}
