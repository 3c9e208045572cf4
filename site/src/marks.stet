// How a part is shown beside the one that's wanted.
import ./pattern { Pattern }

pub type Mark = right | extra | missing | rest

pub fn at(step: Int, part: Pattern, wanted: Pattern) -> Mark {
  // A dot is filled just where there's a hit, and outlined just where one is wanted.
  claim (result is :right | :extra) == part.has_hit(step)
  claim (result is :right | :missing) == wanted.has_hit(step)

  compare(part.has_hit(step), wanted.has_hit(step))
}

table compare(is_played: Bool, is_wanted: Bool) -> Mark {
  true  | true  => :right
  true  | false => :extra
  false | true  => :missing
  false | false => :rest
}

// A part in words, for those who can't see its dots. Musicians count from one.
pub fn spoken(part: Pattern) -> Text {
  if part.is_silent() { return "nothing" }
  part.hits().map(step => "{step + 1}").join(" ")
}
