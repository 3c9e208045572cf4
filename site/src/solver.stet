// Finds the fewest passes from one groove to another.
import ./circle { Circle }
import ./drummer { Drummer }
import ./passing

data Trail { givers: List<Drummer>, end: Circle }

// Searches breadth first, and returns none if it would take more than `limit` passes.
pub fn shortest_route(start: Circle, target: Circle, limit: Size) -> List<Drummer>? {
  claim if result is some(route) { passing.followed(start, route) == target }

  if start == target { return List<Drummer>() }
  var seen = Set.of([start])
  var trails: List<Trail> = [Trail { givers: [], end: start }]
  for _ in 0..limit {
    invariant every trail in trails { passing.followed(start, trail.givers) == trail.end }

    var longer = List<Trail>()
    for trail in trails {
      for giver in Drummer.all {
        end = passing.after_pass(trail.end, giver)
        if seen.has(end) { continue }
        seen.add(end)
        givers = trail.givers + [giver]
        if end == target { return givers }
        longer.push(Trail { givers, end })
      }
    }

    trails = longer
  }

  none
}
