// The pass that's in the air. A pass counts at once, but is shown and heard a leg at a time.
import ./passing { Leg }

const leg_time = 800ms

// The legs that have yet to land.
pub var legs: List<Leg> = []

// This changes with each pass, so that its animation begins again even if the pass before was on
// its way to the same drummer.
pub var animation_key = 0

pub action set_off(route: List<Leg>) {
  restart if running

  @animation_key += 1
  @legs = route
  while not @legs.is_empty() {
    await sleep(leg_time)
    _ = @legs.remove(0)
  }
}

pub fn land() {
  set_off.stop()
  @legs = []
}
