// The player's best result on each level, which the browser keeps between visits.
import json { Json }
import storage
import ./game
import ./levels { Level }

data Progress { fewest_passes: Map<Text, Int> = Map() }
Progress is Json

live saved = storage.slot("progress", Progress {})

pub live total_stars = levels.all.sum(level => stars(level))

pub fn stars(level: Level) -> Int {
  passes = @saved.value.fewest_passes.get(level.id) else return 0
  game.stars(passes, level.puzzle.par)
}

pub fn first_unsolved() -> Level? { levels.all.first_where(level => stars(level) == 0) }

pub fn record_win(id: Str, passes: Int) {
  @saved.change(it => it.fewest_passes[id] = min(passes, it.fewest_passes.get(id) else passes))
}
