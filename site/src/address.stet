// The level or homemade puzzle that the page's address asks for.
import router
import ./game { Puzzle }
import ./levels
import ./link
import ./progress

// A visit begins where the player left off. That's chosen once, so that a win doesn't change it.
var usual_level = progress.first_unsolved() else levels.all[0]
live linked_level = link.decode(router.query("puzzle") else "").map(levels.homemade)
pub live level = @linked_level else levels.find(router.query("groove") else "") else @usual_level
pub live is_link_broken = router.query("puzzle") is not none and @linked_level is none

pub fn go_to(puzzle: Puzzle) { router.push("?puzzle={link.encode(puzzle)}") }
