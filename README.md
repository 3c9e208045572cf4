# Pass the Beat Along

A rhythm puzzle in a web page. Six drummers sit round a fire, each looping one bar that's drawn as a ring of dots. Press one, and the next takes up that pattern a few steps late and merges it with their own, so that hits which coincide become rests. Get everyone playing the target groove in as few passes as you can. The page synthesizes all of its sound.

- **Pass** with a click, a tap or a drummer's initial, A to F. Hover, or hold a finger down, to see first what it would do. An empty outline is a hit that's still needed, and a crossed dot has to go.
- **Listen.** Hear the target plays what you're aiming for, and Replay gives a bar to each stage so far.
- **Grooves** has fifteen levels. Par earns three stars, and the browser keeps your best. Undo and Hint cost nothing.
- **Jam** lets you write a groove, and scramble it into a puzzle whose link you can send to a friend. The link lasts, but the jam itself is gone after a reload.

It's written in Stet, whose pages are experimental. It has been tried only in Chromium, and needs Node 22.15 or later to build.

    stet run --watch    # serves the page, and prints its address
    stet test
    stet prove
    stet release        # writes the site to site/dist

## Open questions

SPEC.md leaves these open, and this is how they're decided.

- **Does the giver keep their pattern?** Yes, or there would soon be nobody playing.
- **What does a silenced drummer send on?** The incoming pattern after their own delay, so delays add up along the way.
- **How long is a lap?** Six legs. A pattern that silences the other five comes home, where its giver merges it as anyone would, and there it stops.
- **Does someone who was already resting count as silenced?** No. A pass from a silent drummer changes nothing, and still counts.
- **When is a change heard?** From the step after the dots change, without waiting for the bar line. Quick passes can cut a stage short, which is what Replay is for.

## The rules that it keeps

**A merged pattern has a hit exactly where one of its two sources had one.** That's proved, and so is that a delay moves every hit by the same number of steps (pattern.stet).

**A pass continues only through drummers it has silenced, and never exceeds one lap.** That's proved. It's also proved that a pass never stops early, that each receiver merges the delayed pattern with their own, and that nobody's part changes unless everyone between the giver and them has just fallen silent (passing.stet).

**What is heard always matches the dots from the next bar onward.** The dots and the sound are read from one score, even while the target or a replay is playing. It's proved that a speaker which obeys the conductor has a hit booked for every dot that's coming up and for nothing else, however the score changes (conductor.stet). These parts are only tested: that the page draws that score and cues the conductor in time, that no hit is booked twice, and the conversion of steps to seconds. Sound that has left the browser can't be called back, so a change reaches wireless headphones a moment late, even across a bar line.

It's proved too that a game is won just when its passes lead to the target, that any route the solver finds does reach its target, and that a scrambled groove can be solved.

The rest is only tested. That includes that par is the fewest passes possible, that hints lead there, that a link reads back as its puzzle, saved stars, and all that the page shows and says. The tests listen through a fake speaker. Of the real one they check only that Chromium accepts its calls, and the instruments have been measured but not judged by ear.

## The code

It's all in site/src.

| | |
|-|-|
| Rules, with no vars or views | pattern, drummer, circle, passing, game, solver, scramble, link, levels |
| Sound and timing, likewise | score, conductor, metronome, voices |
| Words and positions, likewise | commentary, marks, geometry |
| State | session, jam, progress, playback, speaker, commands |
| Views | app, stage, seat, portrait, dot, ghosts, fire, panel, chart, stars, jam_panel, songbook, help |

The page uses Stet's look, icons, dialog, toasts and shortcuts, and extra/undo in the jam. A puzzle doesn't use extra/undo, since its list of passes is already its history. The chart and the jam's squares don't use extra/data_table, since they're a picture of a bar, with nothing to sort or filter. There are no tooltips, because a pass is previewed on the rings and in a line that a touch screen shows too. Jam is one toggle and not a set of tabs, because the circle stays on screen in both.
