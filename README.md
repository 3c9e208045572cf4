# Pass the Beat Along

A rhythm puzzle in a web page. Six drummers sit round a fire, each looping one bar that's drawn as a ring of dots. Press one, and the next takes up that pattern a few steps late and merges it with their own, so that hits which coincide become rests. Get everyone playing the target groove in as few passes as you can. The page synthesizes all of its sound.

- **Pass** with a click, a tap or a drummer's initial, A to F. Hover, or hold a finger down, to see first what it would do. An empty outline is a hit that's still needed, and a crossed dot has to go.
- **Habits** say how late each drummer takes a pattern up, from 0 steps, which is on time, to 15. The arrows show them. The usual ones are 1, 2, 1, 3, 2 and 4 from Ada to Finn, but each puzzle has its own, which can't be changed. A habit wraps round the bar, so 11 in eight steps moves hits as 3 does.
- **Listen.** Hear the target plays what you're aiming for, and Replay gives a bar to each stage so far.
- **Grooves** has 24 levels, and the last nine have other habits than the usual. Par earns three stars, and the browser keeps your best. Undo and Hint cost nothing.
- **Jam** lets you write a groove, set the habits, and scramble it into a puzzle whose link you can send to a friend. It starts with the open puzzle's target and habits, which a button brings back at any time. Undo takes back changes to the groove, the habits and the locks, in order. Once you've changed any of those, or the tempo, the browser keeps it, and it's the same in every tab. Undo can't go back past a reload or another tab's change.
- **The tempo's figure** follows its slider. The music takes up the new tempo when the slider is let go, or a touch on it is interrupted.
- **Typing in a habit's list,** as in "3 late", only sets the habit. A key that goes on spelling one of the choices is never a shortcut. Any other shortcut works there as usual.
- **A change of meter** moves each hit to the nearest step. Until a part is changed in some other way, every meter is made from the groove as it was before the first change of meter, so going back gives it exactly. A habit, a lock, the tempo and a change that has been undone don't count as changing a part. A reload or another tab's change ends this, as it ends Undo, and meters are then made from the groove as it stands.
- **A lock**, beside a drummer's name in the jam, keeps their part as it is, and shows on their ring. They play on, can pass, and can be given another habit. Clear and "Start from" work round the locked parts. A press on a locked square, a change of meter, "Start from" in another meter and a pass that would change a locked part are all stopped: the jam stays as it was, Undo gains no step, and the page says who is locked. Puzzles, scrambles and links take no notice of locks.
- **A scramble** has a par of exactly 3, 5 or 7, in any meter. It's refused only for silence, or if no start is that far from the groove, and then the page says what to try.
- **A link** holds a start, a target, a tempo and, unless they're the usual ones, the habits, as in `_1-4-1-3-2-4`.
- **A phone held sideways** keeps the whole circle in view, and the controls scroll beside it.

It's written in Stet, whose pages are experimental. It has been tried only in Chromium, and needs Node 22.15 or later to build.

    stet run --watch    # serves the page, and prints its address
    stet test --scripts # the scripts in test/ need Chromium
    stet prove
    stet release        # writes the site to site/dist

## Open questions

SPEC.md and the tickets leave these open, and this is how they're decided.

- **How long can a pause be while a habit is typed?** Any length, since a swallowed key does less harm than a pass that wasn't meant. So after "3 l", A doesn't pass until another letter has been typed or the focus has left. The browser still picks the choice, and Chromium starts afresh after a second's pause.
- **Does the giver keep their pattern?** Yes, or there would soon be nobody playing.
- **What does a silenced drummer send on?** The incoming pattern after their own delay, so delays add up along the way.
- **How long is a lap?** Six legs. A pattern that silences the other five comes home, where its giver merges it as anyone would, and there it stops.
- **Does someone who was already resting count as silenced?** No.
- **When is a change heard?** From the step after the dots change, without waiting for the bar line. Quick passes can cut a stage short, which is what Replay is for.

The owner has settled these.

- **A stage** is what's playing once a pass has come to rest. The legs of a long pass are heard for 0.8 seconds each, which is less than a bar, and Replay leaves them out. The jam has no Replay.
- **An unfinished attempt** is kept only while its puzzle is open. A reload, another level or a scramble drops its passes.
- **A pass from a silent drummer** changes nothing, and still counts.
- **An arrow** shows a changed habit at once, since the next pass will use that. A pass that's in the air flies on with the old one, and neither the change nor its Undo makes it land early.
- **An easier scramble** is advised only if Easy would work. Otherwise, and for silence, the advice is to change the groove or the habits.
- **A pass that would change a locked part** is stopped whole before it sets off, even if the lock is several legs away or is the giver's own at the end of a lap, and hovering previews nothing. A pass from a silent drummer changes no part, so no lock stops it.
- **Locking a drummer while a pass is on its way to them** lands it at once, and the lock keeps the part that it left. Any other lock lets it fly on.
- **The page names as locked** those whose parts would have changed. For another meter that's everyone who is locked, even if they're silent.
- **Locking doesn't start the music,** as setting a habit doesn't. A press that a lock stops does, unless it's paused, as it would have without the lock.

## The rules that it keeps

The proofs hold whatever the habits are. They cover the rules and not the page, so it's only tested that each control uses the right rule, and that the page shows and says its answer. Nor do they rule out an action stopping with an error.

**A merged pattern has a hit exactly where one of its two sources had one.** That's proved, and so is that a delay moves every hit by the same number of steps (pattern.stet).

**A pass continues only through drummers it has silenced, and never exceeds one lap.** That's proved. It's proved too that it never stops early, that everyone it reaches merges the delayed pattern with their own, and that nobody else's part changes (passing.stet).

**The delay that an arrow shows is the delay that its drummer uses.** It's proved that each leg of a pass is delayed by its receiver's habit (passing.stet), and that passes in a puzzle use that puzzle's habits (game.stet). That the arrows show those habits, and that passes in the jam use the jam's, is only tested.

**What is heard always matches the dots from the next bar onward.** The dots and the sound are read from one score, even while the target or a replay is playing. Hits are booked with the speaker a little ahead of time. It's proved that the bars and steps come in order (score.stet), that the bookings are one hit for each dot and nothing else, however the score changes (conductor.stet), and that a dot is marked as played just when its step has a hit (marks.stet). Timing, sound and drawing are only tested:

- That the page draws that score, and books each hit early enough and for the right moment. listening.tests makes twelve random sequences of 30 moves, of every kind, and compares a fake speaker with the lit dots at each step of the music. In four of them the sound takes up to 0.6 seconds to reach the ear.
- That the browser plays what's booked. test/sound.mjs records the built page through passes, Undo, the target, Replay and Pause, and works out from the samples who struck at each step. It checks each instrument's pitch and side, and that nothing clips. Chromium renders that sound to memory, so no test has a real device, and nobody has judged the instruments by ear.
- That the dots can be seen. test/pixels.mjs reads the rings, the chart and the jam's squares from pictures, at a laptop's width and a phone's, and the rings on a phone that's held sideways.

Sound that has left the browser can't be called back, so with wireless headphones the rings and the chart wait until a change can be heard. That relies on the latency that the browser reports. The jam's squares and locks answer a press at once, a ring shows its lock when its dots have caught up, and the music runs on for that moment after Pause or before a count-in.

**Par is the fewest passes possible.** It's proved that every puzzle can be solved in its par and in no fewer, whether it's a level, a link or a scramble (solver.stet, game.stet). It's proved too that a puzzle is won just when its passes lead to the target. Stars are only tested.

**A hint points along a shortest route.** It's proved that it names a pass on such a route, that it counts the passes that are left, and that it says to turn back just when the target is more than par away (game.stet).

**A scramble needs just the passes that were asked for.** It's proved that it leads to the given groove, under the given habits, in that many passes and no fewer. It's proved too that it's refused only for silence or if no start is that far away, and that an easier one is advised just when Easy would work (scramble.stet). The page opens a scramble through its link, and it's only tested that a link gives back the same puzzle, for you or a friend. So is the speed: test/scramble.mjs allows five seconds each for the slowest jams that were found, which took under a tenth of a second.

**Changes of meter alone never lose a groove,** up to a reload or another tab's change. It's proved that going back gives it exactly, that a meter which was tried on the way makes no difference to the next, and that an edit or a pass gives the meters a new groove to start from just when it changes a part (draft.stet). It's only tested that hits move to the nearest step, and that the page holds on to the first groove through habits, locks, the tempo and Undo. meters.tests takes drawn grooves round the meters with each of those in between.

**Setting a habit never changes a part.** That's only tested. spelling.tests types every choice in every list, and drawn runs of them at three speeds, and tries each drummer's key at each point in a choice.

**Once the page has loaded, hints and scrambles work whatever the connection does.** They're worked out in a worker, whose script is fetched when it's first needed. If that fails, or hasn't answered in a second, the page does the work itself. It's only tested: test/offline.mjs spoils the connection in seven ways, allows five seconds for each answer, and checks that nothing happens again when the connection comes back.

**A part never changes while it's locked.** Three parts of that are proved:

- An edit, a change of meter or a pass in the jam is refused just when it would change a locked part. Otherwise all of it is made (draft.stet).
- Clear, and "Start from" a puzzle in the jam's meter, replace just the unlocked parts (draft.stet).
- A pass that's allowed doesn't change a locked part on its way, even for one leg (passing.stet).

It's only tested that a locked part stays the same through Undo, a reload and another tab's changes, and when it's locked while a pass is in the air. locking.tests compares six random sequences of 50 moves with a plain model, and watches the locked parts as passes fly.

**Every stage of a puzzle can be heard.** It's proved that the stages are the start and the result of each pass, and that Undo in a puzzle takes back just the last pass (game.stet). That Replay gives each stage a bar is only tested.

Everything else is only tested, including saving stars, saving and undoing a jam, and that the last nine levels need their habits.

## The code

It's all in site/src, apart from the scripts in test/, which drive the built page.

| | |
|-|-|
| Rules, with no vars or views | pattern, drummer, habits, circle, passing, game, solver, solver_proof, scramble, scramble_proof, link, levels, locks, draft |
| Sound and timing, likewise | score, conductor, metronome, voices |
| Words and positions, likewise | commentary, marks, geometry, spelling |
| State | session, jam, progress, playback, speaker, commands, background |
| Views | app, stage, seat, portrait, dot, ghosts, fire, panel, chart, stars, jam_panel, songbook, help |

The page uses Stet's look, icons, dialog, toasts and shortcuts, and extra/undo in the jam. A puzzle doesn't use extra/undo, since its list of passes is already its history. The chart and the jam's squares don't use extra/data_table, since they're a picture of a bar, with nothing to sort or filter. A habit is picked from the browser's own list and not widgets/menus, since its options are plain text and a phone has its own picker. There are no tooltips, because a pass is previewed on the rings and in a line that a touch screen shows too. Jam is one toggle and not a set of tabs, because the circle stays on screen in both.
