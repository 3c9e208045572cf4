# Pass the Beat Along

Pass the Beat Along is a rhythm puzzle in a web page. Six drummers sit round a fire, and each loops one bar of rhythm, which is drawn as a ring of dots. When you press a drummer, the next one takes up that pattern a few steps late and merges it with their own. Your aim is to get everyone playing a target groove in as few passes as you can. You can also make up a groove of your own, and send it to a friend as a puzzle. The page synthesizes all of its sound.

## Start it

You need Stet, and Node 22.15 or later. Run this in the project's folder, and open the address that it prints, which is usually http://127.0.0.1:8080.

    stet run --watch

## Solve a first puzzle

The page opens on Backbeat. Each ring is one bar of eight steps, read clockwise from the top. A filled dot is a hit, an empty outline is a hit that's still needed, and a crossed dot is one that has to go. In the examples here, `x` is a hit and `.` is a rest.

Bo is silent, and should be playing steps 3 and 7. Ada sits just before him, and the arrow between them says +2, so he takes up her pattern two steps late. Press Ada.

    Ada plays         x...x...
    Two steps late    ..x...x.
    Bo had            ........
    Bo now plays      ..x...x.

The music starts, and the page says "That's the groove!" and gives you three stars.

Press "Next groove" for Tresillo, where Esi has a hit too many. Press Dev, and see his hit cancel hers on step 2.

    Dev plays         ....x..x
    Two steps late    .x....x.
    Esi had           xx.x....
    Esi now plays     x..x..x.

Now press Bo, who has the hits that Cleo needs, and you've solved this one too.

## The rules

### Passing

- You pass with a click, a tap or a drummer's initial, from A to F. To see first what a pass would do, hover over the drummer or hold a finger on them.
- The giver keeps their pattern. The next drummer delays it and merges it with their own, so the result has a hit exactly where one of the two had one, and hits that coincide become rests.
- A drummer whom this silences sends the incoming pattern on, after their own delay, so the delays add up along the way. Someone who was already resting doesn't count as silenced.
- Each move from one drummer to the next is a *leg*, and a pass never exceeds one lap of six legs. A pattern that silences the other five comes home, where its giver merges it as anyone would, and there it stops.
- A pass from a silent drummer changes nothing, and still counts.

### Habits

- A drummer's *habit* is how late they take a pattern up, from 0 steps, which is on time, to 15. It wraps round the bar, so 11 in a bar of eight steps moves hits as 3 does.
- The usual habits are 1, 2, 1, 3, 2 and 4, from Ada to Finn. Each puzzle has its own, which can't be changed. In the jam you set them, and that never changes a part.
- The delay that an arrow shows is the delay that its drummer uses. An arrow shows a changed habit at once, since the next pass will use that. A pass that's in the air flies on with the old one, and neither the change nor its Undo makes it land early.
- Typing in a habit's list, as in "3 late", only sets the habit. A key that goes on spelling one of the choices is never a shortcut, and any other shortcut works there as usual. You may pause for any length of time, so after "3 l", A doesn't pass until another letter has been typed or the focus has left.

### Puzzles

- Grooves lists 24 levels, and the last nine have other habits than the usual ones.
- *Par* is the fewest passes that can solve a puzzle. It earns three stars, and the browser keeps your best result for each level.
- Undo takes back the last pass. Hint points along a shortest route, or says to turn back if the target is more than par away. Neither costs anything.
- An unfinished attempt is kept only while its puzzle is open. A reload, another level or a scramble drops its passes.

### Listening

- What is heard always matches the dots from the next bar onward. In fact a change is heard from the step after the dots change, without waiting for the bar line.
- "Hear the target" plays the groove that you're aiming for.
- A *stage* is what's playing once a pass has come to rest. Quick passes can cut a stage short, so Replay gives a bar to each stage so far. The legs of a long pass are heard for 0.8 seconds each, which is less than a bar, and Replay leaves them out. The jam has no Replay.
- A pass, or a press that's meant to change the jam's parts, starts the music unless you've paused it. It does so even if a lock stops it. Locking a drummer, setting a habit or the tempo, and Undo don't start it.
- Sound that has left the browser can't be called back, so with wireless headphones the rings and the chart wait until a change can be heard. The jam's squares and locks answer a press at once, and a ring shows its lock when its dots have caught up. The music runs on for that moment after Pause or before a count-in.

### The jam

- Jam lets you write a groove by pressing squares or by passing, and set its habits and tempo.
- It starts with the open puzzle's target, habits and tempo. "Start from" brings back that target and those habits at any time.
- Once you've changed the groove, the habits, the locks or the tempo, the browser keeps the jam, and it's the same in every tab.
- Undo takes back changes to the groove, the habits and the locks, in order. It leaves the tempo alone, and it can't go back past a reload or another tab's change, even a change of tempo.
- The tempo's figure follows its slider. The music takes up the new tempo when the slider is let go, or when a touch on it is interrupted.

### Meters

- A change of meter, to 8, 12 or 16 steps, moves each hit to the nearest step.
- Changes of meter alone never lose a groove. Until a part is changed in some other way, every meter is made from the groove as it was before the first change of meter, so going back gives it exactly. A habit, a lock, the tempo and a change that has been undone don't count as changing a part, but a part that's changed and then changed back does.
- A reload or another tab's change ends this, and meters are then made from the groove as it stands.

### Locks

- The lock beside a drummer's name in the jam shows on their ring too. A part never changes while it's locked. Its drummer plays on, can pass, and can be given another habit.
- Clear and "Start from" work round the locked parts, and give no notice, even if all six are locked.
- A lock stops a press on one of its squares, a change of meter, "Start from" in another meter, and a pass that would change its part. The jam stays as it was, and Undo gains no step.
- The page then names the locked drummers whose parts would have changed. For another meter that's everyone who is locked, even if they're silent.
- A pass is stopped whole before it sets off, even if the lock is several legs away or is the giver's own at the end of a lap, and hovering previews nothing. A pass from a silent drummer changes no part, so no lock stops it.
- Locking a drummer while a pass is on its way to them lands it at once, and the lock keeps the part that it left. Any other lock lets it fly on.
- Puzzles, scrambles and links take no notice of locks.

### Scrambles and links

- A *scramble* turns the jam into a puzzle whose target is that groove. Its par is exactly 3, 5 or 7, in any meter.
- It's refused only for silence, or if no start is that far from the groove. The page then advises an easier scramble if Easy would work. Otherwise, and for silence, it advises changing the groove or the habits.
- You can send the puzzle's link to a friend. A link holds a start, a target, a tempo and, unless they're the usual ones, the habits, as in `_1-4-1-3-2-4`.

### Phones and connections

- A phone that's held sideways keeps the whole circle in view, and the controls scroll beside it.
- Once the page has loaded, hints and scrambles work whatever the connection does. They're worked out in a worker, whose script is fetched when it's first needed. If that fails, or hasn't answered in a second, the page does the work itself.

## Limits

- A window of about 800 by 600 doesn't show the whole circle at once, so you have to scroll.
- Stet's pages are experimental, and this one has been tried only in Chromium, with no real phone or loudspeaker. Nobody has judged the instruments by ear.
- The wait for wireless headphones relies on the latency that the browser reports.
- When you type a habit, it's the browser that picks the choice, and Chromium starts afresh after a second's pause. So a very slow "12 late" may not give 12.

## What is proved, and what is only tested

The compiler proves the claims in the files that are named here, for every input and whatever the habits are. The proofs cover the rules and not the page. So it's only tested that each control uses the right rule, and that the page shows and says its answer. Nor do the proofs rule out an action stopping with an error.

**Passing.** It's proved that a merged pattern has a hit exactly where one of its two sources had one, and that a delay moves every hit by the same number of steps (pattern.stet). It's proved that a pass continues only through drummers it has silenced, never stops early and never exceeds one lap, that everyone it reaches merges the delayed pattern with their own, and that nobody else's part changes (passing.stet).

**Habits.** It's proved that each leg of a pass is delayed by its receiver's habit (passing.stet), and that passes in a puzzle use that puzzle's habits (game.stet). It's only tested that the arrows show those habits, that passes in the jam use the jam's, and that setting a habit changes no part. spelling.tests types every choice in every list, and drawn runs of them at three speeds, and tries each drummer's key at each point in a choice.

**Puzzles.** It's proved that every puzzle can be solved in its par and in no fewer, whether it's a level, a link or a scramble (solver.stet, game.stet). It's proved that a puzzle is won just when its passes lead to the target, and that Undo takes back just the last pass. It's proved that a hint names a pass on a shortest route, counts the passes that are left, and says to turn back just when the target is more than par away (game.stet). Stars are only tested.

**Listening.** The dots and the sound are read from one score, even while the target or a replay is playing, and hits are booked with the speaker a little ahead of time. It's proved that the bars and steps come in order (score.stet), that the bookings are one hit for each dot and nothing else, however the score changes (conductor.stet), and that a dot is marked as played just when its step has a hit (marks.stet). It's proved too that a puzzle's stages are its start and the result of each pass (game.stet). That Replay gives each stage a bar is only tested, and so are timing, sound and drawing:

- listening.tests checks that the page draws that score, and books each hit early enough and for the right moment. It makes twelve random sequences of 30 moves, of every kind, and compares a fake speaker with the lit dots at each step of the music. In four of them the sound takes up to 0.6 seconds to reach the ear.
- test/sound.mjs checks that the browser plays what's booked. It records the built page through passes, Undo, the target, Replay and Pause, and works out from the samples who struck at each step. It checks each instrument's pitch and side, and that nothing clips. Chromium renders that sound to memory, and not to a device.
- test/pixels.mjs checks that the dots can be seen. It reads the rings, the chart and the jam's squares from pictures, at a laptop's width and a phone's, and the rings on a phone that's held sideways.

**Meters.** It's proved that going back to a meter gives the groove exactly, that a meter which was tried on the way makes no difference to the next, and that an edit or a pass gives the meters a new groove to start from just when it changes a part (draft.stet). It's only tested that hits move to the nearest step, and that the page holds on to the first groove through habits, locks, the tempo and Undo. meters.tests takes drawn grooves round the meters with each of those in between.

**Locks.** It's proved that an edit, a change of meter or a pass in the jam is refused just when it would change a locked part, and that otherwise all of it is made. It's proved that Clear, and "Start from" a puzzle in the jam's meter, replace just the unlocked parts (draft.stet). It's proved too that a pass that's allowed doesn't change a locked part on its way, even for one leg (passing.stet). It's only tested that a locked part stays the same through Undo, a reload and another tab's changes, and when it's locked while a pass is in the air. jam_model.tests compares six random sequences of 50 moves with a plain model, and watches the locked parts as passes fly.

**Scrambles and links.** It's proved that a scramble leads to the given groove, under the given habits, in the passes that were asked for and no fewer. It's proved too that it's refused only for silence or if no start is that far away, and that an easier one is advised just when Easy would work (scramble.stet). The page opens a scramble through its link, and it's only tested that a link gives back the same puzzle, for you or a friend. So is the speed: test/scramble.mjs allows five seconds each for the slowest jams that were found, which took under a tenth of a second.

**Connections.** It's only tested that hints and scrambles work without one. test/offline.mjs spoils the connection in seven ways, allows five seconds for each answer, and checks that nothing happens again when the connection comes back.

Everything else is only tested too, including the layout, saving stars, saving and undoing a jam, and that the last nine levels need their habits.

## The code

These commands check the page and release it.

    stet test --scripts  # runs the tests, some of which need Chromium
    stet prove           # proves the claims
    stet release         # does both, and writes the site to site/dist

The code is all in site/src, apart from the scripts in test/, which drive the built page.

| Job | Files |
|-|-|
| Rules, with no vars or views | pattern, drummer, habits, circle, passing, game, solver, solver_proof, scramble, scramble_proof, link, levels, locks, draft, saved_jam |
| Sound and timing, likewise | score, conductor, metronome, voices |
| Words and positions, likewise | commentary, marks, geometry, spelling |
| State | session, address, attempt, progress, jam, flight, hints, recitals, playback |
| What a press does | commands, solving, jamming, scrambling |
| The browser's sound and workers | speaker, background |
| Views | app, stage, seat, portrait, dot, ghosts, fire, panel, chart, stars, jam_panel, songbook, help |

To follow a press, begin with solving.stet for a puzzle, or with `make` in jamming.stet, which every change to the jam goes through. session.stet says which of the two the circle is showing. The page works on the jam as a `Draft`, and the browser keeps it as a `SavedJam`. The layouts are listed at the top of app.css, and the helpers that tests share are in helpers.tests.

The page uses Stet's look, icons, dialog, toasts and shortcuts, and extra/undo in the jam. A puzzle doesn't use extra/undo, since its list of passes is already its history. The chart and the jam's squares don't use extra/data_table, since they're a picture of a bar, with nothing to sort or filter. A habit is picked from the browser's own list and not widgets/menus, since its options are plain text and a phone has its own picker. There are no tooltips, because a pass is previewed on the rings and in a line that a touch screen shows too. Jam is one toggle and not a set of tabs, because the circle stays on screen in both.
