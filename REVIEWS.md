# Reviews

## 2027-01-08, at 5535551, after locks were added

**No bug was found.** All of this was tried on the built page in Chromium, with no real phone, screen reader or loudspeaker.

- The ticket's cases, with small variations, and locks by mouse, touch and keys, and in the accessibility tree. The jam fits 1280 by 800 from all 24 levels, and nothing scrolls sideways on a phone.
- 1,350 random moves in the jam, many during a pass, against a model written for this review. At 1,164 steps of the music, the strokes booked on the browser's own audio clock were compared with the lit dots.
- 1,202 scrambles in five meters, mostly of sparse or repeating grooves. The 768 that were made had the right target, habits, link and par, by a separate search. The slowest took 0.4 seconds on a busy machine. The refusals weren't checked.
- All 24 levels and 74 scrambles, solved in par by hints. Replay, Back, Forward, and keys with Ctrl or Alt held.
- Two tabs, including one that was frozen and one brought back by Back. Links that were broken, unsolvable or very long, and links of one and five steps. A slow connection, and forced colors.

### For the owner to decide

Each was seen, and may be what you want.

1. **A lock can keep a part other than the one on screen.** With Backbeat's target in the jam, pass from Ada and lock Bo within 0.8 seconds. His squares show `..x...x.` as the lock is pressed, and he's locked silent. Someone who locks him to save his part loses it, and the page says nothing. Two Undos bring it back. README.md has this as an open question.
2. **Another tab can make Clear final.** Press Clear, and then move the tempo by one in a second tab. Undo is now unavailable in the first, so the unlocked parts are gone, though Undo doesn't cover the tempo. README.md says that Undo stops at another tab's change or a reload.
3. **"Start from" can do nothing without saying why.** Clear Backbeat's jam, lock all six and press "Start from Backbeat". Nothing changes, and the page doesn't say who is locked. It has replaced "only the unlocked parts", but a player may take it that the locks stopped it.
4. **Notices of a lock pile up over the controls.** Each stopped press adds one, even with the same words, up to three for five seconds. At 1280 by 800, three cover Tricky, Fiendish and Esi's and Finn's habits. On a phone, one covers the squares or buttons at the bottom of the screen.

## 2027-01-08, at ffd4dfa, where the last review didn't look

Its bug and its four points for the owner have since been fixed.

**One bug was found, and it loses no work.** All of this was tried on the built page in Chromium, again with no real phone, screen reader or loudspeaker.

- 315 refused scrambles and 145 that were made, from 210 jams, against a separate backward search. Every refusal and its advice were right.
- 1,182 random moves in puzzles against a model, with 356 hints and 53 wins, mixed with Replay, the target, the jam, Back and reloads. The rings, figures, commentary and stars agreed. So did the levels' tips, with routes in par.
- 1,200 moves in the jam with no lock on, made alike in this build and the one before locks (7f80736). Nothing differed. A tab left open from that build can't overwrite a lock, and says that it couldn't save.
- Sound: 181 bars in a hidden tab, starting with a Replay, had no stroke booked late and the right number at each step. Some 7,500 strokes left no audio nodes behind. Nothing clipped at five sample rates from 8 to 192 kHz, and a pass woke suspended sound.
- Storage that's full, blocked or cleared. A worker's script that's missing, slow or replaced by a web page. An attempt of 1,000 passes, links with tracking or punctuation added, Caps Lock, reduced motion, and 13 window sizes from 280 to 2,560 pixels wide.

### Bug: Hint and the scrambles take over two minutes when the connection goes dead

- **Input.** Open Habanera and let it load, without asking for a hint or a scramble. Have the connection stop answering while the browser still thinks that it's online, as in a tunnel. Press Hint, or Jam and then Easy. To get this on one machine, stop the server, and put a listener on its port that accepts nothing and whose queue is full.
- **The right answer.** The hint or the puzzle, within seconds. README.md says that "hints and scrambles work without a connection", and each takes under a second to work out.
- **What it did.** The hint came after 134 seconds, and a second one took another 135. Easy took 134 seconds, with the scramble buttons disabled and no word of why. With a server that took the connection and never replied, Easy still hadn't finished after seven minutes. There's no wait if a hint was given before the connection died, or if the browser knows that it's offline, which is the case that test/offline.mjs tries.

### For the owner to decide

Each was seen, and may be what you want.

1. **Trying another meter rewrites the groove for good.** With Bembé's target in the jam, press "8 steps" and then "12 steps". Finn's `x.x.xx.x.x.x` comes back as `x.x..x..xx.x`, and Dev has lost two of his four hits. It's saved at once with no notice, so only Undo, before a reload, brings it back.
2. **Typing a habit's name makes a pass.** With Backbeat's target in the jam, focus Cleo's habit and type "on time". The habit is set, and the last letter passes from Esi, which changes Finn's part. Undo takes it back.
3. **The tempo can't be read while it's dragged.** The label stayed at 112 until the slider was let go at 158, so an exact tempo takes guesses or the arrow keys.
4. **A phone held sideways can't show the whole circle.** At 844 by 390 it opens on Ada and half of Bo and Finn, and the circle is taller than the screen.

Two wins in two tabs, about a tenth of a second apart or less, kept only one level's stars. Half a second apart, both were kept. One player couldn't do that by hand, so it isn't counted as a bug.
