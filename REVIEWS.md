# Reviews

## 2027-01-08, at 5535551, after locks were added

**No bug was found.** All of this was tried on the built page in Chromium, with no real phone, screen reader or loudspeaker.

- The ticket's cases, with small variations, and locks by mouse, touch and keys, and in the accessibility tree. The jam fits 1280 by 800 from all 24 levels, and nothing scrolls sideways on a phone.
- 1,350 random moves in the jam, many during a pass, against a model written for this review. At 1,164 steps of the music, the strokes booked on the browser's own audio clock were compared with the lit dots.
- 1,202 scrambles in five meters, mostly of sparse or repeating grooves. The 768 that were made had the right target, habits, link and par, by a separate search. The slowest took 0.4 seconds on a busy machine. The refusals weren't checked.
- All 24 levels and 74 scrambles, solved in par by hints. Replay, Back, Forward, and keys with Ctrl or Alt held.
- Two tabs, including one that was frozen and one brought back by Back. Links that were broken, unsolvable or very long, and links of one and five steps. A slow connection, and forced colors.

### For the owner to decide

Each was seen, and may be what you want.

1. **A lock can keep a part other than the one on screen.** With Backbeat's target in the jam, pass from Ada and lock Bo within 0.8 seconds. His squares show `..x...x.` as the lock is pressed, and he's locked silent. Someone who locks him to save his part loses it, and the page says nothing. Two Undos bring it back. README.md has this as an open question.
2. **Another tab can make Clear final.** Press Clear, and then move the tempo by one in a second tab. Undo is now unavailable in the first, so the unlocked parts are gone, though Undo doesn't cover the tempo. README.md says that Undo stops at another tab's change or a reload.
3. **"Start from" can do nothing without saying why.** Clear Backbeat's jam, lock all six and press "Start from Backbeat". Nothing changes, and the page doesn't say who is locked. It has replaced "only the unlocked parts", but a player may take it that the locks stopped it.
4. **Notices of a lock pile up over the controls.** Each stopped press adds one, even with the same words, up to three for five seconds. At 1280 by 800, three cover Tricky, Fiendish and Esi's and Finn's habits. On a phone, one covers the squares or buttons at the bottom of the screen.
