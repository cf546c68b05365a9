# Reviews

## 2027-01-09, at 6fdd70c
I called the built package from throwaway programs. I tried the README's example in a project of its
own, known shifts, stretches and mirrors on five screens, and about 59,000 random calibrations with
NaNs and "lost" codes, on screens from 1 by 1 to 32,768 by 32,768, with clicks and zooms after each.
None panicked or clicked off the screen. I also tried corner checks with more and less head movement,
one check after another, an eye that's lost over part of the screen, and very many targets. The time
grows with their square, but 18,000 take 0.5 s and 72,000 take 5 s.

The screen below is 1920 by 1080. *Full*, *top left* and *bottom right* are the sessions of
tests/checking.tests, with its span of 5 and radius of 25, and its eyes that read 40 px to the right.
*Simulated* means demo/simulator.stet with a span of 15 and a radius of 25, where a good calibration
misses by 10 px and none at all by 48.

### Bugs
**1. One stray reading from an eye that's otherwise lost at a target spoils the whole correction.**
A tracker that loses an eye in a corner, and finds it wrongly for one frame, gives this.
- Input: full's 30 targets, with 60 samples at each. The head is at 0, 0, 600, and both eyes read
  exactly 40 px to the right. At the last target, 1821, 1026, the right eye is `Eye.lost()`, except
  that in the fourth sample it's open and reads 961, 526. The left eye is right in all 60.
- Right answer: a look at 960, 540 then gives 960, 540, and the map there is 1 by 1. NOTES.md says
  that stray readings within a look aren't fitted to, and this is one reading of that look's 61. The
  package gives just that if the reading is lost too, or if the right eye's other 59 are there.
- What it did: it adopted an offset that gives 980, 551 for that look, with both eyes valid. Both
  maps ask for 121 by 67 there.
- Simulated, on `session(6, 5)` for seeds 0 to 199, with the right eye lost at the last target but
  for one reading of 900, 500: 117 calibrations are refused, and the later miss averages 46 px.
  Without that reading all 200 are adopted, and it's 10 px. If the reading is only 300 px above
  where it should be, 196 are adopted and it's 23 px.

### For the owner to decide
Each of these follows a rule that's written down, and each can hurt a user. The worst is first.
1. **A check of a healthy corner can wreck the rest of the screen, and far more often than README.md
   says if she holds her head still.** This is NOTES.md's first open question. I simulated a
   `session(6, 5)` and then nine targets in a corner, with no drift, for 1,000 seeds. The README's 15
   adoptions are for a head that sways 4 cm each way during the check. With 1 cm there are 63, and
   with none there are 94 at top left's targets and 121 at bottom right's. Those take the later miss
   from 10 px to over 40, and leave 9 cells of 64 with a size. With 15 px of drift and a still head,
   994 are adopted, where the README has 33%. Should targets that cover so little be able to replace
   the correction?
2. **The README's way round that erases what earlier checks found.** Take full, and then top left
   with all 20 samples of its first look 100 px too far right. Five samples at 196, 54 now zoom for
   a 61 by 31 button. Then pass full along with bottom right, as the README suggests. The top left
   corner gets full's old sizes back, and the same samples click at 196, 54, which is 100 px from
   what she looked at. Should the advice be to pass every check since the last full session?
3. **A check with no aims leaves clicks on a size that it showed to be too small.** Take full, and
   then top left's targets with three samples at each, those at 96, 54 being 150 px too far right.
   The map at 246, 54 is 301 wide, but the click map is still 61 by 31, and five samples there click
   without a zoom. Looks of full length do the same if they're too unsteady for an aim, as with x off
   by -80, -40, 0, 40 and 80. The ticket has each map go by itself, but rule 10 says that she never
   clicks where her calibration showed the button to be too small.
4. **Checking the next area forgets where a bad target's positions land.** Take full, and then top
   left with all of the look at 500, 290 landing on 800, 290. Both maps there grow to 601 by 31. Then
   check x = 730, 930 and 1130, with top left's rows and runs. The click map falls to 21 by 11, and
   her look at 500, 290 clicks 300 px away, though it was never measured again. Rule 13 asks for
   this, and rules 6 and 10 forbid it.
5. **After a knock, a check that's refused keeps sizes that no longer hold.** I moved the simulated
   tracker's `offset` from 25 to 50, and checked top left's targets. 74 checks of 1,000 were
   `:kept`, and the map's buttons then caught 69% of later positions.
6. **A still head that's badly tracked loses what was known of the head,** against rule 8. After a
   simulated knock and a still session, the later miss is 10 px and the buttons catch 99%. If the
   head's z is read with 10 mm of noise, those are 20 px and 76%, though 6 mm does no harm. If just
   one sample of the 1,800 has its head at 0, 0, 0, they're 30 px and 53%.
7. **One look at the wrong target throws a session away.** If the 13th of 30 simulated looks is still
   at the 12th target, none of 200 first calibrations is adopted. The map allows for the miss, but
   nothing tells the caller which look to repeat.

## 2027-01-09, at 3383ec6
The code hasn't changed since the review above, so its findings stand. I looked where it didn't,
again from throwaway programs: how the head moves during a session, pointing with one eye, and
readings past an edge. These gave no trouble:
- Shuffling a session's looks, splitting it up, passing it twice or swapping the eyes moved no
  position, in 300 simulated sessions. Moving the head's origin by 9 m moved none by over 1 px.
- 20,000 clicks on single pixels, through their zooms, all hit on odd, tall and very wide screens.
- A look 160 px or more below the screen stayed on its edge after all but one of 3,000 simulated
  calibrations. That one was of 4 by 4 targets, and gave a position 70 px above it.

The screen and *simulated* are as above. Each exact session has full's 30 targets, with 60 samples
at each, a span of 15 and a radius of 25. The head is at 0, 0, 600 unless it's given. Each simulated
figure is for seeds 0 to 199, and a *knock* moves the tracker's `offset` from 25 to 50 after a
`session(6, 5)`. A still session after a knock misses by 10 px, and its buttons catch 99%.

### Bugs
**1. Leaning in steadily during a session spoils what was known of nearer and farther, and she then
clicks far off with no zoom.** It takes 24 mm of lean, and a tracker whose picture is a little wider
at the bottom than at the top.
- Input: for a look at x, y with the head at 0, 0, z, let s = 600 / z and v = (y − 540) / 540. Both
  eyes read 960 + (x − 960)(s + 0.02v), 540 + (y − 540)s. That warp is 16 px at the corner targets.
  First calibrate with z = 570 + 15 (i mod 5) at target i, counting from 0. Then add 50 to every x
  that's read, and calibrate with z = 612, 606, 600, 594 and 588 for the five rows.
- Right answer: a look at 1700, 540 from z = 550 gives about that, and one at 1821, 54 from z = 600
  does too. NOTES.md says that a head is still if it moved only in step with the targets, and by
  rule 8 and README.md that keeps what was known, including the stretch. With z at 600 throughout,
  the package gives 1694, 540 and 1821, 54, and with 5 mm a row it's within a pixel of those.
- What it did: it adopted a correction that scores 0.0, and gives 1630, 540 and 1804, 54. The click
  map is 1 by 1 at both, and `answer` clicks there for a 16 px button. With a warp of 0.03, the
  first is 1597, 540.
- The simulator has no such warp, and this lean only takes its miss to 11 px. But if, after a knock,
  she leans in as she looks outward, by 50 mm times the mean of u² and v², where those are 1 at the
  outer targets, the miss is 21 px and the buttons catch 75%.

**2. If the head moves for less than half of each look, the move is thrown out as strays.** A
calibration that says "look at the dot, and now lean to one side" gives this.
- Input: both eyes read 40 + 2h px to the right, where h is the head's x. In each look, h is 0 for
  40 samples, and then 30 for 20 samples, or −30 at the odd-numbered targets.
- Right answer: a look at 960, 540 with h = 30 gives 960, 540, and the sizes are 1 by 1. Every
  reading is exact, and NOTES.md says that a head that jumps within a look isn't a stray. The
  package gives just that if the head has moved for 30 samples of the 60.
- What it did: it adopted a plain offset, which gives 1020, 540. The click map is 121 by 1, so she
  zooms and doesn't click wrongly. Moving for 10 samples or for 29 gives the same position.
- Simulated, with the head 40 mm away on each axis for the last 10 samples of each look, a first
  calibration misses by 25 px. For the last 30 samples, it's 9 px.

### For the owner to decide
The worst is first. README.md names the limits behind 1 and 2, but not what they do to a click.
1. **`answer` clicks with an eye that isn't fitted, by the fitted eye's sizes.** Calibrate with the
   right eye lost, and then lose the left. Simulated, 98% of 56 px buttons are clicked with no zoom,
   and 76% of those clicks miss. README.md says that `Position.eyes` tells you, but neither `answer`
   nor `aim` returns it, and the example doesn't look. Should such an aim zoom or wait?
2. **A first calibration with a still head looks good, and then half of her clicks miss.** Simulated,
   all 200 are adopted. Once her head sways the usual 4 cm, nearly every 56 px button is clicked with
   no zoom, and 47% of those clicks miss. Neither the `Trial` nor the corrector says that the head
   was never fitted, or that it's now outside what was measured.
3. **Two still sittings in one call can lose what was known of the head,** against the words of
   rule 8, though together they pass the 5 mm. After a knock, I passed two still sessions from seats
   15 mm apart, with `offset` at 50 and then 60. The later miss is 21 px, and the buttons catch 72%.
   From one seat, those are 11 px and 99%.
4. **Errors that cancel between the eyes aren't corrected, so falling back to one eye clicks off the
   button.** Let both eyes read 40 px to the right, plus 0.05 (x − 960) for the left and minus that
   for the right. An offset wins the tie, and both eyes are fitted. A look at 1760, 540 with the left
   eye alone then clicks 1797, 540, by a size of 1 by 1. README.md says only that one eye is less
   steady. Should each eye also be scored alone?
5. **A tracker that sees each eye on just its half of the screen has only one half corrected.** With
   the left eye seen at x below 960, the right eye elsewhere, and both 40 px off, the left is at 11
   of the 23 fitted targets and isn't fitted. Its half stays 40 px off. The click map allows for it.
6. **A stretch can't be undone for readings over a quarter of a screen past an edge,** though they're
   valid up to a whole screen, and neither README.md nor NOTES.md gives that limit. A display that's
   scaled to 150% can give readings of 1.5 times the target. A look at 1600, 900 then gives
   1507, 838, and the click map is 241 by 67. At 125% it's exact.
