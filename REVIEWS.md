# Reviews

## 2027-01-09, at 6fdd70c
I called the built package from throwaway programs. I tried the README's example in a project of its
own, known shifts, stretches and mirrors on five screens, and about 59,000 random calibrations with
NaNs and "lost" codes, on screens from 1 by 1 to 32,768 by 32,768, with clicks and zooms after each.
None panicked or clicked off the screen. I also tried corner checks with more and less head movement,
one check after another, an eye that's lost over part of the screen, and very many targets. The time
grows with their square, but 18,000 take 0.5 s and 72,000 take 5 s.

The screen below is 1920 by 1080. *Full*, *top left* and *bottom right* are the sessions of
tests/checking.tests, with its span of 5 and radius of 25, and its eyes that read 40 px to the right.
*Simulated* means demo/simulator.stet with a span of 15 and a radius of 25, where a good calibration
misses by 10 px and none at all by 48.

### Bugs
**1. One stray reading from an eye that's otherwise lost at a target spoils the whole correction.**
A tracker that loses an eye in a corner, and finds it wrongly for one frame, gives this.
- Input: full's 30 targets, with 60 samples at each. The head is at 0, 0, 600, and both eyes read
  exactly 40 px to the right. At the last target, 1821, 1026, the right eye is `Eye.lost()`, except
  that in the fourth sample it's open and reads 961, 526. The left eye is right in all 60.
- Right answer: a look at 960, 540 then gives 960, 540, and the map there is 1 by 1. NOTES.md says
  that stray readings within a look aren't fitted to, and this is one reading of that look's 61. The
  package gives just that if the reading is lost too, or if the right eye's other 59 are there.
- What it did: it adopted an offset that gives 980, 551 for that look, with both eyes valid. Both
  maps ask for 121 by 67 there.
- Simulated, on `session(6, 5)` for seeds 0 to 199, with the right eye lost at the last target but
  for one reading of 900, 500: 117 calibrations are refused, and the later miss averages 46 px.
  Without that reading all 200 are adopted, and it's 10 px. If the reading is only 300 px above
  where it should be, 196 are adopted and it's 23 px.

### For the owner to decide
Each of these follows a rule that's written down, and each can hurt a user. The worst is first.
1. **A check of a healthy corner can wreck the rest of the screen, and far more often than README.md
   says if she holds her head still.** This is NOTES.md's first open question. I simulated a
   `session(6, 5)` and then nine targets in a corner, with no drift, for 1,000 seeds. The README's 15
   adoptions are for a head that sways 4 cm each way during the check. With 1 cm there are 63, and
   with none there are 94 at top left's targets and 121 at bottom right's. Those take the later miss
   from 10 px to over 40, and leave 9 cells of 64 with a size. With 15 px of drift and a still head,
   994 are adopted, where the README has 33%. Should targets that cover so little be able to replace
   the correction?
2. **The README's way round that erases what earlier checks found.** Take full, and then top left
   with all 20 samples of its first look 100 px too far right. Five samples at 196, 54 now zoom for
   a 61 by 31 button. Then pass full along with bottom right, as the README suggests. The top left
   corner gets full's old sizes back, and the same samples click at 196, 54, which is 100 px from
   what she looked at. Should the advice be to pass every check since the last full session?
3. **A check with no aims leaves clicks on a size that it showed to be too small.** Take full, and
   then top left's targets with three samples at each, those at 96, 54 being 150 px too far right.
   The map at 246, 54 is 301 wide, but the click map is still 61 by 31, and five samples there click
   without a zoom. Looks of full length do the same if they're too unsteady for an aim, as with x off
   by -80, -40, 0, 40 and 80. The ticket has each map go by itself, but rule 10 says that she never
   clicks where her calibration showed the button to be too small.
4. **Checking the next area forgets where a bad target's positions land.** Take full, and then top
   left with all of the look at 500, 290 landing on 800, 290. Both maps there grow to 601 by 31. Then
   check x = 730, 930 and 1130, with top left's rows and runs. The click map falls to 21 by 11, and
   her look at 500, 290 clicks 300 px away, though it was never measured again. Rule 13 asks for
   this, and rules 6 and 10 forbid it.
5. **After a knock, a check that's refused keeps sizes that no longer hold.** I moved the simulated
   tracker's `offset` from 25 to 50, and checked top left's targets. 74 checks of 1,000 were
   `:kept`, and the map's buttons then caught 69% of later positions.
6. **A still head that's badly tracked loses what was known of the head,** against rule 8. After a
   simulated knock and a still session, the later miss is 10 px and the buttons catch 99%. If the
   head's z is read with 10 mm of noise, those are 20 px and 76%, though 6 mm does no harm. If just
   one sample of the 1,800 has its head at 0, 0, 0, they're 30 px and 53%.
7. **One look at the wrong target throws a session away.** If the 13th of 30 simulated looks is still
   at the 12th target, none of 200 first calibrations is adopted. The map allows for the miss, but
   nothing tells the caller which look to repeat.
