# Notes

## Rules that must always hold
1. My correction is replaced only by one that does better on targets that it wasn't fitted to.
2. When neither of my eyes is valid, there's no position, so a blink never moves the pointer. One
   valid eye is enough to point, and what the tracker says about an invalid one has no effect.
3. Every position and every click is a whole pixel on my screen. The fast code puts the pointer
   within one pixel of where the plain version does.
4. When just one eye is fitted, the other has no effect on my pointer while the fitted one is valid,
   and I never click or zoom on an aim that rests on the other.
5. Calibrating with my head still, or with a steady lean that's in step with the targets, never
   loses what was known about my head.
6. Where my calibration showed that a button is too small, neither map calls it large enough, and I
   never click until it's magnified enough. A part of the screen that none of my calibrations has
   measured never has a size, and I never click there.
7. My buttons are sized for the correction in use, and not for one that it replaced. Wherever my
   latest calibration measured, the sizes that I had before have no effect on them.
8. Checking a small part of my calibrated screen never changes where I point, or takes a size away.
9. If my positions stay on a button for over half of the span, no blink or glance moves my aim off
   it.
10. A zoom never hides what the map says I may have been aiming at.

## Other rules

### Samples and positions
- An eye that's less than half open isn't valid. A tracker that has only a flag passes 0 or 1.
- An eye isn't valid if it points more than a screen's width or height beyond the screen, and a head
  is lost if it's more than 10 m from the origin on any axis. Trackers use such numbers for "lost".
- A valid look past an edge gives the nearest pixel on that edge.
- Each position stands alone, with no smoothing over time.
- A new corrector moves no reading, has no fitted eye, and has no size in either map.
- `Positions.at` panics on an index that's out of range.

### Adopting a correction
- Looks at the same pixel are one target, whichever sessions they're in. A target with no valid
  sample is ignored.
- The quarter that's left out is rounded down, and never includes the four corner targets.
- A score is a mean distance, with every target counting the same. It uses the positions that she
  gets, which stop at the edges. A tie keeps the current correction.
- If the kind that predicts best loses, no simpler kind is tried in its place. The correction that's
  adopted is the one that was judged, and isn't refitted.
- A reading that's far from the rest of its look is a stray. It isn't fitted to, but does count in
  the scores and the maps. The head's own numbers aren't screened for strays.

### The head
- The head is still in a direction if it moved less than about 5 mm from its mean place, or only in
  step with the targets or with another direction. The stretch is judged apart, and takes about
  8 mm, so it can be kept while the rest of nearer and farther is fitted afresh.
- In step with the targets means in proportion to their x, their y or a mix of the two, as in a
  steady lean by row or by column. The part of a lean that's out of step is fitted. Where a lean is
  most of the movement nearer and farther, only the rest counts toward the stretch's 8 mm.
- Every kind of correction keeps the current weights for a still direction, and the rest is fitted
  around those, even from another seat.
- Movement beyond 30 cm from the head's mean place in the adopted calibration is corrected as if it
  were 30 cm. That goes for a direction that was kept, too.

### The eyes
- In a look where one eye has at most a tenth as many valid readings as the other, that eye isn't
  fitted to, and doesn't count as seen. Its readings still count in the scores and both maps. A
  reading with a lost head counts for neither eye, and each look at a target is judged by itself.
- An eye that isn't fitted keeps its earlier correction, and points with that when it's the only
  valid one. A fit that leaves out one target uses the same eyes as the fit to them all.
- An eye that's fitted again after being missed takes the fitted eye's weights for a still
  direction, plus the difference between the two eyes when both were last fitted.

### The maps
- A cell is measured if there are targets on all sides of it, within three cells. A target in its
  own row or column counts for both sides. Its size is enough for every target in it or in the cells
  that touch it, and for any other whose positions landed in it, apart from the farthest few.
- A measured size allows for the eyes settling somewhere else next time.
- A kept size grows, on each axis, to what's needed by any of the calibration's targets that's in a
  touching cell or whose positions landed in it. That leaves out the allowance for settling.
- The map counts drift past an edge in full, up to half a screen, though positions stop at the edge.
- At a target that the correction in use was fitted to, in this calibration or an earlier one, the
  map also allows for how a fit without that target does there.
- The click map follows every rule of the map for itself, with aims in place of positions, so with a
  span of 1 they're the same. Each look is cut into spans from its end, and a shorter remainder is
  dropped. A span with no aim is ignored, and a target with none measures no cell.
- A span that's only steady because its positions stop at an edge does click, so the click map
  counts its drift in full.
- For the click map, a fit without a target is judged by its own aims there. If it has none, it
  adds nothing.
- A target with positions but no aim has the median of all its looks' positions, taken as for an
  aim. Any size in the click map, new or kept, grows just enough that a button centered on the
  target holds that median. That's in the target's cell, those that touch it and the median's, if
  they have a size. It adds none of the allowances above.

### Aims, views and answers
- An aim takes the median x and the median y, and the lower of two middles. Missing samples count as
  blinks.
- `View(screen)` is the unzoomed view. On each axis, a view's point p shows the pixel
  center + (p − middle) / factor, rounded down. The pixel under a blank point is the nearest one on
  the screen.
- An aim rests on an eye that isn't fitted if just one is fitted, and half or more of the span's
  positions came from the other. A blink isn't a position. That's asked before the sizes, in any
  view.
- `answer` reads the click map at the aim on the physical screen, and never reads the map. A click
  or a zoom goes to the pixel under the aim.
- A factor is allowed if it's a multiple of the present one, at least double and at most 64, and
  hides nothing by rule 10. The least that makes the button cover the sizes at the aim and at the
  middle is taken, or else the greatest. If the aim has no size, the factor is doubled.
- If the box around the aim is all blank, nothing limits the factor but 64. A factor of 33 to 63
  can't be doubled, and isn't raised to 64.
- In place of a zoom, the answer is to calibrate again if no factor is allowed, or the middle has no
  size.
