# Notes

## Open questions
- What does an eye keep for a still direction, if it's being fitted again after being missed? Its
  own weights may be none or out of date, and averaging those in would break rule 8. So it takes the
  fitted eye's, plus the difference between the two eyes when both were last fitted. The alternative
  is to keep its own, which loses half of what the other eye learned in the meantime.

## Rules that must always hold
1. My correction is replaced only by one that does better on targets that it wasn't fitted to.
2. When neither of my eyes is valid, there's no position, so a blink never moves the pointer.
3. One valid eye is enough to point, and what the tracker says about an invalid one has no effect.
4. Every position is a whole pixel on my screen.
5. The fast code puts the pointer within one pixel of where the plain version does.
6. The map never calls a button large enough where my calibration showed that it isn't, or in a part
   of the screen that wasn't measured.
7. While my fitted eye is valid, an eye that wasn't fitted has no effect on my pointer.
8. Calibrating with my head still never loses what was known about my head.
9. My buttons are sized for the correction in use, and not for one that it replaced.

## Other rules
- An eye that's less than half open is masked. A tracker that has only a flag passes 0 or 1.
- A lost head yields no position, even if an eye is valid. A lost head is passed as NaNs.
- An eye isn't valid if it points more than a screen's width or height beyond the screen, and a head
  is lost if it's more than 10 m from the origin on any axis. Trackers use such numbers for "lost".
- A valid look past an edge gives the nearest pixel on that edge.
- Each sample stands alone, with no smoothing over time.
- "Beats" means a strictly smaller mean distance, with every target counting the same. A tie keeps
  the current correction. A new one is also refused if it's worse at the other targets.
- Scores use the positions that a user gets, which stop at the edges.
- A calibration needs nine targets. Only the kind that predicts best is judged. If it loses, no
  simpler kind is tried in its place.
- The four corner targets are never left out, and looks at the same pixel are one target, whichever
  sessions they're in. The correction that's adopted is the one that was judged, and isn't refitted.
- A target with no valid sample is ignored. Stray readings within a look aren't fitted to, but do
  count in the scores and the map. A head that jumps within a look isn't a stray.
- The head is still in a direction if it moved less than about 5 mm from its mean place, or only in
  step with the targets or with another direction. The stretch is judged apart, and takes about
  8 mm, so it can be kept while the rest of nearer and farther is fitted afresh.
- Movement beyond 30 cm from the head's mean place in the adopted calibration is corrected as if it
  were 30 cm. That goes for a direction that was kept, too.
- An eye that was seen at fewer than half of the fitted targets isn't fitted, and keeps its earlier
  correction. A fit that leaves out one of those targets uses the same eyes as the fit to them all.
- Each calibration that doesn't fail replaces the whole map, even if the correction is kept.
- A cell of the map is measured only if there are targets on all sides of it, within three cells.
  A target in its own row or column counts for both sides. Its size is enough for every target in
  it or in the cells that touch it, and for any other whose positions landed in it, apart from the
  farthest few.
- The map counts drift past an edge in full, up to half a screen, though positions stop at the edge.
- At a target that the correction in use was fitted to, in this calibration or an earlier one, the
  map also allows for how a fit without that target does there.
