# Notes

## Open questions
- SPEC.md doesn't say how a tracker reports a blink. Each eye's reading carries an openness from 0
  to 1, and an eye that's less than half open is masked. A tracker that has only a flag passes 0 or 1.
- SPEC.md doesn't say what to do when an eye is valid but the head is lost. Such a sample yields no
  position, since a guess at the head could click the wrong thing.

## Rules that must always hold
1. My correction is replaced only by one that does better on targets that it wasn't fitted to.
2. When neither of my eyes is valid, there's no position, so a blink never moves the pointer.
3. One valid eye is enough to point, and what the tracker says about the other has no effect.
4. Every position is a whole pixel on my screen.
5. The fast code puts the pointer within one pixel of where the plain version does.
6. The map never calls a button large enough where my calibration showed that it isn't, or in a part
   of the screen that wasn't measured.
