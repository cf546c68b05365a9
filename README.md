# gaze
Corrects an eye tracker's screen positions for head movement and for drift near the corners, and says how large buttons must be in each part of the screen. It's for people who point with their eyes and click by voice. It does no input or output, so you pass it your tracker's readings.

Add it with `stet add DIR you/gaze`, and then:

```stet
import you/gaze { Button, Corrector, Sample, Screen, Session }

fn set_up(sessions: [Session]) -> Corrector {
  var corrector = Corrector(Screen { width: 1920, height: 1080 })
  match corrector.calibrate(sessions) {
    :adopted(trial) => Console.print("now missing by {trial.proposed.left_out.round()} px")
    :kept(_) | :no_fit => Console.print("no better than before")
  }

  corrector
}

// Call this with the latest sample when the user says "click".
fn on_click(corrector: Corrector, sample: Sample) -> Text {
  position = corrector.correct_one(sample) else return "wait for the next sample"
  at = "{position.pixel.x}, {position.pixel.y}"
  smallest = Button { width: 56, height: 56 }
  if corrector.map.should_zoom(position.pixel, smallest) { "zoom in on {at}" } else { "click {at}" }
}
```

demo/main.stet calibrates a simulated tracker and prints its map. Build it with `stet build demo/main.stet -o tmp/demo`, and run `tmp/demo`.

## What you pass
- A `Sample { left, right, head }` has an `Eye { x, y, openness }` for each eye, in pixels, and a `Head { x, y, z }` in millimeters. Use `Eye.lost()` for an eye that the tracker can't see, and a constant head if it doesn't track one.
- A `Session { looks }` has a `Look { target, samples }` for each target that was shown. Start recording once the eyes have arrived.

For a good calibration, show 25 or more targets that come within a tenth of the screen of each edge, and have the user move her head a few centimeters between them, in all three directions. The least is nine targets. Several sessions can be passed at once. Nothing is saved, but the same calls always give the same corrector, so keep the sessions to restore one.

## Calls
| Call | What it does |
|-|-|
| `Corrector(screen)` | Starts with no correction, and a map that zooms everywhere. A side can be up to 32,768 pixels. |
| `calibrate(sessions)` | Returns `:adopted(trial)`, `:kept(trial)` or `:no_fit`, and measures the map again. It fails on a target that's off the screen, or too few targets. |
| `correct_one(sample)` | Returns a `Position { pixel, eyes }`, or none. |
| `correct(batch)` | Corrects a `Samples`, which you make with `Samples.of(list)` or `push`. The result's `at(i)` is sample i's position, or none. |
| `map.button_at(pixel)` | Returns the size that a button there needs, or none if that part wasn't measured. The map has 8 by 8 cells. |
| `map.should_zoom(pixel, button)` | Says whether a click there should first zoom in, for buttons of that size. |

`calibrate` leaves out a quarter of the targets, and fits six kinds of correction to the rest, for each eye. They run from a plain offset to a cubic with terms for the head. The kind that best predicts each fitted target from the others then has to beat the current correction on the targets that were left out.

The map's buttons hold 95% of the positions at each target, with an allowance for the eyes settling differently next time. That's an estimate for the conditions of the calibration. In simulation, a very unsteady gaze still hit about 90% in the corners, and a single session of nine targets was unreliable. Pointing with one eye after calibrating with two is less steady, and `Position.eyes` tells you when that happens.

## Speed
bench/main.stet times an hour of samples at 1,200 Hz. On one core of an AMD EPYC:

| Work | Time |
|-|-|
| `correct`, on a batch that's in the cache | 0.9 ns a sample with AVX-512, and 2.4 ns with AVX2 |
| `correct`, on the whole hour at once | 3 to 6 ns a sample, and 5 to 25 ns for `Samples.of` |
| `correct_one` | 30 ns |
| `calibrate` | 1 ms for 30 targets of 60 samples, and 150 ms for 5,000 |

## What's proved
- A sample yields a position exactly when its head and at least one eye are valid, and the position names just the valid eyes. An eye that's less than half open, or whose reading isn't finite, is never valid. An open eye that points at the screen always is.
- Every position is a whole pixel on the screen. This and the rule above hold for the SIMD loops, in a batch or one at a time, and `correct_one` never allocates.
- `calibrate` changes the correction only when it returns `:adopted`. The new one was then worked out without the targets that were left out, and has a smaller mean miss on them than the old one. That the mean miss is measured correctly is only tested. A call that fails changes nothing.
- A map is drawn with a button for each target that's at least as large as was measured there. `should_zoom` is false only where the map has a size and your button is at least that large. The measuring, and that `calibrate` draws the map from it, are only tested.

## What's only tested
- Positions are within one pixel of a plain F64 version's (src/positions.tests), up to the largest screen and weights. That also checks that an invalid eye's reading has no effect, and the limits on a valid head.
- The fits remove offsets, head movement and corner drift, and a better one does get adopted.
- The map's buttons catch 95% of later clicks after a session of 30 targets, and parts that weren't measured always zoom.

All of the tests' data is simulated or generated. The package hasn't been tried on a real tracker. An index that's out of range for `at` panics.
