# gaze
Corrects an eye tracker's screen positions for head movement and for drift near the corners, and says how large buttons must be in each part of the screen. It's for people who point with their eyes and click by voice. It does no input or output, so you pass it your tracker's readings.

Add it with `stet add DIR you/gaze`, and then:

```stet
import you/gaze { Button, Corrector, Sample, Screen, Session }

fn set_up(sessions: [Session]) -> Corrector {
  var corrector = Corrector(Screen { width: 1920, height: 1080 })
  match corrector.calibrate(sessions) {
    :adopted(trial) => Console.print("now missing by {trial.proposed.left_out.round()} px")
    :kept(_) | :no_fit => Console.print("no better than before")
  }

  corrector
}

// Call this with the latest sample when the user says "click".
fn on_click(corrector: Corrector, sample: Sample) -> Text {
  position = corrector.correct_one(sample) else return "wait for the next sample"
  at = "{position.pixel.x}, {position.pixel.y}"
  smallest = Button { width: 56, height: 56 }
  if corrector.map.should_zoom(position.pixel, smallest) { "zoom in on {at}" } else { "click {at}" }
}
```

demo/main.stet calibrates a simulated tracker and prints its map. Build it with `stet build demo/main.stet -o tmp/demo`, and run `tmp/demo`.

## What you pass
- A `Sample { left, right, head }` has an `Eye { x, y, openness }` for each eye, in pixels, and a `Head { x, y, z }` in millimeters. Use `Eye.lost()` for an eye that the tracker can't see, and a constant head if it doesn't track one.
- A `Session { looks }` has a `Look { target, samples }` for each target that was shown. Start recording once the eyes have arrived.

For a good calibration, show 25 or more targets that come within a tenth of the screen of each edge, and have the user move her head a few centimeters between them, in all three directions. The least is nine targets. Several sessions can be passed at once. Nothing is saved, but the same calls always give the same corrector, so keep the sessions to restore one.

## Calls
| Call | What it does |
|-|-|
| `Corrector(screen)` | Starts with no correction, and a map that zooms everywhere. A side can be up to 32,768 pixels. |
| `calibrate(sessions)` | Returns `:adopted(trial)`, `:kept(trial)` or `:no_fit`, and measures the map again. It fails on a target that's off the screen, or too few targets. |
| `correct_one(sample)` | Returns a `Position { pixel, eyes }`, or none. |
| `correct_all(list)` | Corrects a list of samples, such as a frame's or an hour's, without copying it. The result's `at(i)` is sample i's position, or none. |
| `correct(batch)` | The same for a `Samples`, which you fill with `push`. `Samples.of(list)` makes a copy, so for a list, use `correct_all`. |
| `map.button_at(pixel)` | Returns the size that a button there needs, or none if that part wasn't measured. The map has 8 by 8 cells. |
| `map.should_zoom(pixel, button)` | Says whether a click there should first zoom in, for buttons of that size. |

`calibrate` leaves out a quarter of the targets, and fits six kinds of correction to the rest, for each eye. They run from a plain offset to a cubic with terms for the head. The kind that best predicts each fitted target from the others then has to beat the current correction on the targets that were left out.

The map's buttons hold 95% of the positions at each target, with an allowance for the eyes settling differently next time. That's an estimate for the conditions of the calibration. In simulation, a very unsteady gaze still hit about 90% in the corners, and a single session of nine targets was unreliable. Pointing with one eye after calibrating with two is less steady, and `Position.eyes` tells you when that happens.

## Speed
bench/day.stet times eight hours at 1,200 Hz. These are its best times for one hour, which is 4.3 million samples, on a shared Xeon with AVX-512. They include reading every position back, and can be half as long again when the machine is busy.

| Work | Four cores | One core |
|-|-|-|
| `calibrate`, on 5 to 12 sessions of 30 targets with 1,200 samples at each | 10 ms | 29 ms |
| `correct_all`, on the whole hour | 8 ms | 21 ms |
| `correct_all` and `should_zoom`, on frames of 20 | 25 ms | 26 ms |
| `correct_one`, and `should_zoom` once a frame | 65 ms | 67 ms |
| `correct(Samples.of(list))`, on the whole hour | 24 ms | 66 ms |

Half of `correct_one`'s time there is waiting for the recording to come from memory. A fresh sample takes about 7 ns. With AVX2 alone, `calibrate` takes about twice as long, and the rest little longer. bench/main.stet times calibrations of other shapes.

A position takes 4 bytes, and `calibrate` doesn't copy the sessions. A list or a calibration of 32,768 samples or more is shared among the cores, which `STET_CORES` limits. The answers are the same on any number of them.

## What's proved
- Every position from `correct_one` is a whole pixel on the screen, there's none when both eyes are less than half open, and it never allocates. A list or a batch gets one answer for each sample.
- An eye that's less than half open, or whose reading isn't finite, is never valid. An open eye that points at the screen always is. That the vector code follows this rule is only tested.
- `calibrate` changes the correction only when it returns `:adopted`. The new one was then worked out without the targets that were left out, and has a smaller mean miss on them than the old one. That the mean miss is measured correctly is only tested. A call that fails changes nothing.
- A map is drawn with a button for each target that's at least as large as was measured there. `should_zoom` is false only where the map has a size and your button is at least that large. The measuring, and that `calibrate` draws the map from it, are only tested.

## What's only tested
- A sample yields a position exactly when its head and at least one eye are valid, the position names just the valid eyes, and those from a list or a batch are on the screen. These are `tested claim`s, which were proved before the code was tuned.
- Positions are within one pixel of a plain F64 version's (src/positions.tests), up to the largest screen and weights. That also checks that an invalid eye's reading has no effect, and the limits on a valid head.
- The vector code gives exactly what plain scalar versions do, for positions, steady readings, the equations, misses and the map's needs. test/day.sh checks the built code on a whole day, with one core and with four.
- The fits remove offsets, head movement and corner drift, and a better one does get adopted.
- The map's buttons catch 95% of later clicks after a session of 30 targets, and parts that weren't measured always zoom.

All of the tests' data is simulated or generated. The package hasn't been tried on a real tracker. An index that's out of range for `at` panics.
