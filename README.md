# gaze
This package is for someone who points with her eyes and clicks by voice. It corrects her eye tracker's positions for head movement and for drift near the corners, and says how large buttons must be in each part of the screen. When she says "click", it tells you which pixel to click, or where to zoom in first. It does no input or output, so you pass it your tracker's readings.

## An example
Add the package to your project with `stet add DIR you/gaze`, where DIR is this folder. Then save this as src/main.stet, and run `stet run src/main.stet`.

```stet
import you/gaze { Button, Corrector, Eye, Head, Look, Pixel, Sample, Screen, Session, View }

// Stands in for your tracker. It reads 40 px too far right, and her gaze wanders at first.
fn record(point: Pixel) -> List<Sample> {
  List.filled_by(60, i => {
    wander = [-12, 12, 0, 0][i / 15]
    eye = Eye { x: F32(point.x + 40 + wander), y: F32(point.y + wander) }
    Sample { left: eye, right: eye, head: Head { x: 0.0, y: 0.0, z: 600.0 } }
  })
}

fn main() {
  screen = Screen { width: 1920, height: 1080 }
  var corrector = Corrector(screen, span: 15, radius: 25)

  // Calibrate on a grid of 6 by 5 targets.
  looks = List.filled_by(30, i => {
    target = Pixel { x: 96 + 345 * (i % 6), y: 54 + 243 * (i / 6) }
    Look { target, samples: record(target) }
  })

  match corrector.calibrate([Session { looks }]) {
    :adopted(trial) => Console.print("adopted a correction of kind {trial.kind}")
    :kept(_) | :no_fit => Console.print("kept the correction that was in use")
  }

  // Correct the latest sample, to move the pointer.
  var samples = record(Pixel { x: 500, y: 300 })
  if corrector.correct_one(samples[59])?.pixel is some(Pixel { x, y }) {
    Console.print("the tracker read x = {samples[59].left.x}, and she's looking at {x}, {y}")
  }

  // She says "click" twice, since a small button takes a zoom first.
  var view: View? = none
  for _ in 0..2 {
    match corrector.answer(samples, Button { width: 16, height: 16 }, view) {
      :wait => Console.print("ask again with the next samples")
      :zoom(next) => {
        view = next
        Console.print("zoom in {next.factor} times on {next.center.x}, {next.center.y}")
        samples = record(screen.middle())  // Her eyes follow the button to the middle.
      }
      :click(Pixel { x, y }) => {
        view = none
        Console.print("zoom out, and click {x}, {y}")
      }
      :calibrate_again => {
        view = none
        Console.print("zoom out, and calibrate again")
      }
    }
  }
}
```

It prints this:

```text
adopted a correction of kind offset
the tracker read x = 540, and she's looking at 500, 300
zoom in 2 times on 500, 300
zoom out, and click 500, 300
```

## Calibrating
A `Sample` has an `Eye` for each eye, in pixels, and a `Head`, in millimeters. Pass `Eye.lost()` for an eye that the tracker can't see, and NaNs for a head that it has lost, since 0, 0, 0 is a valid place. If it doesn't track the head, pass a constant one. A `Look` holds the samples for one target, and a `Session` holds the looks of one sitting.

Show 25 or more targets, with the outer ones about a twentieth of the screen from each edge. Have her move her head a few centimeters between them, in all three directions. Record several spans of samples at each, starting once her eyes have arrived.

`calibrate` takes one or more sessions. It leaves out a quarter of the targets, and fits six kinds of correction to the rest, from a plain offset to a cubic. It returns `:adopted(trial)` if the best kind replaced the current correction, `:kept(trial)` if it didn't, and `:no_fit` if the readings were too wild to fit. The trial has both corrections' mean misses. The call fails if a target is off the screen, or if fewer than nine have a valid sample.

Each calibration also updates two maps of 8 by 8 cells, which hold the size that a button needs. It *measures* the cells that its targets surround, and gives those new sizes. The other cells keep their sizes, unless the correction was replaced.

- **If one corner feels off,** calibrate on nine targets there. That updates its sizes, but a correction is only adopted if its calibration measures three quarters of the cells that have a size in `map`. If the trial's `proposed` scores beat its `current` ones, calibrate the whole screen.
- **If the tracker is knocked,** she can calibrate with her head still. What was known of her head is kept for each direction in which it doesn't move.
- **To restore a corrector,** keep the sessions and repeat the calls in order. Nothing is saved, but the same calls always give the same corrector.

## Correcting
`correct_one(sample)` returns a `Position`, which has a pixel and the eyes that it came from. It returns none if the head is lost, or if neither eye is valid, as in a blink. `correct_all(list)` corrects a whole list, and its result's `at(i)` is sample i's position. `correct(batch)` does the same for a `Samples` that you fill with `push`, or copy from a list with `Samples.of`.

An eye is *fitted* if the adopted calibration saw it at half or more of the targets that were fitted to, and `fitted_eyes()` says which are. Two valid eyes are averaged, unless only one is fitted, and then that one is used alone.

`map.button_at(pixel)` returns the size that should hold 95% of her positions there, or none if that cell wasn't measured. `map.should_zoom(pixel, button)` says whether a button is too small there.

## Clicking
A click goes by her *aim*, which is the median position of the last `span` samples. `aim(samples)` returns it, or none unless over half of the span are within `radius` pixels of it on both axes. The span defaults to 1 and the radius to 0, so give them together. Aims are steadier than positions, so they have their own `click_map`, which you read like `map`.

Call `answer(samples, button, view)` when she says "click". Pass the samples oldest first, the button's unzoomed size, and the view if you're zoomed in. It changes nothing, and gives one of four answers:
- `:wait` means that there's no aim yet.
- `:click(pixel)` means that the button, as magnified, covers the click map's size at her aim.
- `:zoom(view)` asks you to show `view.center` at the middle of the screen, `view.factor` times as large, with whatever is past an edge left blank. `view.pixel_under(point)` says which pixel a point then shows.
- `:calibrate_again` means that the button needs a zoom and none is possible, or that just one eye is fitted and her aim rests on the other.

To click with that other eye, she calibrates the whole screen with both eyes in sight. That's often `:kept`, since the fitted eye is still good. In that case pass the session to a new `Corrector`, which knows nothing of her head, so have her move it during the session.

## Limits
A screen's side can be up to 32,768 pixels, a span 4,096 samples, and a radius 32,768 pixels.

The package hasn't been tried on a real tracker. The figures here are from demo/simulator.stet, with a span of 15 and a radius of 25. There a good calibration misses by 10 px, and she hits over 99% of buttons from 16 to 56 px, in about one zoom or none. She hits a single pixel 86% of the time. A real user's aims will be less steady.

**Her head**
- If she holds still for her first calibration, it looks good but learns nothing of her head, and nothing warns you. Once she sways as usual, half of her clicks on 56 px buttons miss.
- In a session of a few seconds, a slow sway can count as a lean, and then teaches no stretch, which is how the picture grows as she comes nearer. After a first session of 7.5 s, she misses by 30 px.
- A lean through targets that snake left and right, or through very uneven rows, is partly fitted as if it were sway. At 30 mm a row, she then misses by 17 px.
- If her head moves for less than half of each look, those readings can be dropped as strays. That movement then goes uncorrected, so her pointer drifts with her head and she has to zoom more.
- A still head that's badly tracked counts as moving, and spoils what was known of it. She misses by 20 px if its distance has 10 mm of noise, and by 30 px if one sample puts it at 0, 0, 0.
- Two still sittings from different seats can spoil it too, if they're passed in one call and the tracker shifted between them. She then misses by about 20 px, and some clicks land off their buttons.

**Her eyes**
- Errors that cancel between her eyes aren't corrected, so when the tracker loses one eye, she can click off the button with no zoom.
- If the tracker sees each eye on only its half of the screen, just one may be fitted. Her pointer then stays uncorrected on the other half, and she can't click there.

**The targets and the screen**
- One look at the wrong target can get the whole session refused. Nothing says which look it was, so she has to repeat them all.
- Nine targets are unreliable for the whole screen. Half of the time nothing is adopted, and 6% of the time she points worse than with no correction.
- Drift outward is no miss at a target on the very edge, so a 4 by 4 grid on the edges has its correction refused half of the time.
- A stretch can't be undone for readings over a quarter of a screen past an edge. If the tracker reads 1.5 times the true place, as on a scaled display, her pointer falls short toward the bottom right.
- Checking one area forgets that a bad target elsewhere had its positions land there. When she looks at that target again, she can click far from it with no zoom.
- A size may date from an earlier calibration, and nothing checks it until its cell is measured again. No size allows for more head movement than its calibration saw, or for an eye that's alone or isn't fitted.

## Speed
On one core of a Xeon with AVX-512, `correct_one` takes about 7 ns, and `correct_all` takes 21 ms for an hour of samples at 1,200 Hz. `answer` takes about 4 µs with a span of 15, and `calibrate` about 30 ms for eight sessions of 36,000 samples. Jobs of 32,768 samples or more are shared among the cores, which `STET_CORES` limits.

## What's proved
These are the main claims in gaze.stet. They assume that the compiler and the threads do what the source says, and by a fit they mean whatever the package's own solver gives.

**Positions,** for any sample, even one with NaNs:
- There's a position exactly when the head and at least one eye are valid. It's a whole pixel on the screen, within one pixel on each axis of a plain F64 version's.
- An invalid eye has no effect on it. Nor has an eye that isn't fitted, while the fitted one is valid.
- The three calls that correct samples give the same positions and never panic, and `correct_one` never allocates.

**Calibrating:**
- `calibrate` fails only as described above, and then changes nothing. The correction changes only on `:adopted`.
- The proposed kind is the best at predicting each fitted target from the others. It's adopted exactly when those predictions are no worse than the current correction, it misses by less at the targets left out, and it meets the three-quarters rule. The fitting never sees the targets left out.
- The fitted eyes are just the ones described above.
- A cell of `map` has a size exactly if this calibration measured it, or it had one and the correction wasn't replaced. A measured size doesn't depend on the old one, and a kept size never shrinks.
- In and next to a target's cell, a button that needs no zoom holds 95% of that target's positions, if it's centered on the target. Wherever they land, at most 5% of them miss such a button of any size without a zoom.
- The click map does the same for aims. If a target had no aim, a button on it holds the median of its positions, at any size that the click map has around it or at that median.

"Better" and the percentages are proved only for the samples of the latest calibration. They aren't proved for later clicks, and an adopted correction can be far worse where it didn't measure.

**Clicking:**
- The aim is the median that's described above. If over half of the span are on a button, any aim is on it too.
- `answer` gives just what the rules here and in NOTES.md say, and only panics on a view of another screen. So a click is on the screen, and its magnified button covers the click map's size. While just one eye is fitted, no click or zoom rests on the other.
- A zoom at least doubles the factor, up to 64. If her aim has a size, the zoom hides nothing that was showing in a box of that size around it.

## What's only tested
- The fits remove offsets, head movement and corner drift. They leave out stray readings and an eye that wasn't seen, and keep what was known of a head that's still or leans steadily.
- The targets that are left out are spread over the screen, and the simpler kind wins a tie.
- The sizes catch 95% of later positions and 99% of later clicks, thanks to the allowances in NOTES.md, and are no larger than those call for.
- `calibrate` doesn't panic on odd sessions, and an invalid eye's reading has no effect on it. The span and the radius have no effect on adoption or on `map`.
- The built code gives the same answers with and without vectors, on one core and on four, and on screens of every shape. An F32 holds every screen's sides exactly, which the plain version relies on.

## Where things are
- gaze.stet has the public calls and their claims, and src/ has the working code. NOTES.md has the finer rules.
- src/specs/ has the plain versions and the terms that the claims are stated in, and src/proofs/ has their lemmas. The prover saves its long searches in proofs/.
- test/ has the tests of the whole package, and the scripts that run it as it's built. A module's own tests are beside it.
- demo/ prints a simulated user's map, bench/ times the package, and stress/ gives it odd screens and samples.
