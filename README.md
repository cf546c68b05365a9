# gaze
Corrects an eye tracker's screen positions for head movement and for drift near the corners, says how large buttons must be in each part of the screen, and takes a spoken click to a pixel, zooming in first if it has to. It's for people who point with their eyes and click by voice. It does no input or output, so you pass it your tracker's readings.

Add it with `stet add DIR you/gaze`, and then:

```stet
import you/gaze { Button, Corrector, Sample, Screen, Session, View }

fn set_up(sessions: [Session]) -> Corrector {
  // A click takes the last 15 samples, and over half of them have to be within 25 px of the aim.
  var corrector = Corrector(Screen { width: 1920, height: 1080 }, span: 15, radius: 25)
  match corrector.calibrate(sessions) {
    :adopted(trial) => Console.print("now missing by {trial.proposed.left_out.round()} px")
    :kept(_) | :no_fit => Console.print("keeping the correction that was in use")
  }

  corrector
}

// Call this with the latest samples whenever the user says "click". `view` starts as none, and holds
// the zoom that's showing. On a small button, her first word zooms in and her next one clicks.
fn on_click(corrector: Corrector, samples: [Sample], edit view: View?) -> Text {
  smallest = Button { width: 16, height: 16 }
  match corrector.answer(samples, smallest, view) {
    :wait => "ask again with the next samples"
    :zoom(next) => {
      view = next
      "show {next.center.x}, {next.center.y} at the middle, {next.factor} times as large"
    }
    :click(pixel) => {
      view = none
      "zoom out, and click {pixel.x}, {pixel.y}"
    }
    :calibrate_again => {
      view = none
      "zoom out, and calibrate again"
    }
  }
}
```

demo/main.stet calibrates a simulated tracker and prints its map. Build it with `stet build demo/main.stet -o tmp/demo`, and run `tmp/demo`.

## What you pass
- A `Sample { left, right, head }` has an `Eye { x, y, openness }` for each eye, in pixels, and a `Head { x, y, z }` in millimeters. Use `Eye.lost()` for an eye that the tracker can't see, and NaNs for a head that it has lost, since 0, 0, 0 is a valid place. Use a constant head if it doesn't track one.
- A `Session { looks }` has a `Look { target, samples }` for each target that was shown. Start recording once the eyes have arrived, and record several spans at each target, since a look that's shorter than a span has no aim.

For a good calibration, show 25 or more targets, with the outer ones about a twentieth of the screen from each edge, and have the user move her head a few centimeters between them, in all three directions. The least is nine targets. Several sessions can be passed at once. Nothing is saved, but the same calls always give the same corrector, so to restore one, keep the sessions and repeat each call in order.

## Calls
| Call | What it does |
|-|-|
| `Corrector(screen, span, radius)` | Starts with no correction, and maps that have no size anywhere. A side can be up to 32,768 pixels. The span is 1 to 4,096 samples and the radius 0 to 32,768 pixels. They default to 1 and 0, so give a radius along with a span. |
| `calibrate(sessions)` | Returns `:adopted(trial)`, `:kept(trial)` or `:no_fit`, and updates both maps wherever its targets measure them. It only adopts if they measure three quarters of the cells that have a size. It fails on a target that's off the screen, or too few targets. |
| `fitted_eyes()` | Returns `:both`, `:left` or `:right`, or none until a correction is adopted. An eye is *fitted* if the calibration that produced the correction in use saw it at half or more of the fitted targets. |
| `correct_one(sample)` | Returns a `Position { pixel, eyes }`, or none. `eyes` names the eyes that it came from. |
| `correct_all(list)` | Corrects a list of samples, such as a frame's or an hour's, without copying it. The result's `at(i)` is sample i's position, or none. |
| `correct(batch)` | The same for a `Samples`, which you fill with `push`. `Samples.of(list)` makes a copy, so for a list, use `correct_all`. |
| `map.button_at(pixel)` | Returns the size that a button there needs, or none if that part wasn't measured. The map has 8 by 8 cells. |
| `map.should_zoom(pixel, button)` | Says whether a click there should first zoom in, for buttons of that size. |
| `aim(samples)` | Returns the median x and y of the positions in the last span of the samples, which come oldest first. It's none unless over half of the span are within the radius of it on both axes. |
| `click_map` | Is read like `map`, but is measured from aims, which are steadier than positions. |
| `answer(samples, button, view)` | Returns `:wait`, `:click(pixel)`, `:zoom(view)` or `:calibrate_again`, and changes nothing. `button` is the unzoomed size. Leave out `view` unless you're zoomed in. A view of another screen panics. |
| `view.center`, `view.factor` | A view shows its center pixel at the screen's middle, magnified 1 to 64 times. It's never slid to fit, so draw what's past an edge as blank. `View(screen)` is the unzoomed one. |
| `view.pixel_under(point)` | Returns the pixel that a point of the physical screen shows, or the nearest one if it's blank. On each axis, point p shows center + (p − middle) / factor, rounded down. |

`calibrate` leaves out a quarter of the targets, and fits six kinds of correction to the rest, for each eye. They run from a plain offset to a cubic with terms for the head. The kind that best predicts each fitted target from the others then has to beat the current correction on the targets that were left out.

For each direction in which the head moved too little to be fitted, a correction of any kind keeps what the current one does, and the rest is fitted around that. For nearer and farther, that includes the stretch. So after a knock she can calibrate with her head still, even from another seat. A direction in which the head did move is fitted afresh. An eye that's fitted again after being missed catches up on what the other eye learned of the head.

A head that only moves **in step with the targets** counts as still, since what it does can't be told from a warp of the picture. That's when its place is a straight-line function of the target's x and y, to within about 5 mm, or 8 mm for the stretch. On an evenly spaced grid, a steady lean by row, by column or from each target to the next in reading order is in step, however far she leans. So it keeps what was known, and teaches nothing new. Any other movement is fitted, such as leaning in for the outer targets and back for the middle ones, or a lean through targets that come in a random order.

In a look where one eye has at most a tenth as many valid readings as the other, such as 6 against 60, the tracker is taken to have lost it. That eye isn't fitted to there, and doesn't count as seen, though its readings still count in the scores and both maps. With any more than a tenth they're believed, even if they're all wrong.

Two valid eyes are averaged, unless just one of them is fitted. The position is then what that eye gives alone. An eye that isn't fitted still points when it's the only valid one, with whatever correction it had, which may be none.

**She can't click with that eye.** While just one eye is fitted, `answer` says to calibrate again if half or more of the span's positions came from the other. To click with it, she calibrates the whole screen with both eyes in sight. If that's adopted, `fitted_eyes()` is `:both`. But it's often `:kept`, since the fitted eye is still good and the other isn't scored beside it, and then the other still isn't fitted. In that case make a new `Corrector`, and pass it that session. Either both eyes are then fitted or neither is, and each can click. A new one knows nothing of her head, so have her move it during the session.

The map's buttons hold 95% of the positions at each target, with an allowance for the eyes settling differently next time. That's an estimate for the conditions of the calibration. In simulation, a very unsteady gaze still hit about 90% in the corners. Pointing with one eye after calibrating with two is less steady, and `Position.eyes` tells you when that happens. Nor do the sizes allow for pointing with an eye that isn't fitted, which you can tell from `Position.eyes` and `fitted_eyes()`, or for more head movement than the calibration that measured them saw, even where an earlier one's correction for it was kept.

`answer` waits if there's no aim, and clicks if the magnified button covers the click map's size at the aim. Otherwise it zooms in on the pixel under the aim, by the least multiple of the present factor that makes the button cover the sizes at the aim and at the middle. It stops short if that would hide something that she may have been aiming at, so a very small button takes more than one zoom. It says to calibrate again if it can't zoom any further, the middle wasn't measured, or the aim rests on an eye that isn't fitted. NOTES.md has the exact rules.

## Checking one part of the screen
If one corner feels off, show nine or more targets there, as in a 3 by 3 grid, and pass that session to `calibrate`. The cells that those targets surround get new sizes, larger or smaller. Every other cell keeps what it had, so **a size may date from an earlier calibration,** and clicks and zooms go by it like any other. Each map does this for itself, so looks that are too short or unsteady for an aim update the map, and measure no cell of the click map.

**A correction is adopted only if its calibration measures at least three quarters of the cells that have a size in `map`.** With no sizes, that always holds. So once the whole screen is calibrated, a check of one corner returns `:kept(trial)` and never changes where she points, since a corner can't tell drift there from a knock to the tracker. It still reports its scores and updates both maps. If those scores win, so that `trial.proposed` is below `trial.current` in `left_out` and no higher in `others`, calibrate the whole screen.

There are two exceptions to keeping a size, so that she doesn't click by a size that's known to be wrong:
- **After `:adopted`, no earlier size is kept,** since those were for the correction that was replaced. Any cell that it didn't measure has no size until a later calibration does.
- A kept size grows if a target in a touching cell, or one whose positions landed in its cell, needs more.

A target with positions but no aim can still enlarge the click map's sizes, new or kept. They grow just enough that a button centered on the target holds the median of all its positions. That's in the target's cell, those that touch it, and the cell where the median lands. A cell with no size gets none from it.

## Limits
The figures are from demo/simulator.stet, where a good calibration misses by 10 px and its buttons catch over 99% of later clicks.
- With a span of 15 and a radius of 25, 100 simulated users each tried 100 square buttons. They hit 99.99% of 16 px buttons, with 1.0 zooms each, 99.7% of 32 px ones, with 0.8, and 99.96% of 56 px ones, with 0.02. With a span of 1, those last take 0.7 zooms. With a span as long as a whole look, the 32 px buttons fall to 98.8%. The simulator's tremors and blinks last one sample, so a real user's aims will be less steady.
- A single pixel is hit 86% of the time with that span, and nearly all the rest are given up. A factor over 32 can't be raised, so if it isn't enough, the answer is to calibrate again.
- There's no position while the head is lost, or while neither eye is at least half open, however good the readings are.
- A lean through rows that are far from evenly spaced, or through targets that snake left and right, is only partly in step. With snaking rows, 15 mm a row leaves the later miss at 10 px, 20 mm gives 12, and 30 mm gives 17.
- Nine targets are accepted, but unreliable. With 3 by 3, nothing is adopted 48% of the time, since no simpler kind is tried when the best one loses. 6% of the time the correction is worse than none, and 12% of the time the buttons catch under 90%. With 4 by 4 those are 1%, 0.2% and 5%, and with 6 by 5 none happened in 1,000 sessions.
- Of 1,000 simulated checks of nine targets in a corner, none was adopted, and all left a size in every cell. With nothing wrong, the scores still won in 15, or in 94 with her head still. After a knock that moved the readings by about 50 px, they won in 994.
- The scores stop at the screen's edges, so at a target on an edge, drift outward is no miss. A 4 by 4 grid on the very edges has its correction refused half of the time.
- The head's own numbers aren't screened for strays. If a tracker gives 0, 0, 0 for a lost head in 1% of a calibration's samples, and you don't pass NaNs instead, the later miss is 18 px. The eyes' readings are screened, so if her head moves away for under half of a look, the readings from there may not be fitted to.

## Speed
bench/day.stet times eight hours at 1,200 Hz. These are its best times for one hour, which is 4.3 million samples, on a shared Xeon with AVX-512. They include reading every position back, and can be half as long again when the machine is busy.

| Work | Four cores | One core |
|-|-|-|
| `calibrate`, on 5 to 12 sessions of 30 targets with 1,200 samples at each | 10 ms | 29 ms |
| `correct_all`, on the whole hour | 8 ms | 21 ms |
| `correct_all` and `should_zoom`, on frames of 20 | 25 ms | 26 ms |
| `correct_one`, and `should_zoom` once a frame | 65 ms | 67 ms |
| `correct(Samples.of(list))`, on the whole hour | 24 ms | 66 ms |

Half of `correct_one`'s time there is waiting for the recording to come from memory. A fresh sample takes about 7 ns. With AVX2 alone, `calibrate` takes about twice as long, and the rest little longer. bench/main.stet times calibrations of other shapes, and clicks. `answer` takes about 4 µs with a span of 15 and 30 µs with 4,096, however many samples it's passed. A span of 1 measures nothing more for the click map, and a longer one measures each target again.

A position takes 4 bytes, and `calibrate` doesn't copy the sessions. A list or a calibration of 32,768 samples or more is shared among the cores, which `STET_CORES` limits. The answers are the same on any number of them.

## What's proved
The claims are in gaze.stet. They're stated with plain versions that share no code with the package: src/specs/plain.stet for what's valid and for positions, src/specs/exact.stet for the same in F32, src/specs/recorded.stet for what the sessions hold, src/specs/scores.stet for misses and buttons, src/specs/aim_rules.stet for aims, and src/specs/click_rules.stet for views and answers. Where they speak of a fit, they mean whatever the package's own solver gives.

**Positions,** for every screen, correction and sample, including NaNs and infinities:
- A sample yields a position exactly when its head and at least one eye are valid, by the limits in NOTES.md. The position is a whole pixel on the screen. It names just the valid eyes, or just the fitted one if both are valid and only one is fitted.
- It's within one pixel, on each axis, of the plain F64 version's. That version holds the screen's sides in F32s, and a test checks that every side fits exactly.
- What the tracker says about an invalid eye has no effect on the position. While the only fitted eye is valid, the position is exactly what it would be with the other eye lost.
- `correct_all` and `correct` give each sample just what `correct_one` does. None of the three panics, and `correct_one` never allocates. An index that's out of range for `at` does panic.

**Adopting a correction:**
- `calibrate` doesn't fail if every target is on the screen and nine of them have a valid sample. A call that fails changes nothing, and the correction changes only on `:adopted`.
- A quarter of the targets that have a valid sample are left out, rounded down, which is at least two. The fitting is given each of the others, with just the samples that were recorded there.
- An adopted correction has a smaller mean miss than the old one at the targets that were left out, over all the positions that their samples yield. Those two means are the ones that the `Trial` reports.
- The kind that's proposed is the best at predicting each fitted target from the others. It's adopted exactly when those predictions are no worse than the current correction, it wins at the targets left out, and the calibration measures at least three quarters of the cells that have a size in the map.
- A calibration that measures fewer than that never changes the correction, or takes a size from either map. Whatever it measures, three quarters of the map's cells that had a size still have one.
- After an adoption, an eye is fitted exactly when it was seen at half or more of the fitted targets. It's seen at one if, in some look there, it has over a tenth as many valid readings as the other eye, counting those with a valid head. No eye is fitted before one, and nothing else changes that.

"Better" is proved only at this calibration's targets. A correction that's adopted can be far worse where it didn't measure, which may be a quarter of what had a size, and all that had none. Finding a good fit, and leaving stray readings and an eye that wasn't seen out of it, are only tested.

**The map:**
- `should_zoom` is true exactly when there's no size, or your button is narrower or shorter than it. A new `Corrector` has no sizes.
- A calibration *measures* a cell if its targets with a valid sample lie on all sides of it, within three cells. That cell gets a size, which doesn't depend on the one that it had.
- Any other cell keeps its size, or still has none. After an adoption, it has none.
- A kept size never shrinks. It grows only to suit a target that touches the cell or landed in it. That the package doesn't overstate what a target needs, or where it landed, is only tested.
- In a target's cell and in those that touch it, a button that needs no zoom holds at least 95% of that target's positions, if it's centered on the target. That's with the correction now in use, whether it was adopted or kept.
- Whatever the size of a button that's centered on a target, at most 5% of the target's positions miss it and land where the map asks for no zoom.
- The corrector stores the fits that each left out one target. An adoption replaces them all, and nothing else changes them. That the sizes allow for them is only tested.

The 95% and the 5% are proved only for the samples of the latest call to `calibrate`. They aren't proved for later clicks, or for an earlier calibration's targets, and a later check can shrink a size that one of those needed. Nor is it proved that a measured size is small enough to be useful.

**A spoken click:**
- The aim is the median of the last span's positions, and there's one exactly when over half of the span are within the radius of it. If over half of the span are on a button, any aim is on it too, whatever the rest are.
- With a span of 1, the click map is the map. With a longer one, the map's rules and their gaps hold of it, with aims in place of positions, apart from one more way to grow.
- A target with positions but no aim measures no cell. Any size in its cell, in those that touch it or in its median's is enough for a button on the target to hold that median, and no size grows by more than such a median needs. Nothing is promised of its other positions, up to half of which may be farther off on each axis.
- `pixel_under` follows its formula for any point, and gives a pixel on the screen.
- `answer` gives just what the rules in NOTES.md say, down to the factor, for any samples and any button. It never panics, unless the view is of another screen.
- With just one eye fitted, there's no click or zoom if half or more of the span's positions came from the other. The aim behind one is inside any box that holds the fitted eye's positions in that span.
- A click is on the screen. It's only given where the click map has a size at the aim, and the magnified button covers it. `answer` doesn't go by `map`, so it can click where `map` says to zoom.
- A zoom at least doubles the factor, and never passes 64. If the aim has a size, the new view shows every pixel that was showing in a box of that size around the aim.

That `calibrate` never panics is only tested. All of the proofs are about the source, and assume that the compiler and the threads do what it says.

## What's only tested
- The fits remove offsets, head movement and corner drift, and a calibration cuts the error in later use. The vector code for steady readings and for the equations gives exactly what plain scalar versions do.
- What's known of the head is kept for each direction in which it's still or leans in step with the targets, and nothing is corrected twice. That includes an eye that's fitted again after being missed.
- `calibrate` doesn't panic on odd sessions, with or without a span, and an invalid eye's reading has no effect on it. What's recorded at the targets left out has no effect on the weights, even through the choice of steady readings.
- The targets that are left out are spread over the screen, and are never the corners. The simpler kind wins a tie.
- The map's buttons catch 95% of later clicks after a session of 30 targets. That rests on the allowances for eyes that settle differently, for drift past an edge and for a fit that flatters itself, and on the sizes in cells that touch no target. That the sizes are no larger than those call for is also only tested, as is that a replaced correction has no effect on them. A kept size is taken to be still right, and nothing checks that until its cell is measured again.
- The click map has the same allowances as the map, and with them 99% of later clicks hit their button.
- The span and the radius have no effect on adoption or on the map.
- The code as it's built, with vectors and threads. test/day.sh runs a whole day, on one core and on four. test/odd.sh does the same with and without AVX-512, on six screens from 1 by 1 to 32,768 by 32,767, with NaNs, infinities, lost heads and numbers at each limit. It compares positions and aims with the plain versions', and calibrations and answers with those of a build that has no vectors, for spans up to 4,096. On the largest screen, it also checks one corner, with and without aims, and clicks with one eye fitted.

All of the tests' data is simulated or generated. The package hasn't been tried on a real tracker.
