// Leaning steadily during a session, through the public calls alone.

import gaze { Corrector, Eye, Head, Pixel, Sample, Session }
import /demo/simulator { Tracker }
import ./helpers { adopting, full_xs, full_ys, grid, screen, seated }

// The picture shrinks as she leans back, and is a little wider at the bottom than at the top.
fn warped(at: Pixel, z: Int, knock: F32) -> Sample {
  (x, y) = (F32(at.x - 960), F32(at.y - 540))
  stretch = 600.0 / F32(z)
  eye = Eye { x: 960.0 + x * (stretch + 0.02 * y / 540.0) + knock, y: 540.0 + y * stretch }
  Sample { left: eye, right: eye, head: Head { x: 0.0, y: 0.0, z: F32(z) } }
}

// `z_at` is given each target's number.
fn session(knock: F32, z_at: fn(Int) -> Int) -> Session {
  grid(full_xs, full_ys, (i, target) => List.filled(60, warped(target, z_at(i), knock)))
}

fn expect_within_10_pixels(corrector: Corrector, knock: F32) {
  for (at, z) in [(Pixel { x: 1700, y: 540 }, 550), (Pixel { x: 1821, y: 54 }, 600)] {
    Pixel { x, y } =
      corrector.correct_one(warped(at, z, knock))?.pixel else panic("both eyes are valid")
    expect F64(x - at.x).hypot(F64(y - at.y)) <= 10.0
  }
}

test "leaning in or back by the row doesn't mistake a warp for the stretch" {
  var corrector = Corrector(screen, span: 5, radius: 25)
  expect corrector.calibrate([session(0.0, i => 570 + 15 * (i % 5))]) is :adopted(_)
  expect_within_10_pixels(corrector, 0.0)

  lean = each(-6, -10, 6, 10)
  expect corrector.calibrate([session(50.0, i => 600 + lean * (i / 6 - 2))]) is :adopted(_)
  expect_within_10_pixels(corrector, 50.0)
}

// The picture shrinks as she leans back, and is 40 px too far right.
fn stretched(at: Pixel, z: Int) -> Sample {
  stretch = 600.0 / F32(z)
  eye = Eye { x: 1000.0 + F32(at.x - 960) * stretch, y: 540.0 + F32(at.y - 540) * stretch }
  Sample { left: eye, right: eye, head: Head { ..seated, z: F32(z) } }
}

test "a small sway that isn't a lean teaches the stretch" {
  swaying = grid(full_xs, full_ys, (i, target) => {
    is_outer = i % 6 == 0 or i % 6 == 5
    List.filled(
      60,
      stretched(target, if is_outer { [611, 589, 611, 589, 611][i / 6] } else { 600 }),
    )
  })

  target = Pixel { x: 1700, y: 540 }
  expect adopting([swaying]).correct_one(stretched(target, 550))?.pixel == target
}

// In millimeters, from one row or column of targets to the next.
type Step = Int where -20 <= it <= 20
data Lean { by_row: Step, by_column: Step }
type Lines = Int where 3 <= it <= 7

fn Lean.at(self, i: Int, columns: Lines) -> F32 {
  F32(@by_row * (i / columns) + @by_column * (i % columns))
}

// How far the pointer moves if her head does and the eyes' reading doesn't, for a few such moves.
fn head_effects(corrector: Corrector) -> List<Int> {
  heads = [Head { ..seated, x: 80.0 }, Head { ..seated, y: 80.0 }, Head { ..seated, z: 680.0 }]
  [Eye { x: 500.0, y: 700.0 }, Eye { x: 1400.0, y: 400.0 }][..].flat_map(eye => {
    from = pointer(corrector, eye, seated)
    heads[..].flat_map(head => {
      to = pointer(corrector, eye, head)
      [to.x - from.x, to.y - from.y]
    })
  })
}

fn pointer(corrector: Corrector, eye: Eye, head: Head) -> Pixel {
  corrector.correct_one(Sample { left: eye, right: eye, head })?.pixel else panic("it's valid")
}

// The readings are noisy and warped, and don't follow the lean, so any refit of the head shows.
test "no steady lean changes what her head's movement does to the pointer" (
  seed: u16,
  columns: Lines,
  rows: Lines,
  leans: (Lean, Lean, Lean),
) {
  var tracker = Tracker(seed), corrector = Corrector(screen)
  expect corrector.calibrate([tracker.session(6, 5)]) is :adopted(_)
  known = head_effects(corrector)

  // The knock is large, so that the new correction nearly always wins.
  (tracker.offset, tracker.sway) = (-100.0, 0.0)
  var leaning = tracker.session(columns, rows)
  for i, edit look in leaning.looks {
    for edit sample in look.samples {
      sample.head.x += leans.0.at(i, columns)
      sample.head.y += leans.1.at(i, columns)
      sample.head.z += leans.2.at(i, columns)
    }
  }

  _ = corrector.calibrate([leaning])

  // Each effect is a difference of two positions that were rounded.
  for i, effect in head_effects(corrector) { expect (effect - known[i]).abs() <= 1 }
}
