// Leaning steadily during a session, through the public calls alone.

import gaze { Corrector, Eye, Head, Look, Pixel, Sample, Screen, Session }

const screen = Screen { width: 1920, height: 1080 }

// The picture shrinks as she leans back, and is a little wider at the bottom than at the top.
fn reading(at: Pixel, z: Int, knock: F32) -> Sample {
  (x, y) = (F32(at.x - 960), F32(at.y - 540))
  stretch = 600.0 / F32(z)
  eye = Eye { x: 960.0 + x * (stretch + 0.02 * y / 540.0) + knock, y: 540.0 + y * stretch }
  Sample { left: eye, right: eye, head: Head { x: 0.0, y: 0.0, z: F32(z) } }
}

// 30 targets, row by row. `z_at` is given each one's number.
fn session(knock: F32, z_at: fn(Int) -> Int) -> Session {
  Session {
    looks: List.filled_by(30, i => {
      target = Pixel { x: 96 + 345 * (i % 6), y: 54 + 243 * (i / 6) }
      Look { target, samples: List.filled(60, reading(target, z_at(i), knock)) }
    }),
  }
}

fn expect_within_10_pixels(corrector: Corrector, knock: F32) {
  for (at, z) in [(Pixel { x: 1700, y: 540 }, 550), (Pixel { x: 1821, y: 54 }, 600)] {
    Pixel { x, y } =
      corrector.correct_one(reading(at, z, knock))?.pixel else panic("both eyes are valid")
    expect F64(x - at.x).hypot(F64(y - at.y)) <= 10.0
  }
}

test "leaning in or back by the row doesn't mistake a warp for the stretch" {
  var corrector = Corrector(screen, span: 5, radius: 25)
  expect corrector.calibrate([session(0.0, i => 570 + 15 * (i % 5))]) is :adopted(_)
  expect_within_10_pixels(corrector, 0.0)

  lean = each(-6, -10, 6, 10)
  expect corrector.calibrate([session(50.0, i => 600 + lean * (i / 6 - 2))]) is :adopted(_)
  expect_within_10_pixels(corrector, 50.0)
}
