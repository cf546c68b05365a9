// The screen, samples and sessions that the tests share.

import gaze {
  Button, Corrector, Eye, Eyes, Head, Look, Pixel, Position, Sample, Screen, Session, ZoomMap,
}
import /demo/simulator { Tracker }

// It's 1920 by 1080.
pub const screen = simulator.screen
pub const middle = Pixel { x: 960, y: 540 }
pub const seated = Head { x: 0.0, y: 0.0, z: 600.0 }
pub const blink = Sample { left: Eye.lost(), right: Eye.lost(), head: seated }

pub fn size(width: Int, height: Int) -> Button { Button { width, height } }

pub fn position_at(x: Int, y: Int, eyes: Eyes) -> Position {
  Position { pixel: Pixel { x, y }, eyes }
}

// The tracker reads x, y, and has lost any eye that isn't in `eyes`.
pub fn reading(x: Int, y: Int, eyes: Eyes = :both) -> Sample {
  eye = Eye { x: F32(x), y: F32(y) }
  Sample {
    left: if eyes == :right { Eye.lost() } else { eye },
    right: if eyes == :left { Eye.lost() } else { eye },
    head: seated,
  }
}

// She looks at x, y, and the tracker reads 40 px to the right of that.
pub fn looking_at(x: Int, y: Int, eyes: Eyes = :both) -> Sample { reading(x + 40, y, eyes) }

// The columns and rows of the 30 targets that cover the screen.
pub const full_xs = [96, 441, 786, 1131, 1476, 1821]
pub const full_ys = [54, 297, 540, 783, 1026]

// A look at each target, row by row. `samples_at` is given each one's number and pixel.
pub fn grid(xs: [Int], ys: [Int], samples_at: fn(Int, Pixel) -> List<Sample>) -> Session {
  Session {
    looks: List.filled_by(xs.size * ys.size, i => {
      target = Pixel { x: xs[i % xs.size], y: ys[i / xs.size] }
      Look { target, samples: samples_at(i, target) }
    }),
  }
}

// Each look has four runs of five samples. The first run and the last are off by `stray` in y, and
// twice that in x.
pub fn scattered(xs: [Int], ys: [Int], stray: Int) -> Session {
  grid(xs, ys, (_, Pixel { x, y }) => {
    [-stray, 0, 0, stray][..].flat_map(
      off => [-20, -10, 0, 10, 20][..].map(tremor => looking_at(x + 2 * off + tremor, y + off))
    )
  })
}

pub fn full(stray: Int = 15) -> Session { scattered(full_xs, full_ys, stray) }
pub fn top_left(stray: Int = 5) -> Session { scattered([96, 300, 500], [54, 170, 290], stray) }

// The 30 targets, with `count` samples at each and no scatter.
pub fn exact(eyes: Eyes = :both, count: Size = 60) -> Session {
  grid(full_xs, full_ys, (_, Pixel { x, y }) => List.filled(count, looking_at(x, y, eyes)))
}

// The tracker reads `by` pixels farther right in every look.
pub fn shifted(take session: Session, by: F32) -> Session { shifted_where(session, by, _ => true) }

// The same, at just the targets that `is_hit` picks.
pub fn shifted_where(take session: Session, by: F32, is_hit: fn(Pixel) -> Bool) -> Session {
  for edit look in session.looks {
    if not is_hit(look.target) { continue }
    for edit sample in look.samples {
      sample.left.x += by
      sample.right.x += by
    }
  }

  session
}

// A new corrector that has adopted each of the sessions in turn, and has then kept its correction
// through each of `ties`, which score just the same.
pub fn adopting(sessions: [Session], ties: [Session] = [], span: Int = 5) -> Corrector {
  var corrector = Corrector(screen, span, radius: 25)
  for session in sessions { expect corrector.calibrate([session]) is :adopted(_) }
  for session in ties {
    expect corrector.calibrate([session]) is :kept(trial)
      and trial.proposed.left_out == trial.current.left_out
  }

  corrector
}

// A simulated session, in which the tracker is off by a further `skew` at some of the targets.
pub data Sitting { seed: u8, columns: Count, rows: Count, offset: i8, sway: u8, skew: i8 }
pub type Count = Int where 3 <= it <= 5
pub type Sittings = List<Sitting> where it.size <= 3

pub fn Sitting.session(self) -> Session {
  var tracker = Tracker { ..Tracker(@seed), offset: F64(@offset), sway: F64(@sway) }
  shifted_where(tracker.session(@columns, @rows), F32(@skew), pixel => pixel.x % 3 == 0)
}

pub fn left_out_of(session: Session) -> List<Pixel> {
  var corrector = Corrector(screen)
  match corrector.calibrate([session]) {
    :adopted(trial) | :kept(trial) => trial.left_out
    :no_fit => panic("a simulated session has a fit")
  }
}

// The top left pixel of each of a map's 64 cells.
pub fn cell_corners(on: Screen = screen) -> List<Pixel> {
  List.filled_by(64, i => Pixel { x: i % 8 * on.width / 8, y: i / 8 * on.height / 8 })
}

pub fn is_everywhere(map: ZoomMap, button: Button?) -> Bool {
  cell_corners().all(pixel => map.button_at(pixel) == button)
}

pub fn sized_cells(map: ZoomMap, on: Screen = screen) -> Int {
  cell_corners(on).count(pixel => map.button_at(pixel) is not none)
}
