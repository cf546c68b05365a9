// A pretend user and eye tracker, for the demo and the tests. Readings come from the geometry of a
// gaze ray, and not from the package's polynomial, so no correction fits them exactly.

import gaze { Eye, Head, Look, Pixel, Sample, Screen, Session }
import random

pub const screen = Screen { width: 1920, height: 1080 }
const seated = Head { x: 0.0, y: 0.0, z: 600.0 }
const samples_per_look = 60
pub const samples_per_second = 1200
const samples_per_blink = 180

pub data Tracker {
  rng: random.Rng,
  // In pixels: a steady error, and a further one at the corners.
  offset: F64 = 25.0,
  corner_drift: F64 = 90.0,
  // How far each millimeter of the head's sideways movement drags a reading, in pixels.
  head_drag: F64 = 0.9,
  // How far the head strays from its seat on each axis, in millimeters.
  sway: F64 = 40.0,
  // Standard deviations in pixels, at the middle of the screen: of each reading, and of the point
  // that the eyes settle on in each look. Both are larger toward the corners.
  jitter: F64 = 6.0,
  wander: F64 = 2.0,
  // The share of samples that are blinks, and that each eye is lost in.
  blinks: F64 = 0.04,
  dropouts: F64 = 0.03,
  // For `record`: how many samples it has made, and how many more the current blink will last.
  ticks: Int = 0,
  blink_left: Int = 0,
}

pub fn Tracker.new(seed: Int) -> Tracker { Tracker { rng: random.new(seed) } }

// A session over a grid that comes within 5% of each edge.
pub fn Tracker.session(edit self, columns: Size, rows: Size) -> Session {
  Session { looks: grid(columns, rows).map(target => @look(target)) }
}

// The same grid, with `count` samples at each target that are made by `record`.
pub fn Tracker.recorded_session(edit self, columns: Size, rows: Size, count: Size) -> Session {
  Session {
    looks: grid(columns, rows).map(target => Look { target, samples: @record(target, count) }),
  }
}

fn grid(columns: Size, rows: Size) -> List<Pixel> {
  require columns >= 2, rows >= 2

  var targets = List<Pixel>()
  for row in 0..rows {
    for column in 0..columns {
      x = screen.width / 20 + screen.width * 9 / 10 * column / (columns - 1)
      y = screen.height / 20 + screen.height * 9 / 10 * row / (rows - 1)
      targets.push(Pixel { x, y })
    }
  }

  targets
}

// Looks at points all over the screen, as in ordinary use.
pub fn Tracker.browse(edit self, count: Size) -> List<Look> {
  var looks = List<Look>()
  for _ in 0..count {
    looks.push(@look(Pixel { x: @rng.below(screen.width), y: @rng.below(screen.height) }))
  }

  looks
}

pub fn Tracker.look(edit self, target: Pixel) -> Look {
  spread = @wander * unsteadiness(F64(target.x), F64(target.y))
  x = F64(target.x) + spread * @rng.normal()
  y = F64(target.y) + spread * @rng.normal()
  head = Head { x: @swayed(seated.x), y: @swayed(seated.y), z: @swayed(seated.z) }

  var samples = List<Sample>()
  for _ in 0..samples_per_look {
    is_blinking = @rng.chance(@blinks)
    left = @read(x, y, head, -1.0, is_blinking)
    right = @read(x, y, head, 1.0, is_blinking)
    samples.push(Sample { left, right, head })
  }

  Look { target, samples }
}

// Like `look`, but as a tracker would stream it: the head keeps moving, and a blink lasts 150 ms.
pub fn Tracker.record(edit self, target: Pixel, count: Size) -> List<Sample> {
  spread = @wander * unsteadiness(F64(target.x), F64(target.y))
  x = F64(target.x) + spread * @rng.normal()
  y = F64(target.y) + spread * @rng.normal()
  List.filled_by(count, _ => {
    @ticks += 1
    seconds = F64(@ticks) / F64(samples_per_second)
    head = Head {
      x: seated.x + F32(@sway * (seconds * 0.83).sin()),
      y: seated.y + F32(@sway * (seconds * 0.59).sin()),
      z: seated.z + F32(@sway * (seconds * 0.37).sin()),
    }

    if @blink_left > 0 {
      @blink_left -= 1
    } else if @rng.chance(@blinks / F64(samples_per_blink)) {
      @blink_left = samples_per_blink
    }

    left = @read(x, y, head, -1.0, @blink_left > 0)
    right = @read(x, y, head, 1.0, @blink_left > 0)
    Sample { left, right, head }
  })
}

fn Tracker.swayed(edit self, at: F32) -> F32 { at + F32(@sway * (2.0 * @rng.float() - 1.0)) }

// `side` is -1 for the left eye and 1 for the right, whose errors differ.
fn Tracker.read(edit self, x: F64, y: F64, head: Head, side: F64, is_blinking: Bool) -> Eye {
  if @rng.chance(@dropouts) { return Eye.lost() }
  if is_blinking { return Eye { x: F32(x), y: F32(y + 300.0), openness: 0.2 } }

  // The tracker takes the head to be seated, so leaning back shrinks what it sees.
  (center_x, center_y) = (F64(screen.width) / 2.0, F64(screen.height) / 2.0)
  stretch =
    F64(seated.z) / F64(head.z) + @corner_drift * cornerness(x, y) / center_x.hypot(center_y)
  shift_x = @offset * (1.0 + 0.6 * side) + @head_drag * F64(head.x)
  shift_y = @offset * (0.3 * side - 0.8) + @head_drag * F64(head.y)
  spread = @jitter * unsteadiness(x, y)
  Eye {
    x: F32(center_x + (x - center_x) * stretch + shift_x + spread * @rng.normal()),
    y: F32(center_y + (y - center_y) * stretch + shift_y + spread * @rng.normal()),
  }
}

// From 0 at the middle of the screen to 1 at a corner.
fn cornerness(x: F64, y: F64) -> F64 {
  (u, v) = (2.0 * x / F64(screen.width) - 1.0, 2.0 * y / F64(screen.height) - 1.0)
  (u * u + v * v) / 2.0
}

fn unsteadiness(x: F64, y: F64) -> F64 { 1.0 + 1.5 * cornerness(x, y) }
