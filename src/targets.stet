// Gathers calibration sessions by target, and chooses the targets to leave out of fitting.

import ./samples { Eye, Head, Sample, Samples }
import ./screen { Pixel, Screen }

// The samples that were recorded while the user looked at one target.
pub data Look { target: Pixel, samples: List<Sample> }

// One sitting.
pub data Session { looks: List<Look> }

// A 3 by 3 grid is the least that surrounds the screen and still has targets to leave out.
pub const min_targets = 9

// `too_few_targets` holds the number of different targets that had a valid sample.
pub type CalibrationError = target_off_screen(Pixel) | too_few_targets(Int)

CalibrationError is Shown {
  fn text(self) -> Text {
    match self {
      :target_off_screen(pixel) => "the target at {pixel.x}, {pixel.y} isn't on the screen"
      :too_few_targets(count) =>
        "calibration needs valid samples at {min_targets} different targets, and has {count}"
    }
  }
}

pub data Reading { x: F32, y: F32, head: Head }

// All the looks at one pixel. A correction is judged on `samples`, which has everything that was
// recorded. It's fitted to `left` and `right`, which have each eye's steady readings.
pub data Target { pixel: Pixel, samples: Samples, left: List<Reading>, right: List<Reading> }

// Returns the targets that have a valid sample, from the top left to the bottom right.
pub fn gather(sessions: [Session], screen: Screen) -> List<Target> fails CalibrationError {
  var by_pixel = Map<Pixel, Target>()
  for session in sessions {
    for look in session.looks {
      pixel = look.target
      if not screen.has(pixel) { fail :target_off_screen(pixel) }

      blank = Target { pixel, samples: Samples(), left: [], right: [] }
      edit target = by_pixel.get_or_insert(pixel, blank)
      for sample in look.samples { target.samples.push(sample) }
      target.left.append(steady(look.samples.filter_map(s => reading(s.left, s.head, screen))))
      target.right.append(steady(look.samples.filter_map(s => reading(s.right, s.head, screen))))
    }
  }

  var seen = List<Target>()
  for _, target in take by_pixel {
    if not target.left.is_empty() or not target.right.is_empty() { seen.push(target) }
  }

  if seen.size < min_targets { fail :too_few_targets(seen.size) }
  seen.sort_by(target => (target.pixel.y, target.pixel.x))
  seen
}

fn reading(eye: Eye, head: Head, screen: Screen) -> Reading? {
  if eye.is_valid(screen) and head.is_valid() { Reading { x: eye.x, y: eye.y, head } } else { none }
}

// For normal noise, four times the median distance is nearly five standard deviations.
const stray_factor: F32 = 4.0

// Drops the readings that are far from the rest of their look, as when the eye glanced away or
// hadn't yet arrived. At least half are kept.
fn steady(readings: [Reading]) -> List<Reading> {
  if readings.is_empty() { return [] }

  x = median(readings.map(each => each.x))
  y = median(readings.map(each => each.y))
  limit = stray_factor * median(readings.map(each => (each.x - x).hypot(each.y - y)))
  readings.filter(each => (each.x - x).hypot(each.y - y) <= limit)
}

fn median(take numbers: List<F32>) -> F32 {
  require numbers.size > 0

  numbers.sort_by(n => n)
  numbers[numbers.size / 2]
}

pub data Split { fitted: List<Target>, left_out: List<Target> }

// Leaves a quarter of the targets out of fitting. The choice depends only on where they are.
pub fn split(take targets: List<Target>) -> Split {
  claim result.fitted.size + result.left_out.size == (old targets).size
  claim every kept in result.fitted {
    every other in result.left_out { kept.pixel != other.pixel }
  }

  chosen = spread_out(targets.map(target => target.pixel), targets.size / 4)
  var fitted = List<Target>(), left_out = List<Target>()
  for target in take targets {
    if chosen.has(target.pixel) { left_out.push(target) } else { fitted.push(target) }
  }

  Split { fitted, left_out }
}

// Chooses `count` pixels, each as far as can be from the corner ones and those already chosen. The
// corner ones aren't chosen, since a fit without them would have to guess where drift is worst.
fn spread_out(pixels: [Pixel], count: Int) -> Set<Pixel> {
  var gaps = List.filled(pixels.size, Int.max_value())
  for (across, down) in [(1, 1), (1, -1), (-1, 1), (-1, -1)] {
    if pixels.min_by(pixel => across * pixel.x + down * pixel.y) is some(corner) {
      narrow_gaps(edit gaps, pixels, corner)
    }
  }

  var chosen = Set<Pixel>()
  for _ in 0..count {
    farthest = gaps.find_max_by(gap => gap) else panic("count is at most the number of pixels")
    chosen.add(pixels[farthest])
    narrow_gaps(edit gaps, pixels, pixels[farthest])
  }

  chosen
}

// A gap is the square of the distance to the nearest pixel that's taken.
fn narrow_gaps(edit gaps: [Int], pixels: [Pixel], taken: Pixel) {
  require gaps.size == pixels.size

  for i, pixel in pixels {
    (across, down) = (pixel.x - taken.x, pixel.y - taken.y)
    gaps[i] = min(gaps[i], across * across + down * down)
  }
}
