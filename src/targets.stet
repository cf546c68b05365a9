// Gathers calibration sessions by target, and chooses the targets to leave out of fitting.

part proofs/targets

import masks
import ./samples { Sample, lanes }
import ./screen { Pixel, Screen }
import ./steady { Picks }
import ./threads
import ./specs/recorded

// The samples that were recorded while the user looked at one target.
pub data Look { target: Pixel, samples: List<Sample> }

// One sitting.
pub data Session { looks: List<Look> }

// A 3 by 3 grid is the least that surrounds the screen and still has targets to leave out.
pub const min_targets = 9

// `too_few_targets` holds the number of different targets that had a valid sample.
pub type CalibrationError = target_off_screen(Pixel) | too_few_targets(Int)

CalibrationError is Shown {
  fn text(self) -> Text {
    match self {
      :target_off_screen(pixel) => "the target at {pixel.x}, {pixel.y} isn't on the screen"
      :too_few_targets(count) =>
        "calibration needs valid samples at {min_targets} different targets, and has {count}"
    }
  }
}

pub type EyeSide = left | right

// One look, borrowed from its session, and which of each eye's readings were steady.
pub data Fixation { samples: [Sample], left: Picks, right: Picks }

pub fn Fixation.steady(self, side: EyeSide) -> read Picks {
  if side is :left { @left } else { @right }
}

// All the looks at one pixel. A correction is judged on everything that was recorded, and fitted to
// each eye's steady readings.
pub data Target { pixel: Pixel, fixations: List<Fixation> }

pub spec fn Target.samples(self) -> [Sample] { @fixations.flat_map(fixation => fixation.samples) }

pub spec fn Target.looks(self) -> [[Sample]] { @fixations.map(fixation => fixation.samples) }

// The target has all that was recorded at its pixel and nothing else, and some of that is valid.
pub spec fn Target.is_from(self, sessions: [Session], screen: Screen) -> Bool {
  screen.has(@pixel)
    and identical(@samples(), recorded.at(sessions, @pixel))
    and identical(@looks(), recorded.looks_at(recorded.looks(sessions), @pixel))
    and recorded.is_seen(sessions, screen, @pixel)
    and @knows_its_eyes(screen)
}

pub spec fn has_pixel(among: [Target], pixel: Pixel) -> Bool {
  any target in among { target.pixel == pixel }
}

// These are all of the sessions' targets that have a valid sample.
pub spec fn are_from(among: [Target], sessions: [Session], screen: Screen) -> Bool {
  (every target in among { target.is_from(sessions, screen) }) and every pixel: Pixel {
    if recorded.is_seen(sessions, screen, pixel) { has_pixel(among, pixel) }
  }
}

pub spec fn are_distinct(among: [Target]) -> Bool {
  every j in 0..among.size {
    every i in 0..j { among[i].pixel != among[j].pixel }
  }
}

// How many samples were recorded.
pub fn Target.size(self) -> Int { @fixations.sum(fixation => fixation.samples.size) }

pub fn total_size(among: [Target]) -> Int { among.sum(target => target.size()) }

// Maps the targets, on several cores if they have enough samples.
pub inline fn map<U>(among: [Target], f: pure fn(Target) -> U) -> List<U> {
  claim result.size == among.size
  claim every i, target in among { identical(result[i], f(target)) }

  threads.map(among, total_size(among), target => f(target))
}

pub fn Target.steady_count(self, side: EyeSide) -> Int {
  @fixations.sum(fixation => fixation.steady(side).count)
}

pub fn Target.has_steady(self, side: EyeSide) -> Bool {
  @fixations.any(fixation => fixation.steady(side).count > 0)
}

// Calls `visit` with each sample in which that eye was steady, in the order that they were given.
pub inline fn Target.each_steady(self, side: EyeSide, visit: fn(Sample)) {
  for fixation in @fixations {
    for i, mask in fixation.steady(side).masks {
      var rest = u64(mask)
      while rest != 0 {
        visit(fixation.samples[i * lanes + masks.first_set_bit(rest)])
        rest = masks.clear_first_set_bit(rest)
      }
    }
  }
}

// Returns the targets that have a valid sample, from the top left to the bottom right.
pub fn gather(sessions: [Session], screen: Screen) -> List<Target> fails CalibrationError {
  from sessions

  claim if succeeds { result.size >= 9 and are_distinct(result) }
  claim if succeeds {
    every target in result { target.is_from(sessions, screen) }
  }

  claim if succeeds {
    every pixel: Pixel {
      if recorded.is_seen(sessions, screen, pixel) { has_pixel(result, pixel) }
    }
  }

  claim if succeeds { recorded.are_on_screen(sessions, screen) }
  claim every pixels: List<Pixel> {
    if recorded.are_on_screen(sessions, screen) and recorded.are_enough(pixels, sessions, screen) {
      succeeds
    }
  }

  var seen = keep_seen(group(all_looks(sessions, screen), screen))
  prove every pixel: Pixel {
    if recorded.is_seen(sessions, screen, pixel) { has_pixel(seen, pixel) }
  }

  prove every pixels: List<Pixel> {
    if recorded.are_enough(pixels, sessions, screen) { seen.size >= 9 }
  } by {
    pigeonhole(pixels, pixel => pixel, seen.map(target => target.pixel))
  }

  if seen.size < min_targets { fail :too_few_targets(seen.size) }
  seen.sort_by(target => (target.pixel.y, target.pixel.x))
  seen
}

fn all_looks(sessions: [Session], screen: Screen) -> List<read Look> fails CalibrationError {
  from sessions

  claim succeeds == recorded.are_on_screen(sessions, screen)
  claim if succeeds { identical(result, recorded.looks(sessions)) }

  var looks = List<read Look>()
  for session in sessions {
    for look in session.looks {
      if not screen.has(look.target) { fail :target_off_screen(look.target) }
      looks.push(look)
    }
  }

  looks
}

fn group(looks: [read Look], screen: Screen) -> Map<Pixel, Target> {
  claim every pixel: Pixel { is_grouped(result, looks, screen, pixel) }

  size = looks.sum(look => look.samples.size)
  var by_pixel = Map<Pixel, Target>()
  for i, (left, right) in take threads.map(looks, size, look => steady.pick(look.samples, screen)) {
    invariant every other: Pixel { is_grouped(by_pixel, looks[..i], screen, other) }

    pixel = looks[i].target
    edit target = by_pixel.get_or_insert(pixel, Target { pixel, fixations: [] })
    target.fixations.push(Fixation { samples: looks[i].samples, left, right })
  }

  by_pixel
}

fn keep_seen(take by_pixel: Map<Pixel, Target>) -> List<Target> {
  proved require every pixel, target in by_pixel { target.pixel == pixel }

  claim are_distinct(result)
  claim every target in result {
    target.is_steady() and identical((old by_pixel).get(target.pixel), target)
  }

  claim every pixel, target in old by_pixel {
    if target.is_steady() { has_pixel(result, pixel) }
  }

  var seen = List<Target>()
  for _, target in take by_pixel {
    if target.steady_count(:left) > 0 or target.steady_count(:right) > 0 { seen.push(target) }
  }

  seen
}

pub data Split { fitted: List<Target>, left_out: List<Target> }

pub fn Split.pixels(self) -> List<Pixel> {
  @fitted.map(target => target.pixel) + @left_out.map(target => target.pixel)
}

// Each target that was seen is on just one side, with its own samples, and a quarter are left out.
pub spec fn Split.is_from(self, sessions: [Session], screen: Screen) -> Bool {
  (every target in @fitted {
    target.is_from(sessions, screen) and not has_pixel(@left_out, target.pixel)
  })
    and (every target in @left_out { target.is_from(sessions, screen) })
    and (every pixel: Pixel {
      if recorded.is_seen(sessions, screen, pixel) {
        has_pixel(@fitted, pixel) or has_pixel(@left_out, pixel)
      }
    })
    and @left_out.size == (@fitted.size + @left_out.size) / 4
    and @left_out.size >= 2
}

// Leaves a quarter of the targets out of fitting. The choice depends only on where they are.
pub fn split(take targets: List<Target>) -> Split {
  claim result.fitted.size + result.left_out.size == (old targets).size
  claim every kept in result.fitted {
    every other in result.left_out { kept.pixel != other.pixel }
  }

  claim every target in old targets {
    has_pixel(result.fitted, target.pixel) or has_pixel(result.left_out, target.pixel)
  }

  claim every target in result.fitted {
    any given in old targets { identical(given, target) }
  }

  claim every target in result.left_out {
    any given in old targets { identical(given, target) }
  }

  claim if are_distinct(old targets) and (old targets).size >= 9 {
    result.left_out.size == (old targets).size / 4
  }

  chosen = spread_out(targets.map(target => target.pixel), targets.size / 4)
  proof counts_chosen(targets, chosen)
  var fitted = List<Target>(), left_out = List<Target>()
  for at, target in take targets {
    invariant identical(left_out, (old targets)[..at].filter(done => chosen.has(done.pixel)))
    invariant identical(fitted, (old targets)[..at].filter(done => not chosen.has(done.pixel)))

    if chosen.has(target.pixel) { left_out.push(target) } else { fitted.push(target) }
  }

  Split { fitted, left_out }
}

// Chooses `count` pixels, each as far as can be from the corner ones and those already chosen. The
// corner ones aren't chosen, since a fit without them would have to guess where drift is worst.
fn spread_out(pixels: [Pixel], count: Int) -> Set<Pixel> {
  claim every pixel in result { pixels.has(pixel) }
  claim if pixels.all_distinct(pixel => pixel) and 0 <= count <= pixels.size - 4 {
    result.size == count
  }

  var gaps = List.filled(pixels.size, Int.max_value())
  spec var taken: List<Pixel> = []
  for (across, down) in [(1, 1), (1, -1), (-1, 1), (-1, -1)] {
    if pixels.min_by(pixel => across * pixel.x + down * pixel.y) is some(corner) {
      narrow_gaps(edit gaps, pixels, corner)
      spec taken = taken + [corner]
    }
  }

  var chosen = Set<Pixel>()
  for done in 0..count {
    invariant taken.size <= done + 4 and are_gaps(gaps, pixels, taken)
    invariant every pixel in chosen { pixels.has(pixel) and taken.has(pixel) }
    invariant if pixels.all_distinct(pixel => pixel) and count <= pixels.size - 4 {
      chosen.size == done
    }

    farthest = gaps.find_max_by(gap => gap) else panic("count is at most the number of pixels")
    proof one_is_free(pixels, taken)
    chosen.add(pixels[farthest])
    narrow_gaps(edit gaps, pixels, pixels[farthest])
    spec taken = taken + [pixels[farthest]]
  }

  chosen
}

// A gap is the square of the distance to the nearest pixel that's taken.
fn narrow_gaps(edit gaps: [Int], pixels: [Pixel], taken: Pixel) {
  require gaps.size == pixels.size

  claim every i, pixel in pixels {
    if (old gaps)[i] >= 0 {
      gaps[i] >= 0 and (gaps[i] == 0) == ((old gaps)[i] == 0 or pixel == taken)
    }
  }

  for i, pixel in pixels {
    (across, down) = (pixel.x - taken.x, pixel.y - taken.y)
    gaps[i] = min(gaps[i], across * across + down * down)
  }
}
