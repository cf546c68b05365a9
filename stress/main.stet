// Runs the package as it's built, on screens of every shape and samples that a tracker gives when
// it loses an eye or the head. It panics on a wrong answer, and prints a digest of each
// calibration, which test/odd.sh compares between builds.

import gaze {
  Answer, Button, Corrector, Eye, Eyes, Head, Look, Pixel, Sample, Samples, Screen, Session,
}
import random { Rng }
import /src/correction { Correction, EyeCorrection, term_count }
import /src/mapper { Mapper }
import /src/positions
import /src/threads
import /src/specs/exact
import /src/specs/plain

const sides = [(1, 1), (3, 5), (1, 32_768), (1366, 768), (1081, 1921), (32_768, 32_767)]
const largest_screen = Screen { width: 32_768, height: 32_768 }

// The share of numbers that are odd. A block takes the quick path only if none of its own is.
const odd_shares = [0.0, 0.002, 0.2]

fn main() {
  var rng = random.new(1)
  for (width, height) in sides {
    screen = Screen { width, height }
    for odd in odd_shares {
      for fit in corrections(edit rng, screen) { check_positions(edit rng, fit, screen, odd) }
      if width * height < 100 { continue }

      for per_look in [37, threads.min_samples / 12 + 1] {
        digest = check_calibration(edit rng, screen, odd, per_look)
        Console.print("{width} by {height}, {odd} odd, {per_look} a look: {digest}")
      }
    }
  }

  for (span, radius) in [(2, 400), (37, 300), (4096, 32_768)] {
    looks = looks_on_largest(edit rng)
    var corrector = Corrector(largest_screen, span, radius)
    _ = corrector.calibrate([Session { looks }]) catch e { panic("{e}") }
    Console.print("a span of {span}: {check_clicks(corrector, looks, span, radius)}")
    check_corner(edit corrector, span)
    check_knocked_corner(edit corrector, span)
    check_one_eye(looks, span, radius)
  }
}

fn between(edit rng: Rng, low: F64, high: F64) -> F32 { F32(low + (high - low) * rng.float()) }

// Usually returns `usual`. Otherwise it's a code for "lost", or at or next to one of the limits.
fn perhaps_odd(edit rng: Rng, odd: F64, usual: F32, limits: [F32]) -> F32 {
  if not rng.chance(odd) { return usual }

  codes: [F32; 7] = [F32.nan(), F32.infinity(), -F32.infinity(), 3e38, -1e9, -0.0, 1e-42]
  if rng.chance(0.5) { return codes[rng.below(codes.size)] }

  limit = limits[rng.below(limits.size)]
  F32.from_ordered_bits(limit.ordered_bits() - 1 + u32(rng.below(3)))
}

fn reading(edit rng: Rng, odd: F64, usual: F32, side: Int) -> F32 {
  size = F32(side)
  perhaps_odd(edit rng, odd, usual, [-size, -0.25 * size, size - 0.5, 1.25 * size, 2.0 * size])
}

fn eye_near(edit rng: Rng, odd: F64, x: F32, y: F32, screen: Screen) -> Eye {
  openness = between(edit rng, 0.45, 1.0)
  Eye {
    x: reading(edit rng, odd, x, screen.width),
    y: reading(edit rng, odd, y, screen.height),
    openness: perhaps_odd(edit rng, odd, openness, [0.5]),
  }
}

fn place_near(edit rng: Rng, odd: F64, rest: F32) -> F32 {
  usual = rest + between(edit rng, -60.0, 60.0)
  perhaps_odd(edit rng, odd, usual, [rest - 300.0, rest + 300.0, -1e4, 1e4])
}

// Each eye points within `spread` of the screen's size of (x, y).
fn sample_near(
  edit rng: Rng,
  odd: F64,
  x: F32,
  y: F32,
  spread: F64,
  rest: Head,
  screen: Screen,
) -> Sample {
  eyes = List.filled_by(2, _ => {
    across = between(edit rng, -spread, spread) * F32(screen.width)
    down = between(edit rng, -spread, spread) * F32(screen.height)
    eye_near(edit rng, odd, x + across, y + down, screen)
  })

  head = Head {
    x: place_near(edit rng, odd, rest.x),
    y: place_near(edit rng, odd, rest.y),
    z: place_near(edit rng, odd, rest.z),
  }

  Sample { left: eyes[0], right: eyes[1], head }
}

const seated = Head { x: 0.0, y: 0.0, z: 600.0 }

fn eye_correction(edit rng: Rng, rest: Head, largest: F64) -> EyeCorrection {
  var fit = EyeCorrection { ..Correction.identity().left, rest }
  for i in 0..term_count {
    fit.x[i] = between(edit rng, -largest, largest)
    fit.y[i] = between(edit rng, -largest, largest)
  }

  fit
}

// The last two never take the quick path. Each has either eye fitted, or both, or none.
fn corrections(edit rng: Rng, screen: Screen) -> List<Correction> {
  mild = F64(min(screen.width, screen.height)) / 20.0
  far = Head { ..seated, x: -9950.0 }
  [
    (seated, seated, mild),
    (seated, seated, 16_384.0),
    (seated, Head { ..seated, z: 650.0 }, mild),
    (far, far, mild),
  ].map(((left, right, largest)) => Correction {
    left: eye_correction(edit rng, left, largest),
    right: eye_correction(edit rng, right, largest),
    fitted: Eyes.all.get(rng.below(4)),
  })
}

// Lists of every length up to three blocks, and one that's shared among threads.
fn check_positions(edit rng: Rng, fit: Correction, screen: Screen, odd: F64) {
  mapper = Mapper(fit, screen)
  (x, y) = (F32(screen.width) / 2.0, F32(screen.height) / 2.0)
  for size in List.filled_by(49, n => n) + [threads.min_samples + 21] {
    list = List.filled_by(size, _ => sample_near(edit rng, odd, x, y, 0.6, fit.left.rest, screen))
    of_list = positions.correct(mapper, list)
    of_batch = positions.correct_batch(mapper, Samples.of(list))
    for i, sample in list {
      expected = exact.position(fit, screen, sample)
      is_right = of_list.at(i) == expected
        and of_batch.at(i) == expected
        and positions.correct_one(mapper, sample) == expected
        and plain.agrees(expected, plain.position(fit, screen, sample))
      if not is_right { panic("sample {i} of {size} is wrong on {screen}: {sample}") }
    }
  }
}

// Calibrates a tracker that reads 2% too far right and down, and returns what came of it.
fn check_calibration(edit rng: Rng, screen: Screen, odd: F64, per_look: Size) -> Text {
  looks = List.filled_by(16, i => {
    target = Pixel { x: screen.width * (1 + 2 * (i % 4)) / 8, y: screen.height * (1 + 2 * i) / 32 }
    x = F32(target.x) + F32(screen.width) / 50.0
    y = F32(target.y) + F32(screen.height) / 50.0
    Look {
      target,
      samples: List.filled_by(
        per_look,
        _ => sample_near(edit rng, odd, x, y, 0.01, seated, screen),
      ),
    }
  })

  var corrector = Corrector(screen), tidied = Corrector(screen)
  outcome = corrector.calibrate([Session { looks }]) catch e { panic("{e}") }
  :adopted(trial) = outcome else panic("an offset wasn't corrected on {screen}")

  unseen = looks.filter(look => trial.left_out.has(look.target))
  if not trial.proposed.left_out.is_near(mean_miss(corrector, unseen), 1e-6) {
    panic("the trial's score isn't the mean miss on {screen}")
  }

  _ = tidied.calibrate([
    Session { looks: looks.map(look => with_lost_eyes(look, screen)) },
  ]) catch e {
    panic("{e}")
  }

  var digest = "{trial.kind} {trial.current} {trial.proposed}"
  for look in looks {
    button = corrector.map.button_at(look.target) else panic("a target wasn't measured")
    pixels = pixels_of(corrector, look)
    hits = pixels.count(pixel => {
      2 * (pixel.x - look.target.x).abs() < button.width
        and 2 * (pixel.y - look.target.y).abs() < button.height
    })

    if 20 * hits < 19 * pixels.size { panic("a button is too small on {screen}") }
    if pixels_of(tidied, look) != pixels or tidied.map.button_at(look.target) != button {
      panic("an invalid eye's reading changed a calibration on {screen}")
    }

    digest.add(" {button.width}x{button.height}")
  }

  digest
}

// 16 targets from edge to edge, at which the tracker reads 600 px too far right and down.
fn looks_on_largest(edit rng: Rng) -> List<Look> {
  List.filled_by(16, i => {
    target = Pixel { x: 32_767 * (i % 4) / 3, y: 32_767 * (i / 4) / 3 }
    (x, y) = (F32(target.x) + 600.0, F32(target.y) + 600.0)
    samples =
      List.filled_by(9001, _ => sample_near(edit rng, 0.02, x, y, 0.01, seated, largest_screen))
    Look { target, samples }
  })
}

// Checks the aim of each look, clicks on a small button there, and returns what came of it.
fn check_clicks(corrector: Corrector, looks: [Look], span: Int, radius: Int) -> Text {
  var digest = ""
  for look in looks {
    pixels = pixels_of(corrector, Look { ..look, samples: look.samples.last_items(span) })
    if corrector.aim(look.samples) != plain_aim(pixels, span, radius) {
      panic("an aim is wrong with a span of {span}")
    }

    needed = corrector.click_map.button_at(look.target) else panic("a target wasn't measured")
    answer = corrector.answer(look.samples, Button { width: 16, height: 16 })
    digest.add(" {needed.width}x{needed.height} ")
    digest.add(match answer {
      :zoom(view) => "{view.center} by {view.factor}"
      :click(pixel) => "{pixel}"
      :wait => "wait"
      :calibrate_again => "again"
    })
  }

  digest
}

// Checks the first two rows and columns of the largest screen's cells. Each target is just where
// its samples point, so that no fit can beat the correction.
fn check_corner(edit corrector: Corrector, span: Int) {
  before = corrector
  looks = List.filled_by(9, i => {
    eye = Eye { x: F32(2000 + 2500 * (i % 3)), y: F32(2000 + 2500 * (i / 3)) }
    sample = Sample { left: eye, right: eye, head: seated }
    position = before.correct_one(sample) else panic("a valid sample has no position")
    Look { target: position.pixel, samples: List.filled(span, sample) }
  })

  outcome = corrector.calibrate([Session { looks }]) catch e { panic("{e}") }
  if outcome is not :kept(_) { panic("an exact correction wasn't kept") }

  for i in 0..64 {
    pixel = Pixel { x: i % 8 * 4096, y: i / 8 * 4096 }
    sizes = (corrector.map.button_at(pixel), corrector.click_map.button_at(pixel))
    is_right = if max(pixel.x, pixel.y) <= 4096 {
      sizes.0 == Button { width: 1, height: 1 } and sizes.1 == sizes.0
    } else {
      sizes == (before.map.button_at(pixel), before.click_map.button_at(pixel))
    }

    if not is_right { panic("a size at {pixel} is wrong after checking a corner") }
  }
}

// The same corner reads 3,000 px too far right, in looks that are just too short for an aim.
fn check_knocked_corner(edit corrector: Corrector, span: Int) {
  before = corrector
  looks = List.filled_by(9, i => {
    eye = Eye { x: F32(5000 + 2500 * (i % 3)), y: F32(2000 + 2500 * (i / 3)) }
    sample = Sample { left: eye, right: eye, head: seated }
    Pixel { x, y } = before.correct_one(sample)?.pixel else panic("a valid sample has no position")
    Look { target: Pixel { x: x - 3000, y }, samples: List.filled(span - 1, sample) }
  })

  outcome = corrector.calibrate([Session { looks }]) catch e { panic("{e}") }
  if outcome is not :kept(_) { panic("a corner replaced the correction") }

  for look in looks {
    if corrector.click_map.button_at(look.target)?.width != 6001 {
      panic("a size at {look.target} doesn't just hold the median")
    }
  }
}

// Calibrates with the right eye valid in a tenth of the left one's samples, and then clicks with
// it.
fn check_one_eye(take looks: List<Look>, span: Int, radius: Int) {
  for edit look in looks {
    look.samples.retain(sample => plain.valid_eyes(sample, largest_screen) == :both)
    for edit sample in look.samples[look.samples.size / 10..] { sample.right = Eye.lost() }
  }

  var corrector = Corrector(largest_screen, span, radius)
  _ = corrector.calibrate([Session { looks }]) catch e { panic("{e}") }
  if corrector.fitted_eyes() != :left { panic("an eye that was all but lost is fitted") }

  // The right eye has no correction, so it's given the very pixel that the left one points at.
  of_left = Sample { left: Eye { x: 9000.0, y: 9000.0 }, right: Eye.lost(), head: seated }
  pixel = corrector.correct_one(of_left)?.pixel else panic("a valid sample has no position")
  of_right = Sample {
    left: Eye.lost(),
    right: Eye { x: F32(pixel.x), y: F32(pixel.y) },
    head: seated,
  }

  huge = Button { width: 1 << 20, height: 1 << 20 }
  for others in [(span - 1) / 2, (span + 1) / 2] {
    list = List.filled(others, of_right) + List.filled(span - others, of_left)
    expected: Answer = if 2 * others < span { :click(pixel) } else { :calibrate_again }
    is_right = corrector.answer(list, huge) == expected
    if not is_right {
      panic("the answer is wrong with {others} of {span} from the other eye")
    }
  }
}

fn plain_aim(pixels: [Pixel], span: Int, radius: Int) -> Pixel? {
  if pixels.is_empty() { return none }

  x = pixels.map(pixel => pixel.x).sorted()[(pixels.size - 1) / 2]
  y = pixels.map(pixel => pixel.y).sorted()[(pixels.size - 1) / 2]
  near = pixels.count(pixel => (pixel.x - x).abs() <= radius and (pixel.y - y).abs() <= radius)
  if 2 * near > span { Pixel { x, y } } else { none }
}

fn pixels_of(corrector: Corrector, look: Look) -> List<Pixel> {
  look.samples.filter_map(sample => corrector.correct_one(sample)?.pixel)
}

fn mean_miss(corrector: Corrector, looks: [Look]) -> F64 {
  var total = 0.0
  for look in looks {
    pixels = pixels_of(corrector, look)
    for Pixel { x, y } in pixels {
      total += F64(x - look.target.x).hypot(F64(y - look.target.y)) / F64(pixels.size)
    }
  }

  total / F64(looks.size)
}

// Replaces each invalid eye with `Eye.lost()`, and both if the head is lost.
fn with_lost_eyes(take look: Look, screen: Screen) -> Look {
  for edit sample in look.samples {
    if not plain.is_head_valid(sample.head) {
      sample = Sample { left: Eye.lost(), right: Eye.lost(), head: seated }
    }

    if not plain.is_eye_valid(sample.left, screen) { sample.left = Eye.lost() }
    if not plain.is_eye_valid(sample.right, screen) { sample.right = Eye.lost() }
  }

  look
}
