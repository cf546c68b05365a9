// How far a correction misses, worked out one position at a time. Only claims use it. It shares no
// code with what it checks.

import ../correction { Correction }
import ../positions { Position }
import ../samples { Sample }
import ../screen { Button, Pixel, Screen }
import ../targets { Session, Target }
import ./exact
import ./recorded

// The mean over these targets of each one's miss, on all that the sessions recorded there.
pub spec fn mean_at(fit: Correction, screen: Screen, sessions: [Session], pixels: [Pixel]) -> F64 {
  mean(pixels.map(pixel => miss(fit, screen, pixel, recorded.at(sessions, pixel))))
}

// The same, for targets that have been gathered.
pub spec fn mean_among(fit: Correction, screen: Screen, among: [Target]) -> F64 {
  mean(among.map(target => miss(fit, screen, target.pixel, target.samples())))
}

pub spec fn mean(numbers: [F64]) -> F64 { shares(numbers, numbers.size) }

pub spec fn shares(numbers: [F64], count: Int) -> F64 {
  last = numbers.last() else return 0.0
  shares(numbers[..numbers.size - 1], count) + last / as_float(count)
}

// A proof's counts have no limit, though every real one fits in an Int.
spec fn as_float(count: Int) -> F64 { F64(max(0, min(count, Int.max_value()))) }

// The mean distance from a target to the positions that its samples yield.
pub spec fn miss(fit: Correction, screen: Screen, target: Pixel, list: [Sample]) -> F64 {
  found = yielded(fit, screen, list)
  total(0.0, found, target) / as_float(found.count(position => position is not none))
}

pub spec fn yielded(fit: Correction, screen: Screen, list: [Sample]) -> [Position?] {
  list.map(sample => exact.position(fit, screen, sample))
}

// Adds the positions' distances to `start`, in order.
pub spec fn total(start: F64, found: [Position?], target: Pixel) -> F64 {
  if found.is_empty() { return start }

  before = total(start, found[..found.size - 1], target)
  position = found[found.size - 1] else return before
  before + distance(position.pixel, target)
}

pub spec fn distance(pixel: Pixel, target: Pixel) -> F64 {
  (across, down) = (F64(pixel.x) - F64(target.x), F64(pixel.y) - F64(target.y))
  (across * across + down * down).sqrt()
}

// Whether a button that's centered on the target holds at least 95% of the positions.
pub spec fn holds(button: Button, target: Pixel, found: [Position?]) -> Bool {
  20 * found.count(position => is_off(button, target, position))
    <= found.count(position => position is not none)
}

pub spec fn is_off(button: Button, target: Pixel, position: Position?) -> Bool {
  Position { pixel, .. } = position else return false
  is_beyond(pixel.x - target.x, button.width) or is_beyond(pixel.y - target.y, button.height)
}

spec fn is_beyond(away: Int, size: Int) -> Bool { 2 * away >= size or -2 * away >= size }

pub proof fn total_joins(first: [Position?], second: [Position?], target: Pixel) {
  claim identical(
    total(0.0, first + second, target),
    total(total(0.0, first, target), second, target),
  )

  if not second.is_empty() { total_joins(first, second[..second.size - 1], target) }
}

pub proof fn means_agree(
  fit: Correction,
  screen: Screen,
  sessions: [Session],
  among: [Target],
  pixels: [Pixel],
) {
  require pixels.size == among.size
  require every i, target in among {
    target.pixel == pixels[i] and target.is_from(sessions, screen)
  }

  claim identical(mean_among(fit, screen, among), mean_at(fit, screen, sessions, pixels))
}
