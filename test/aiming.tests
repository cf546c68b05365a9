// Aims, on a corrector that hasn't been calibrated, so that each position is just what was read.

import gaze { Corrector, Pixel, Sample, Screen }
import ./click_model
import ./helpers { blink, reading, screen }

// None stands for a blink.
fn sample_at(pixel: Pixel?) -> Sample { pixel.map(seen => reading(seen.x, seen.y)) else blink }

fn aim_of(points: [(Int, Int)], span: Int, radius: Int) -> Pixel? {
  Corrector(screen, span, radius).aim(points.map(((x, y)) => sample_at(Pixel { x, y })))
}

test "by default, the aim is the last sample's position" {
  (first, second) = (Pixel { x: 5, y: 6 }, Pixel { x: 700, y: 800 })
  expect Corrector(screen).aim([sample_at(first), sample_at(second)]) == second
  expect Corrector(screen).aim([sample_at(first), sample_at(none)]) is none
  expect Corrector(screen).aim([]) is none
}

test "by default, the radius is 0" {
  list = [10, 11, 12][..].map(x => sample_at(Pixel { x, y: 0 }))
  expect Corrector(screen, span: 3).aim(list) is none
  expect Corrector(screen, span: 3, radius: 1).aim(list) == Pixel { x: 11, y: 0 }
}

test "each axis has its own median, which is the lower of two middles" {
  expect aim_of([(10, 40), (20, 30), (30, 20), (40, 10)], 4, 25) == Pixel { x: 20, y: 20 }
}

test "half of the span isn't enough" {
  expect aim_of([(10, 10), (10, 10), (500, 10), (900, 10)], 4, 25) is none
  expect aim_of([(10, 10), (10, 10)], 4, 25) is none
  expect aim_of([(10, 10), (10, 10), (10, 10)], 4, 25) == Pixel { x: 10, y: 10 }
}

test "a position has to be near the aim on both axes at once" {
  expect aim_of([(100, 100), (100, 0), (100, 200), (0, 100), (200, 100)], 5, 25) is none
}

test "the largest span and radius reach across the largest screen" {
  corrector = Corrector(Screen { width: 32_768, height: 32_768 }, 4096, 32_768)
  list = List.filled_by(5000, i => sample_at(Pixel { x: i % 2 * 32_767, y: 32_767 }))
  expect corrector.aim(list) == Pixel { x: 0, y: 32_767 }
  expect corrector.aim(list[..2048]) is none
}

// So few places make ties common.
type Small = Int where 0 <= it <= 7
type ShortSpan = Int where 1 <= it <= 20

test "an aim is what the model gives" (
  points: List<(Small, Small)?>,
  span: ShortSpan,
  radius: Small,
) {
  found = points.map(point => point.map(((x, y)) => Pixel { x, y }))
  list = found.map(pixel => sample_at(pixel))
  for end in 0..=list.size {
    expect Corrector(screen, span, radius).aim(list[..end])
      == click_model.aim(found[..end], span, radius)
  }
}

test "blinks and glances in under half of the span don't move the aim off a button" (
  on_button: [(Small, Small); 4],
  others: [Sample; 3],
  place: Small,
) {
  var list = on_button[..].map(((x, y)) => sample_at(Pixel { x: 500 + x, y: 300 + y }))
  for other in others { list.insert(place % 5, other) }
  expect Corrector(screen, 7, 7).aim(list) is some(Pixel { x, y })
    and 500 <= x <= 507
    and 300 <= y <= 307
}
