// What a calibration's sessions hold, in the terms that claims use. It shares no code with what it
// checks.

import ../maps { ZoomMap }
import ../samples { Sample }
import ../screen { Pixel, Screen }
import ../targets { EyeSide, Look, Session }
import ./plain

pub spec fn looks(sessions: [Session]) -> [Look] { sessions.flat_map(session => session.looks) }

// Every sample that was recorded while the user looked at this pixel, in order.
pub spec fn at(sessions: [Session], pixel: Pixel) -> [Sample] { among(looks(sessions), pixel) }

pub spec fn among(all: [Look], pixel: Pixel) -> [Sample] {
  all.flat_map(look => if look.target == pixel { look.samples } else { [] })
}

// The same samples, look by look.
pub spec fn looks_at(all: [Look], pixel: Pixel) -> [[Sample]] {
  all.filter(look => look.target == pixel).map(look => look.samples[..])
}

pub spec fn has_valid(list: [Sample], screen: Screen) -> Bool {
  any sample in list { plain.valid_eyes(sample, screen) is not none }
}

// Whether that eye is valid, along with the head.
pub spec fn has_reading(sample: Sample, side: EyeSide, screen: Screen) -> Bool {
  plain.is_head_valid(sample.head)
    and plain.is_eye_valid(if side is :left { sample.left } else { sample.right }, screen)
}

// Whether that eye has more than a tenth as many valid readings in one look as the other eye has.
pub spec fn sees(look: [Sample], side: EyeSide, screen: Screen) -> Bool {
  left = look.count(sample => has_reading(sample, :left, screen))
  right = look.count(sample => has_reading(sample, :right, screen))
  if side is :left { 10 * left > right } else { 10 * right > left }
}

// Whether one of a target's looks saw that eye.
pub spec fn has_eye(all: [[Sample]], side: EyeSide, screen: Screen) -> Bool {
  any look in all { sees(look, side, screen) }
}

// Whether this pixel is a target that has a valid sample.
pub spec fn is_seen(sessions: [Session], screen: Screen, pixel: Pixel) -> Bool {
  has_valid(at(sessions, pixel), screen)
}

pub spec fn are_on_screen(sessions: [Session], screen: Screen) -> Bool {
  every look in looks(sessions) { plain.is_on(screen, look.target) }
}

// Whether these are nine or more different targets that have a valid sample.
pub spec fn are_enough(pixels: [Pixel], sessions: [Session], screen: Screen) -> Bool {
  pixels.size >= 9
    and (every pixel in pixels { is_seen(sessions, screen, pixel) })
    and every j in 0..pixels.size {
      every i in 0..j { pixels[i] != pixels[j] }
    }
}

pub type Corner = above_left | above_right | below_left | below_right

// Whether the target is within three of the map's cells of the pixel, toward that corner. One in
// the pixel's own row or column counts for both sides.
pub spec fn is_toward(corner: Corner, pixel: Pixel, target: Pixel, screen: Screen) -> Bool {
  across = target.x * 8 / screen.width - pixel.x * 8 / screen.width
  down = target.y * 8 / screen.height - pixel.y * 8 / screen.height
  match corner {
    :above_left => -3 <= down <= 0 and -3 <= across <= 0
    :above_right => -3 <= down <= 0 and 0 <= across <= 3
    :below_left => 0 <= down <= 3 and -3 <= across <= 0
    :below_right => 0 <= down <= 3 and 0 <= across <= 3
  }
}

// Whether the two are in the same cell of the map, or in cells that touch.
pub spec fn is_beside(pixel: Pixel, target: Pixel, screen: Screen) -> Bool {
  -1 <= target.x * 8 / screen.width - pixel.x * 8 / screen.width <= 1
    and -1 <= target.y * 8 / screen.height - pixel.y * 8 / screen.height <= 1
}

pub spec fn is_same_cell(pixel: Pixel, other: Pixel, screen: Screen) -> Bool {
  other.x * 8 / screen.width == pixel.x * 8 / screen.width
    and other.y * 8 / screen.height == pixel.y * 8 / screen.height
}

// Whether the pixel is on the screen, and has targets that were seen on all sides of it.
pub spec fn is_measured(sessions: [Session], screen: Screen, pixel: Pixel) -> Bool {
  plain.is_on(screen, pixel) and every corner: Corner {
    any target: Pixel {
      is_seen(sessions, screen, target) and is_toward(corner, pixel, target, screen)
    }
  }
}

// The first pixel of each of the map's cells. If a side has under 8 pixels, so that there are fewer
// than 64 cells, the rest are off the screen.
pub spec fn cells(screen: Screen) -> [Pixel] { range_list(0, 64).map(i => cell_pixel(i, screen)) }

spec fn cell_pixel(i: Int, screen: Screen) -> Pixel {
  if not (0 <= i < 64) { return Pixel { x: -1, y: -1 } }

  Pixel { x: (i % 8 * max(screen.width, 8) + 7) / 8, y: (i / 8 * max(screen.height, 8) + 7) / 8 }
}

// Whether the sessions measure at least three quarters of the cells that have a size in the map.
pub spec fn measures_most(sessions: [Session], screen: Screen, map: ZoomMap) -> Bool {
  opaque

  sized = cells(screen).count(pixel => map.button_at(pixel) is not none)
  measured = cells(screen)
    .count(pixel => map.button_at(pixel) is not none and is_measured(sessions, screen, pixel))
  4 * measured >= 3 * sized
}
