// The rules for a spoken click, written out slowly. It shares no code with the package.

import gaze { Pixel }

// `found` has each sample's position, oldest first.
pub fn aim(found: [Pixel?], span: Int, radius: Int) -> Pixel? {
  pixels = found[max(0, found.size - span)..].filter_map(pixel => pixel)
  if pixels.is_empty() { return none }

  x = pixels.map(pixel => pixel.x).sorted()[(pixels.size - 1) / 2]
  y = pixels.map(pixel => pixel.y).sorted()[(pixels.size - 1) / 2]
  near = pixels.count(pixel => max((pixel.x - x).abs(), (pixel.y - y).abs()) <= radius)
  if near > span / 2 { Pixel { x, y } } else { none }
}
