// A screen, its pixels and its buttons. Pixels count from 0 at the top left.

// On a larger screen, F32 arithmetic could put a position more than a pixel out.
pub const max_side = 1 << 15

pub type Side = Int where 1 <= it <= max_side
pub data Screen { width: Side, height: Side }
pub data Pixel { x: Int, y: Int }

pub fn Screen.has(self, pixel: Pixel) -> Bool { 0 <= pixel.x < @width and 0 <= pixel.y < @height }
pub fn Screen.middle(self) -> Pixel { Pixel { x: @width / 2, y: @height / 2 } }

// A size in pixels.
pub data Button { width: Int, height: Int }

pub fn Button.covers(self, other: Button) -> Bool {
  @width >= other.width and @height >= other.height
}
