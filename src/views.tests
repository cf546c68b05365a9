const monitor = Screen { width: 1920, height: 1080 }

fn view(x: Int, y: Int, factor: Factor) -> View {
  View { screen: monitor, center: Pixel { x, y }, factor }
}

test "unzoomed, each point shows its own pixel" (size: Screen, x: u16, y: u16) {
  point = Pixel { x: Int(x) % size.width, y: Int(y) % size.height }
  expect View(size).pixel_under(point) == point
}

test "the middle of an odd screen is rounded down" {
  unzoomed = View(Screen { width: 5, height: 1 })
  expect unzoomed.center == Pixel { x: 2, y: 0 } and unzoomed.factor == 1
}

test "a point's pixel is rounded down on both sides of the middle" {
  (away, pixels) = each((-5, -2), (-4, -1), (-1, -1), (0, 0), (3, 0), (4, 1))
  expect view(500, 300, 4).pixel_under(Pixel { x: 960 + away, y: 540 + away })
    == Pixel { x: 500 + pixels, y: 300 + pixels }
}

test "a corner comes to the middle, and a blank point has the nearest pixel under it" {
  corner = view(1919, 0, 2)
  expect corner.pixel_under(Pixel { x: 960, y: 540 }) == Pixel { x: 1919, y: 0 }
  expect corner.pixel_under(Pixel { x: 1500, y: 600 }) == Pixel { x: 1919, y: 30 }
  expect corner.pixel_under(Pixel { x: 900, y: 100 }) == Pixel { x: 1889, y: 0 }
}

test "a point that's far off the screen has a pixel under it" {
  far = Pixel { x: Int.min_value(), y: Int.max_value() }
  expect view(1919, 1079, each(1, 64)).pixel_under(far) == Pixel { x: 0, y: 1079 }
}
