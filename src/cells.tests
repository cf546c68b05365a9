test "each cell that has a pixel is counted once, on a screen of any size" (size: Screen) {
  cells = cell_pixels(size).filter(pixel => size.has(pixel)).map(pixel => {
    (cell_of(pixel.x, size.width), cell_of(pixel.y, size.height))
  })

  expect Set.of(cells).size == cells.size and cells.size == min(size.width, 8) * min(size.height, 8)
}
