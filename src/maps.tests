import ./needs { Scatter }

// Each cell is 100 pixels square.
const board = Screen { width: 800, height: 800 }

fn square(side: Int) -> Button { Button { width: side, height: side } }
fn middle(column: Int, row: Int) -> Pixel { Pixel { x: column * 100 + 50, y: row * 100 + 50 } }

fn centered(jitter: Int) -> Scatter { Scatter { reach: jitter, offset: 0, jitter } }

// Each target needs a button that's 31 pixels square.
fn grid(lines: [Int]) -> List<Need> {
  lines.flat_map(row => lines.map(column => Need {
    pixel: middle(column, row),
    across: centered(15),
    down: centered(15),
  }))
}

test "a bad corner enlarges the buttons near it, and no others" {
  var needs = grid([0, 2, 4, 5, 7])
  needs[0].across.reach = 45
  map = draw(board, needs)
  expect map.button_at(each(Pixel { x: 0, y: 0 }, middle(1, 1))) == Button { width: 91, height: 31 }
  expect map.button_at(each(middle(4, 4), middle(7, 0), Pixel { x: 799, y: 799 })) == square(31)
}

test "a target's button is needed where its positions land, and nowhere on the way" {
  var needs = grid([0, 2, 4, 5, 7])
  needs[0].across.reach = 500
  needs[0].landings = [middle(5, 0)]
  map = draw(board, needs)
  expect map.button_at(middle(5, 0)) == Button { width: 1001, height: 31 }
  expect map.button_at(each(middle(3, 0), middle(4, 0), middle(6, 0), middle(5, 1))) == square(31)
}

test "a click zooms in if the button is too narrow or too short" {
  map = draw(board, grid([0, 4, 7]))
  pixel = middle(each(0..8), each(0..8))
  expect not map.should_zoom(pixel, square(31))
  expect map.should_zoom(pixel, Button { width: 30, height: 500 })
  expect map.should_zoom(pixel, Button { width: 500, height: 30 })
}

test "a click always zooms in beyond the last target, in a wide gap and off the screen" {
  inner = draw(board, grid([1, 4, 6]))
  expect inner.button_at(middle(1, 6)) == square(31)
  expect inner.should_zoom(
    each(middle(0, 0), middle(7, 3), middle(3, 0), middle(3, 7)),
    square(800),
  )
  expect draw(board, grid([0, 7])).should_zoom(middle(3, 3), square(800))
  expect draw(board, grid([0, 4, 7])).should_zoom(Pixel { x: -1, y: 0 }, square(800))
}

test "a target that was lucky is allowed the others' offset" {
  var needs = grid([0, 2, 4, 5, 7])
  for edit need in needs[1..] { need.across = Scatter { reach: 19, offset: 4, jitter: 15 } }
  expect draw(board, needs).button_at(middle(0, 0)) == Button { width: 55, height: 31 }
}

// Every cell is 51 pixels square.
fn roomy() -> ZoomMap {
  draw(board, grid([0, 4, 7])
    .map(need => Need { ..need, across: centered(25), down: centered(25) }))
}

test "a redrawn map has new sizes where it's measured, and the earlier ones elsewhere" {
  map = redraw(roomy(), grid([0, 1, 2]))
  (column, row) = (each(0..8), each(0..8))
  expect map.button_at(middle(column, row)) == square(if max(column, row) <= 2 { 31 } else { 51 })
}

test "a map that's redrawn from no needs is unchanged" { expect redraw(roomy(), []) == roomy() }

test "a kept size grows just where a target touches it or lands, and on just the axis it needs" {
  var needs = grid([0, 1, 2])
  needs[2].across.reach = 500
  needs[2].landings = [middle(6, 0)]
  map = redraw(roomy(), needs)
  expect map.button_at(each(middle(3, 0), middle(3, 1), middle(6, 0)))
    == Button { width: 1001, height: 51 }
  expect map.button_at(each(middle(3, 2), middle(4, 0), middle(7, 0), middle(6, 1))) == square(51)
}

test "a cell with no size doesn't get one from a target that touches it or lands in it" {
  var needs = grid([0, 1, 2])
  needs[2].across.reach = 500
  needs[2].landings = [middle(6, 0)]
  expect redraw(unmeasured(board), needs) == draw(board, needs)
}

data Spot { x: u16, y: u16, reach: u8, offset: u8, jitter: u8 }

test "no target gets a smaller button than it needed" (
  size: Screen,
  first: Spot,
  rest: List<Spot>,
) {
  needs = ([first] + rest).map(spot => Need {
    pixel: Pixel { x: Int(spot.x) % size.width, y: Int(spot.y) % size.height },
    across: Scatter { reach: spot.reach, offset: spot.offset, jitter: spot.jitter },
    down: centered(spot.offset),
  })

  map = draw(size, needs)
  for need in needs {
    expect not map.should_zoom(need.pixel, square(3000))
      and map.should_zoom(need.pixel, Button { ..square(3000), width: 2 * need.across.reach })
  }
}
