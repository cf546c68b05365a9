import random { Rng }
import /test/click_model
import ./needs { Need, Scatter }
import ./screen { Screen }

fn any_pixel(edit rng: Rng, size: Screen) -> Pixel {
  Pixel { x: rng.below(size.width), y: rng.below(size.height) }
}

fn any_scatter(edit rng: Rng, most: Int) -> Scatter {
  Scatter { reach: rng.below(most + 1), offset: 0, jitter: 0 }
}

// Its sizes differ from cell to cell, and some cells have none.
fn any_map(edit rng: Rng, size: Screen) -> ZoomMap {
  most = rng.below(9)
  needs = List.filled_by(1 + rng.below(60), _ => Need {
    pixel: any_pixel(edit rng, size),
    across: any_scatter(edit rng, most),
    down: any_scatter(edit rng, most),
  })

  maps.draw(size, needs)
}

fn plain_view(view: View) -> click_model.View {
  click_model.View { center: view.center, factor: view.factor }
}

test "each answer in a run of zooms is what the model gives" (seed: u32) {
  var rng = random.new(seed)
  for _ in 0..10 {
    size = Screen { width: 1 + rng.below(30), height: 1 + rng.below(30) }
    map = any_map(edit rng, size)
    button = Button { width: rng.below(8), height: rng.below(8) }
    var view = View(size)
    for _ in 0..7 {
      aim = any_pixel(edit rng, size)
      expected = click_model.answer(size, map, aim, button, plain_view(view))
      match answer(map, aim, button, view) {
        :wait => panic("there's an aim")
        :click(pixel) => expect expected == :click(pixel)
        :calibrate_again => expect expected == :calibrate_again
        :zoom(next) => {
          expect expected == :zoom(plain_view(next))
          view = next
        }
      }
    }
  }
}

// It has one size everywhere, which is 3 by 401.
fn tall_map(size: Screen) -> ZoomMap {
  maps.draw(size, List.filled_by(64, i => Need {
    pixel: Pixel { x: i % 8 * size.width / 8, y: i / 8 * size.height / 8 },
    across: Scatter { reach: 1, offset: 0, jitter: 0 },
    down: Scatter { reach: 200, offset: 0, jitter: 0 },
  }))
}

test "a box limits a zoom only if some of it isn't blank" {
  size = Screen { width: 800, height: 800 }
  view = View(size).zoomed(Pixel { x: 0, y: 400 }, 2)
  (map, button) = (tall_map(size), Button { width: 1, height: 1 })
  expect answer(map, Pixel { x: 399, y: 400 }, button, view) == :calibrate_again
  expect answer(map, Pixel { x: 398, y: 400 }, button, view) is :zoom(next) and next.factor == 64
}
