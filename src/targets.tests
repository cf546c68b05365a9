import /test/helpers { reading }
import ./samples { Eye }

const square = Screen { width: 1000, height: 1000 }

fn look_at(x: Int, y: Int) -> Look { Look { target: Pixel { x, y }, samples: [reading(x, y)] } }

// Targets are 100 pixels apart.
fn grid(columns: Size, rows: Size) -> Session {
  Session {
    looks: List.filled_by(columns * rows, i => look_at(i % columns * 100, i / columns * 100)),
  }
}

test "looks at one pixel in different sessions are one target" {
  targets = gather([grid(3, 3), Session { looks: grid(3, 3).looks.reversed() }], square)
  expect targets.map(target => target.pixel) == grid(3, 3).looks.map(look => look.target)
  expect targets.all(target => target.size() == 2 and target.steady_count(:left) == 2)
}

test "a target off the screen is refused" {
  (x, y) = each((-1, 0), (0, -1), (1000, 0), (0, 1000))
  stray = Session { looks: [look_at(x, y)] }
  expect gather([grid(3, 3), stray], square) fails :target_off_screen(_)
}

test "repeated targets, and those with no valid sample, don't count toward the nine" {
  expect gather([], square) fails :too_few_targets(0)
  expect gather([grid(2, 4), grid(2, 4)], square) fails :too_few_targets(8)

  var session = grid(3, 3)
  session.looks[0].samples = []
  session.looks[1].samples[0].head.x = F32.nan()
  session.looks[2].samples[0].left = Eye.lost()
  session.looks[2].samples[0].right = Eye.lost()
  session.looks[3].samples[0].left = Eye.lost()
  expect gather([session], square) fails :too_few_targets(6)
}

test "a glance away is judged, but isn't fitted to" {
  var session = grid(3, 3)
  session.looks[0].samples = [reading(700, 500)] + List.filled_by(9, i => reading(i, 9 - i))
  target = gather([session], square)[0]
  var fitted = List<F32>()
  target.each_steady(:left, sample => fitted.push(sample.left.x))
  expect target.size() == 10
  expect fitted.size == 9 and fitted.all(x => x < 10.0)
}

type Count = Int where 3 <= it <= 9

test "a quarter of the targets are left out, and never a corner" (columns: Count, rows: Count) {
  Split { fitted, left_out } = split(gather([grid(columns, rows)], square))
  expect left_out.size == columns * rows / 4 and fitted.size + left_out.size == columns * rows
  for target in left_out {
    Pixel { x, y } = target.pixel
    expect not fitted.any(other => other.pixel == target.pixel)
    expect x % ((columns - 1) * 100) != 0 or y % ((rows - 1) * 100) != 0
  }
}

test "the targets that are left out are spread over the screen" {
  pixels = split(gather([grid(5, 5)], square)).left_out.map(t => (t.pixel.x, t.pixel.y))
  expect pixels == [(200, 0), (100, 100), (0, 200), (200, 200), (400, 200), (200, 400)]
}
