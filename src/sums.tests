import random
import /demo/simulator { Tracker }
import ./samples { Eye }
import ./targets { Look, Session }

type Matrix = [[F64; columns]; term_count]

// The plain version takes one reading and one sum at a time, and writes out its own limits.
fn plain_add(edit matrix: Matrix, target: Target, side: EyeSide, frame: Frame, times: Int) {
  share = F64(times) / F64(target.steady_count(side))
  (target_x, target_y) = (F64(target.pixel.x), F64(target.pixel.y))
  target.each_steady(side, sample => {
    eye = if side is :left { sample.left } else { sample.right }
    (x, y) = (F64(eye.x), F64(eye.y))
    of_reading = plain_terms(x, y, sample.head, frame)
    for i, of_target in plain_terms(target_x, target_y, sample.head, frame) {
      factor = of_target * share
      for j in 0..term_count { matrix[i][j] += factor * of_reading[j] }
      matrix[i][x_side] += factor * (target_x - x)
      matrix[i][y_side] += factor * (target_y - y)
    }
  })
}

fn plain_terms(x: F64, y: F64, head: Head, frame: Frame) -> [F64; term_count] {
  u = (2.0 * x / F64(frame.screen.width) - 1.0).clamp(-1.5, 1.5)
  v = (2.0 * y / F64(frame.screen.height) - 1.0).clamp(-1.5, 1.5)
  a = ((F64(head.x) - F64(frame.rest.x)) / 100.0).clamp(-3.0, 3.0)
  b = ((F64(head.y) - F64(frame.rest.y)) / 100.0).clamp(-3.0, 3.0)
  c = ((F64(head.z) - F64(frame.rest.z)) / 100.0).clamp(-3.0, 3.0)
  (uu, vv) = (u * u, v * v)
  r = uu + vv
  [1.0, u, v, a, b, c, u * c, v * c, u * r, v * r, uu, u * v, vv, uu * v, u * vv]
}

// Adds every target and takes the first one back, with both bands at once and with one at a time.
fn check_against_plain(sessions: [Session], frame: Frame, side: EyeSide) {
  all = targets.gather(sessions, frame.screen)
  var plain: Matrix = [[0.0; columns]; term_count]
  var together: Bands = [[[0.0; band_rows]; columns]; 2], apart = copy together
  for (target, times) in all.map(target => (target, 1)) + [(all[0], -1)] {
    plain_add(edit plain, target, side, frame, times)
    add(edit together, 0, target, side, frame, times)
    add(edit apart[..1], 0, target, side, frame, times)
    add(edit apart[1..], 1, target, side, frame, times)
  }

  expect together == apart
  for row in 0..term_count {
    for column in 0..columns {
      expect together[row / 8][column][row % 8] == plain[row][column]
    }
  }
}

test "recorded sessions give the plain sums to the last bit" (seed: u16, side: EyeSide) {
  // The larger sway and offset run into the limits on the terms.
  (sway, offset) = each((30.0, 25.0), (500.0, 500.0))
  var tracker = Tracker { ..Tracker(seed), sway, offset, ticks: Int(seed) }
  var calm = Tracker(seed)

  // A head that close to the screen can put a whole look out of reach. The calm session keeps nine
  // targets valid, or `gather` would rightly refuse them all.
  sessions = [
    tracker.recorded_session(3, 3, 1 + Int(seed) % 40),
    tracker.session(3, 3),
    calm.session(3, 3),
  ]
  rest = Head { x: 1.7, y: -3.1, z: 601.3 }
  check_against_plain(sessions, Frame { screen: simulator.screen, rest }, side)
}

data Odd { x: u16, y: u16, samples: List<Sample> }

test "any floats at all give the plain sums" (size: Screen, odd: [Odd; 9], side: EyeSide) {
  screen = Screen { ..size, width: max(size.width, 9) }
  looks = List.filled_by(9, i => {
    target = Pixel { x: Int(odd[0].x) % (screen.width - 8) + i, y: Int(odd[i].y) % screen.height }
    left = Eye { x: F32(Int(odd[i].x) % screen.width) / 3.0, y: 0.1 }
    valid = Sample { left, right: Eye.lost(), head: Head { x: 0.0, y: 1e-30, z: 600.0 } }
    Look { target, samples: odd[i].samples + [valid] }
  })

  rest = Head { x: 0.0, y: 0.0, z: 9000.0 }
  check_against_plain([Session { looks }], Frame { screen, rest }, side)
}

test "a quotient is exactly what division gives" (seed: u32) {
  var rng = random.new(seed)
  for _ in 0..100 {
    whole = F64(rng.between(1, 1 << rng.between(1, 15)))
    number = F64(F32(rng.normal()).ldexp(rng.between(-150, 17))) - F64(F32(rng.normal()))
    expect quotient(number, whole) == number / whole
  }
}
