// Generated sessions that no tracker should give, on screens of any size.

import gaze { Button, Corrector, Eye, Head, Look, Pixel, Sample, Screen, Session, View }
import ./helpers { seated }

// `extra` can be any floats at all. Valid samples are added to it, so that most sessions get past
// the count of targets.
data OddLook { x: u16, y: u16, skews: [i16; 5], head: (i8, i8, i8), extra: List<Sample> }

fn OddLook.target(self, size: Screen) -> Pixel {
  Pixel { x: Int(@x) % size.width, y: Int(@y) % size.height }
}

// Adds one valid sample, whose head may be almost 10 m to either side.
fn OddLook.brief(self, size: Screen) -> Look {
  target = @target(size)
  left = Eye { x: F32(target.x + Int(@skews[0]) % size.width), y: F32(target.y) }
  head = Head { x: 78.0 * F32(@head.0), y: F32(@head.1), z: F32(@head.2) }
  Look { target, samples: @extra + [Sample { left, right: Eye.lost(), head }] }
}

// Adds five valid samples, which may be far apart and past an edge.
fn OddLook.roving(self, size: Screen) -> Look {
  (target, Screen { width, height }) = (@target(size), size)
  samples = @skews[..].map(skew => Sample {
    left: Eye { x: F32(target.x + Int(skew) % width), y: F32(target.y - Int(skew) % height) },
    right: Eye.lost(),
    head: Head { ..seated, x: F32(@head.0) },
  })

  Look { target, samples: @extra + samples }
}

test "odd sessions never panic, and leave positions on the screen" (
  size: Screen,
  odd: [OddLook; 12],
) {
  looks = odd[..].map(look => look.brief(size))
  var corrector = Corrector(size)
  distinct = Set.of(looks.map(look => look.target)).size
  if distinct < 9 {
    expect corrector.calibrate([Session { looks }]) fails :too_few_targets(_)
    return
  }

  _ = corrector.calibrate([Session { looks }])
  for look in looks {
    expect corrector.map.button_at(look.target) is not none
    for sample in look.samples {
      if corrector.correct_one(sample) is some(position) { expect size.has(position.pixel) }
    }
  }
}

type ShortSpan = Int where 1 <= it <= 6

test "odd sessions never panic with any span, and clicks stay on the screen" (
  odd_screen: Screen,
  odd: [OddLook; 12],
  span: ShortSpan,
  radius: gaze.Radius,
  button: Button,
) {
  looks = odd[..].map(look => look.roving(odd_screen))
  var corrector = Corrector(odd_screen, span, radius), view = View(odd_screen)
  if Set.of(looks.map(look => look.target)).size < 9 {
    expect corrector.calibrate([Session { looks }]) fails :too_few_targets(_)
    return
  }

  _ = corrector.calibrate([Session { looks }])
  for look in looks {
    if look.samples.size >= span and corrector.aim(look.samples) is not none {
      expect corrector.click_map.button_at(look.target) is not none
    }

    match corrector.answer(look.samples, button, view) {
      :click(pixel) => expect odd_screen.has(pixel)
      :zoom(next) => view = next
      :wait | :calibrate_again => {}
    }
  }
}
