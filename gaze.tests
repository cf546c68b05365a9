// Tests of pointing, and the helpers that let the tests in test/ see inside a corrector.

import ./demo/simulator { Tracker }
import ./src/needs { Need }
import ./src/targets { Target }
import ./test/helpers { adopting }

pub fn correction_of(corrector: Corrector) -> Correction { corrector.mapper.fit }

pub fn with_maps(corrector: Corrector, map: ZoomMap, click_map: ZoomMap) -> Corrector {
  Corrector { ..corrector, map, click_map }
}

// What the targets need with the correction in use, for the map and for the click map.
pub fn needs_at(corrector: Corrector, among: [Target]) -> (List<Need>, List<Need>) {
  (
    corrector.gauge().survey(among, :positions).needs,
    corrector.gauge().survey(among, :aims(corrector.aiming)).needs,
  )
}

test "a list, a batch and single samples give the same positions" {
  var tracker = Tracker(12)
  corrector = adopting([tracker.session(5, 5)], span: 1)
  list = tracker.record(Pixel { x: 1800, y: 1000 }, each(0, 1, 5, 6, 16, 20, 22, 1000))
  (of_list, of_batch) = (corrector.correct_all(list), corrector.correct(Samples.of(list)))
  expect of_list.size == list.size and of_batch.size == list.size
  for i, sample in list {
    expect of_list.at(i) == corrector.correct_one(sample) and of_batch.at(i) == of_list.at(i)
  }
}

test "a glance at the keyboard stays at the bottom edge" {
  var tracker = Tracker(11)
  corrector = adopting([tracker.session(6, 5)], span: 1)
  x = each(0, 960, 1919)
  for y in 1400..=2160 by 20 {
    eye = Eye { x: F32(x), y: F32(y) }
    sample = Sample { left: eye, right: eye, head: Head { x: 0.0, y: 0.0, z: 600.0 } }
    expect corrector.correct_one(sample)?.pixel.y == 1079
  }
}
