// The lemmas and terms that only targets.stet's proofs use.

part of targets

spec fn Target.is_steady(self) -> Bool {
  any fixation in @fixations { fixation.left.count > 0 or fixation.right.count > 0 }
}

// In each look, an eye has a steady reading just if it was seen.
pub spec fn Target.knows_its_eyes(self, screen: Screen) -> Bool {
  every fixation in @fixations {
    (fixation.left.count > 0) == recorded.sees(fixation.samples, :left, screen)
      and (fixation.right.count > 0) == recorded.sees(fixation.samples, :right, screen)
  }
}

spec fn is_grouped(
  by_pixel: Map<Pixel, Target>,
  looks: [Look],
  screen: Screen,
  pixel: Pixel,
) -> Bool {
  target = by_pixel.get(pixel)
    else return recorded.among(looks, pixel).is_empty()
      and recorded.looks_at(looks, pixel).is_empty()
  target.pixel == pixel
    and (any look in looks { look.target == pixel })
    and identical(target.samples(), recorded.among(looks, pixel))
    and identical(target.looks(), recorded.looks_at(looks, pixel))
    and target.is_steady() == recorded.has_valid(target.samples(), screen)
    and target.knows_its_eyes(screen)
}

proof fn counts_chosen(among: [Target], chosen: Set<Pixel>) {
  claim if are_distinct(among) and (every pixel in chosen { has_pixel(among, pixel) }) {
    among.filter(target => chosen.has(target.pixel)).size == chosen.size
  }

  if are_distinct(among) and (every pixel in chosen { has_pixel(among, pixel) }) {
    picked = among.filter(target => chosen.has(target.pixel))
    pigeonhole(picked, target => target.pixel, chosen.keys())
    pigeonhole(chosen.keys(), pixel => pixel, picked.map(target => target.pixel))
  }
}

// Just the pixels that are taken have no gap.
spec fn are_gaps(gaps: [Int], pixels: [Pixel], taken: [Pixel]) -> Bool {
  gaps.size == pixels.size
    and every i, pixel in pixels { gaps[i] >= 0 and (gaps[i] == 0) == taken.has(pixel) }
}

proof fn one_is_free(pixels: [Pixel], taken: [Pixel]) {
  claim if pixels.all_distinct(pixel => pixel) and taken.size < pixels.size {
    any pixel in pixels { not taken.has(pixel) }
  }

  if pixels.all_distinct(pixel => pixel) and (every pixel in pixels { taken.has(pixel) }) {
    pigeonhole(pixels, pixel => pixel, taken)
  }
}
