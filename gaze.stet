// Corrects an eye tracker's screen positions for drift and head movement, says how large buttons
// must be in each part of the screen, and takes a spoken click to a pixel.

pub module

import ./src/aims { Aiming }
import ./src/cells
import ./src/clicks
import ./src/contest
import ./src/correction { Correction }
import ./src/fitting
import ./src/gauge { Gauge }
import ./src/mapper { Mapper }
import ./src/maps
import ./src/positions
import ./src/samples
import ./src/screen
import ./src/targets
import ./src/views
import ./src/proofs/rounding
import ./src/specs/adoption_rules
import ./src/specs/aim_rules
import ./src/specs/click_rules
import ./src/specs/exact
import ./src/specs/map_rules
import ./src/specs/plain
import ./src/specs/recorded
import ./src/specs/scores

pub type Side = screen.Side
pub type Screen = screen.Screen
pub type Pixel = screen.Pixel

pub type Eye = samples.Eye
pub type Head = samples.Head
pub type Sample = samples.Sample
pub type Samples = samples.Samples

pub type Eyes = positions.Eyes
pub type Position = positions.Position
pub type Positions = positions.Positions

pub type Look = targets.Look
pub type Session = targets.Session
pub type CalibrationError = targets.CalibrationError
pub type Kind = fitting.Kind
pub type Score = contest.Score
pub type Trial = contest.Trial
pub type Outcome = contest.Outcome

pub type Button = screen.Button
pub type ZoomMap = maps.ZoomMap

pub type Span = aims.Span
pub type Radius = aims.Radius
pub type Factor = views.Factor
pub type View = views.View
pub type Answer = clicks.Answer

// The map cuts the screen into this many columns, and this many rows.
pub const cells_per_side = cells.cells_per_side

// Holds one user's current correction for one screen, and the maps that go with it.
pub type Corrector {
  pub readonly screen: Screen,
  aiming: Aiming,
  mapper: Mapper,
  // For each target that the correction was fitted to, the same kind fitted without that target.
  stand_ins: Map<Pixel, Correction>,
  pub readonly map: ZoomMap,
  // The same for aims, which are steadier than positions.
  pub readonly click_map: ZoomMap,
} where mapper.screen == screen
  claim maps.is_of(@map, @screen) and maps.is_of(@click_map, @screen)

// Until it's calibrated, it masks blinks and averages the eyes but moves nothing, and its maps say
// to zoom in everywhere. `span` and `radius` say what makes an aim.
pub fn Corrector.new(screen: Screen, span: Span = 1, radius: Radius = 0) -> Corrector {
  claim result.screen == screen and result.fitted_eyes() is none
  claim result.aiming.span == span and result.aiming.radius == radius
  claim every pixel: Pixel { result.map.button_at(pixel) is none }
  claim every pixel: Pixel { result.click_map.button_at(pixel) is none }

  Corrector {
    screen,
    aiming: Aiming { span, radius },
    mapper: Mapper(Correction.identity(), screen),
    stand_ins: Map(),
    map: maps.unmeasured(screen),
    click_map: maps.unmeasured(screen),
  }
}

// The eyes that the calibration behind the correction in use saw at half or more of its fitted
// targets. It's none until a correction is adopted.
pub fn Corrector.fitted_eyes(self) -> Eyes? { @mapper.fit.fitted }

// Fits several corrections to the sessions, and adopts the best if it beats the current one on
// targets that were left out of fitting, and the sessions measure at least three quarters of the
// cells that have a size in the map. Either way, the maps are updated wherever these sessions
// measure them. They keep their other sizes, unless the correction is replaced. A call that fails
// changes nothing.
pub fn Corrector.calibrate(edit self, sessions: [Session]) -> Outcome fails CalibrationError {
  spec divided = targets.split(targets.gather(sessions, old @screen))
  spec gathered = divided.fitted + divided.left_out

  claim if fails { identical(self, old self) }
  claim if succeeds and result is not :adopted(_) { identical(@mapper.fit, old @mapper.fit) }
  claim @screen == old @screen and @aiming == old @aiming

  // It only fails if a target is off the screen, or fewer than nine have a valid sample.
  claim every pixels: List<Pixel> {
    if recorded.are_on_screen(sessions, old @screen)
        and recorded.are_enough(pixels, sessions, old @screen) {
      succeeds
    }
  }

  // A new correction misses by less, on all that was recorded at two or more targets.
  claim if succeeds and result is :adopted(trial) {
    trial.left_out.size >= 2
      and (every pixel in trial.left_out { recorded.is_seen(sessions, @screen, pixel) })
      and scores.mean_at(@mapper.fit, @screen, sessions, trial.left_out)
        < scores.mean_at(old @mapper.fit, @screen, sessions, trial.left_out)
  }

  // It was worked out from the other targets alone. And one that wins is always adopted, unless the
  // sessions measure too little.
  claim if succeeds {
    adoption_rules.is_fair(
      result,
      @mapper.fit,
      old @mapper.fit,
      divided,
      sessions,
      @screen,
      recorded.measures_most(sessions, @screen, old @map),
    )
  }

  // After an adoption, an eye is fitted just if it was seen at half or more of the fitted targets.
  claim if succeeds and result is :adopted(_) {
    @fitted_eyes() is some(eyes) and fitting.are_fitted(eyes, divided.fitted, @screen)
  }

  // The stand-ins that size the buttons are those of the correction in use, and no others.
  claim if succeeds and result is not :adopted(_) { identical(@stand_ins, old @stand_ins) }
  claim if succeeds and result is :adopted(_) {
    adoption_rules.are_stand_ins(@stand_ins, old @mapper.fit, divided.fitted, @screen)
  }

  // The map has a size just where there are targets on all sides, which includes each target, or
  // where it had one for the same correction.
  claim if succeeds {
    every pixel: Pixel {
      (@map.button_at(pixel) is not none)
        == (recorded.is_measured(sessions, @screen, pixel)
          or (result is not :adopted(_) and (old @map).button_at(pixel) is not none))
    }
  }

  // Whatever she checks, and however it scores, she keeps sizes on most of the screen that had
  // them.
  claim if succeeds { map_rules.keeps_most(@map, old @map, @screen) }

  // Each size is what these targets give by themselves. Or else it's the one that the cell had,
  // grown only for a target that touches the cell or landed in it.
  claim if succeeds {
    shown = @gauge().survey(gathered, :positions).needs
    map_rules.is_redrawn(
      @map,
      maps.draw(@screen, shown),
      adoption_rules.carried(old @map, result, @screen),
      shown,
    )
  }

  // In and next to a target's cell, a button that needs no zoom holds 95% of the positions that the
  // correction now in use gives for that target's samples.
  claim if succeeds {
    every target: Pixel {
      every pixel: Pixel {
        if recorded.is_beside(pixel, target, @screen) {
          map_rules.is_safe(
            @map,
            pixel,
            target,
            scores.yielded(@mapper.fit, @screen, recorded.at(sessions, target)),
          )
        }
      }
    }
  }

  // Had she clicked on each of a target's samples, at most 5% would have missed a button there
  // without zooming, whatever its size and wherever they landed.
  claim if succeeds {
    every target: Pixel {
      map_rules.seldom_misclicks(
        @map,
        target,
        scores.yielded(@mapper.fit, @screen, recorded.at(sessions, target)),
      )
    }
  }

  // The click map does all that for the aims, and is the same map if each aim is one position.
  claim if succeeds and @aiming.span == 1 { identical(@click_map, @map) }
  claim if succeeds and @aiming.span > 1 {
    map_rules.is_click_map(
      @click_map,
      adoption_rules.carried(old @click_map, result, @screen),
      @mapper.fit,
      @screen,
      sessions,
      @aiming,
    )
  }

  // Where a target had no aim, she never clicks without a zoom on a button that its median misses.
  claim if succeeds and @aiming.span > 1 {
    map_rules.holds_medians(@click_map, @mapper.fit, @screen, sessions, @aiming)
  }

  // Its sizes are redrawn from the aims, and then grown no more than those medians call for.
  claim if succeeds and @aiming.span > 1 {
    shown = @gauge().survey(gathered, :aims(@aiming)).needs
    earlier = adoption_rules.carried(old @click_map, result, @screen)
    drawn = maps.redraw(earlier, shown)
    map_rules.is_redrawn(drawn, maps.draw(@screen, shown), earlier, shown)
      and map_rules.grows_only_for_medians(
        @click_map, drawn, @mapper.fit, @screen, sessions, @aiming,
      )
  }

  split = targets.split(targets.gather(sessions, @screen))

  // Each side has its own targets' samples and no others, which the claims above rest on.
  prove split.is_from(sessions, @screen)

  // A fit to one part of the screen can win there, and be far off everywhere else.
  may_replace = maps.is_mostly_measured(@map, split)
  prove may_replace == recorded.measures_most(sessions, @screen, @map)

  var outcome = Outcome.no_fit
  if contest.best_fit(split.fitted, @screen, @mapper.fit) is some(best) {
    outcome = contest.judge(best, @mapper.fit, split, @screen, may_replace)
    spec pixels = split.left_out.map(target => target.pixel)
    proof scores.means_agree(best.correction, @screen, sessions, split.left_out, pixels)
    proof scores.means_agree(@mapper.fit, @screen, sessions, split.left_out, pixels)
    prove best.correction.fitted is some(eyes) and fitting.are_fitted(eyes, split.fitted, @screen)
    if outcome is :adopted(_) {
      @mapper = Mapper(best.correction, @screen)
      @stand_ins = best.stand_ins_by_pixel(split.fitted)

      // The sizes so far were measured with the old correction, and say nothing about this one.
      @map = maps.unmeasured(@screen)
      @click_map = maps.unmeasured(@screen)
    }
  }

  all = split.fitted + split.left_out
  prove targets.are_from(all, sessions, @screen)
  spec earlier = @map
  prove every pixel: Pixel {
    (earlier.button_at(pixel) is not none)
      == (outcome is not :adopted(_) and (old @map).button_at(pixel) is not none)
  }

  @map = @gauge().update(@map, all, :positions)
  prove map_rules.is_map(@map, earlier, @mapper.fit, @screen, sessions)
  proof maps.keeps_most_sizes(@map, old @map, sessions, @screen)

  // With a span of 1, each aim is a position, so there's no need to measure them twice.
  @click_map = if @aiming.span == 1 {
    @map
  } else {
    @gauge().update(@click_map, all, :aims(@aiming))
  }

  outcome
}

// Corrects every sample of a batch.
pub fn Corrector.correct(self, batch: Samples) -> Positions {
  claim result.size == batch.size
  claim every i in 0..batch.size {
    positions.is_answer(result.at(i), batch.at(i), @screen, @fitted_eyes())
  }

  claim every i in 0..batch.size { result.at(i) == @correct_one(batch.at(i)) }
  claim never panics

  positions.correct_batch(@mapper, batch)
}

// Corrects every sample of a list where it lies, which saves copying them into a `Samples`.
pub fn Corrector.correct_all(self, list: [Sample]) -> Positions {
  claim result.size == list.size
  claim every i, sample in list {
    positions.is_answer(result.at(i), sample, @screen, @fitted_eyes())
  }

  claim every i, sample in list { result.at(i) == @correct_one(sample) }
  claim never panics

  positions.correct(@mapper, list)
}

// Corrects a sample as it arrives. Returns none if neither eye is valid, or the head is lost.
pub fn Corrector.correct_one(self, sample: Sample) -> Position? {
  claim positions.is_answer(result, sample, @screen, @fitted_eyes())
  claim if result is some(position) { @screen.has(position.pixel) }
  claim result == exact.position(@mapper.fit, @screen, sample)
  claim plain.agrees(result, plain.position(@mapper.fit, @screen, sample)) by {
    rounding.is_within_a_pixel(@mapper.fit, @screen, sample)
  }

  // A blink never moves the pointer.
  claim if sample.left.openness < 0.5 and sample.right.openness < 0.5 { result is none }
  claim never allocates
  claim never panics

  positions.correct_one(@mapper, sample)
}

// Returns the median position of the last span of the samples, which come oldest first. Returns
// none unless more than half of the span have a position within the radius of it, on each axis.
pub fn Corrector.aim(self, list: [Sample]) -> Pixel? {
  spec found = scores.yielded(@mapper.fit, @screen, list)

  claim result == aim_rules.last(found, @aiming.span, @aiming.radius)
  claim if result is some(aim) { @screen.has(aim) }

  // If over half of the span is on a button, nothing in the rest of it moves the aim off.
  claim every first: Pixel {
    every last: Pixel {
      if result is some(aim)
          and 2 * found.last_items(@aiming.span)
              .count(position => aim_rules.is_between(position?.pixel, first, last))
            > @aiming.span {
        aim_rules.is_between(aim, first, last)
      }
    }
  } by {
    aim_rules.stays_between(
      found.last_items(@aiming.span),
      @aiming.span,
      @aiming.radius,
      first,
      last,
    )
  }

  @aiming.aim(@aiming.last_positions(@mapper, list))
}

// Says what to do when the user says "click". The samples come oldest first, and `button` is the
// unzoomed size. If the screen is zoomed in, pass the view that it's showing.
pub fn Corrector.answer(self, list: [Sample], button: Button, view: View? = none) -> Answer {
  require view is not some(given) or given.screen == @screen

  spec before = view else View(@screen)
  spec recent = scores.yielded(@mapper.fit, @screen, list).last_items(@aiming.span)

  claim (result is :wait) == (@aim(list) is none)
  claim if @aim(list) is some(aim) {
    if aim_rules.rests_on_unfitted_eye(recent, @fitted_eyes()) {
      result is :calibrate_again
    } else {
      click_rules.is_answer(result, @click_map, aim, button, before)
    }
  }

  // A click is on the screen, and never where the map has no size, or too large a one.
  claim if result is :click(pixel) {
    @screen.has(pixel)
      and @aim(list) is some(aim)
      and click_rules.covers(button, before.factor, @click_map.button_at(aim))
  }

  // If just one eye is fitted, the other can't take a click or a zoom away from where it pointed.
  claim every first: Pixel {
    every last: Pixel {
      if result is :click(_) | :zoom(_)
          and @fitted_eyes() is some(fitted)
          and fitted != :both
          and aim_rules.are_between(recent, fitted, first, last) {
        aim_rules.is_between(@aim(list), first, last)
      }
    }
  } by {
    aim_rules.follows_the_fitted_eye(
      recent,
      @fitted_eyes() else :both,
      @aiming.span,
      @aiming.radius,
      first,
      last,
    )
  }

  // A zoom hides nothing that she may have been aiming at.
  claim if result is :zoom(next)
      and @aim(list) is some(aim)
      and @click_map.button_at(aim) is some(box) {
    click_rules.keeps(next.center, next.factor, before, aim, box)
  }

  // She's never led round in circles: six zooms at most reach the limit.
  claim if result is :zoom(next) {
    next.screen == @screen and 2 * before.factor <= next.factor <= 64
  }

  claim never panics

  found = @aiming.last_positions(@mapper, list)
  aim = @aiming.aim(found) else return :wait

  // The sizes say nothing about an eye that isn't fitted.
  if aims.rests_on_unfitted_eye(found, @fitted_eyes()) { return :calibrate_again }

  clicks.answer(@click_map, aim, button, view else View(@screen))
}

fn Corrector.gauge(self) -> Gauge {
  Gauge { fit: @mapper.fit, screen: @screen, stand_ins: @stand_ins }
}

// Whatever the tracker says about an eye that isn't valid, the position is the same.
pub proof fn an_invalid_eye_has_no_effect(corrector: Corrector, sample: Sample, other: Eye) {
  require not plain.is_eye_valid(other, corrector.screen)

  claim if not plain.is_eye_valid(sample.left, corrector.screen) {
    corrector.correct_one(Sample { ..sample, left: other }) == corrector.correct_one(sample)
  }

  claim if not plain.is_eye_valid(sample.right, corrector.screen) {
    corrector.correct_one(Sample { ..sample, right: other }) == corrector.correct_one(sample)
  }
}

// While the one fitted eye is valid, the position is just what that eye gives alone.
pub proof fn an_unfitted_eye_has_no_effect(corrector: Corrector, sample: Sample) {
  claim if corrector.fitted_eyes() == :left and plain.is_eye_valid(sample.left, corrector.screen) {
    corrector.correct_one(sample) == corrector.correct_one(Sample { ..sample, right: Eye.lost() })
  }

  claim if corrector.fitted_eyes() == :right
      and plain.is_eye_valid(sample.right, corrector.screen) {
    corrector.correct_one(sample) == corrector.correct_one(Sample { ..sample, left: Eye.lost() })
  }
}
