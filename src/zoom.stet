// Says how large a button must be in each part of the screen, and so where a click should zoom in.

part proofs/zoom

import cpu/simd512
import ./aims { Aiming }
import ./blocks { Packed }
import ./correction { Correction }
import ./mapper { Mapper }
import ./positions { Position }
import ./ranks { absent }
import ./samples { Sample }
import ./screen { Pixel, Screen }
import ./targets { Session, Split, Target }
import ./specs/aim_rules
import ./specs/recorded { Corner }
import ./specs/scores

// A size in pixels.
pub data Button { width: Int, height: Int }

pub fn Button.covers(self, other: Button) -> Bool {
  @width >= other.width and @height >= other.height
}

fn larger(a: Button, b: Button) -> Button {
  Button { width: max(a.width, b.width), height: max(a.height, b.height) }
}

// How far one target's positions fell from it along one axis, in pixels.
pub data Scatter {
  // All but one position in 40 are this close to the target.
  reach: Int,
  // How far the middle position is from the target.
  offset: Int,
  // All but one position in 40 are this close to the middle one.
  jitter: Int,
}

// `landings` are positions within its reach. They include all that are more than a cell's width or
// height from the target, and there are usually none.
pub data Need { pixel: Pixel, across: Scatter, down: Scatter, landings: List<Pixel> = [] }

// Each axis loses at most one position in 40, so this holds at least 95% of them.
pub fn Need.button(self) -> Button {
  Button { width: 2 * @across.reach + 1, height: 2 * @down.reach + 1 }
}

// Widens its button to cover another measurement of the same target.
pub fn Need.include(edit self, other: Need) {
  claim @pixel == old @pixel
    and @across.reach >= old @across.reach
    and @down.reach >= old @down.reach
    and @landings == old @landings

  @across = wider(@across, other.across)
  @down = wider(@down, other.down)
}

fn wider(a: Scatter, b: Scatter) -> Scatter {
  Scatter {
    reach: max(a.reach, b.reach),
    offset: max(a.offset, b.offset),
    jitter: max(a.jitter, b.jitter),
  }
}

// Whether the need suits the positions that this correction gives at the target.
pub spec fn Need.is_for(self, fit: Correction, screen: Screen, target: Target) -> Bool {
  @suits(target.pixel, scores.yielded(fit, screen, target.samples()), screen)
}

// Whether the need's button holds 95% of what was found at the target, and a map that allows for
// the need would zoom in on those wherever they landed.
pub spec fn Need.suits(self, target: Pixel, found: [Position?], screen: Screen) -> Bool {
  @pixel == target
    and (every button: Button {
      if button.width > 2 * @across.reach and button.height > 2 * @down.reach {
        scores.holds(button, @pixel, found)
      }
    })
    and every map: ZoomMap {
      if allows_for(map, self, screen) { seldom_misclicks(map, @pixel, found) }
    }
}

pub spec fn are_for(needs: [Need], fit: Correction, screen: Screen, among: [Target]) -> Bool {
  needs.size == among.size and every i, target in among { needs[i].is_for(fit, screen, target) }
}

// Whether there's a need just if the target has an aim, and it suits the aims.
pub spec fn is_for_aims(
  need: Need?,
  fit: Correction,
  screen: Screen,
  target: Target,
  aiming: Aiming,
) -> Bool {
  found = aim_rules.of_looks(fit, screen, target.looks(), aiming)
  (need is not none) == aim_rules.has_aim(found)
    and if need is some(given) { given.suits(target.pixel, found, screen) }
}

// Positions stop at the screen's edges, which hides any drift beyond them, though a button a little
// farther in would feel all of it. So if they get that far, they're also measured with the whole
// picture slid to the middle of the screen.
pub fn measure(fit: Correction, screen: Screen, target: Target) -> Need {
  claim result.is_for(fit, screen, target)

  var need = measure_on_screen(fit, screen, target)
  if need.reaches_an_edge(screen) {
    (slid, middle) = slid_to_middle(fit, screen, target.pixel)
    need.include(measure_on_screen(slid, screen, Target { ..target, pixel: middle }))
  }

  need
}

// The same, with aims in place of positions. Returns none if the target has no aim.
pub fn measure_aims(fit: Correction, screen: Screen, target: Target, aiming: Aiming) -> Need? {
  claim is_for_aims(result, fit, screen, target, aiming)

  found = aiming.of_target(Mapper(fit, screen), target)
  if not found.any(packed => blocks.is_found(packed)) { return none }

  var need = need_of(found, target.pixel, screen)
  if need.reaches_an_edge(screen) {
    (slid, middle) = slid_to_middle(fit, screen, target.pixel)

    // A span that's only steady because it stops at an edge still clicks. So the spans that count
    // are the same ones, however far their positions spread once they're slid.
    var drifted =
      Aiming { ..aiming, radius: aims.max_radius }.of_target(Mapper(slid, screen), target)
    for i, packed in found {
      if not blocks.is_found(packed) { drifted[i] = packed }
    }

    need.include(need_of(drifted, middle, screen))
  }

  need
}

// For a target that has no aim. Its button just holds the median of all its positions.
pub fn measure_median(fit: Correction, screen: Screen, target: Target) -> Need? {
  spec expected = aim_rules.middle_of(scores.yielded(fit, screen, target.samples()))

  claim (result is none) == (expected is none)
  claim if result is some(need) and expected is some(pixel) {
    need.reaches(target.pixel, pixel, screen)
  }

  found = positions_at(fit, screen, target)
  var keys = List.filled(found.size, absent)
  middle = try aims.middle_of(edit keys, found)
  Need {
    pixel: target.pixel,
    across: lone(middle.x - target.pixel.x),
    down: lone(middle.y - target.pixel.y),
    landings: [middle],
  }
}

// The scatter of one position that's this far from its target.
fn lone(away: Int) -> Scatter { Scatter { reach: away.abs(), offset: away.abs(), jitter: 0 } }

// Returns a correction that moves the pixel to the middle, or as near as it can, and where that is.
fn slid_to_middle(fit: Correction, screen: Screen, pixel: Pixel) -> (Correction, Pixel) {
  var slid = fit
  (right, down) = slid.slide(screen.width / 2 - pixel.x, screen.height / 2 - pixel.y)
  (slid, Pixel { x: pixel.x + right, y: pixel.y + down })
}

fn Need.reaches_an_edge(self, screen: Screen) -> Bool {
  @across.reach >= min(@pixel.x, screen.width - 1 - @pixel.x)
    or @down.reach >= min(@pixel.y, screen.height - 1 - @pixel.y)
}

// zoom.tests has the plain version.
simd fn measure_on_screen(fit: Correction, screen: Screen, target: Target) -> Need {
  claim result.is_for(fit, screen, target)

  simd512.enable()
  need_of(positions_at(fit, screen, target), target.pixel, screen)
}

// The position of each sample of each look at the target, in order.
fn positions_at(fit: Correction, screen: Screen, target: Target) -> List<Packed> {
  claim identical(
    result.map(packed => blocks.unpacked(packed)),
    scores.yielded(fit, screen, target.samples()),
  )

  mapper = Mapper(fit, screen)
  var found = List<Packed>.filled(target.size(), 0), start: Size = 0
  spec var done: List<Sample> = []
  for at, fixation in target.fixations {
    invariant identical(done, target.fixations[..at].flat_map(each => each.samples))
    invariant start == done.size and start == target.fixations[..at].sum(each => each.samples.size)
    invariant found.size == target.size() and start <= found.size
    invariant every i, sample in done { blocks.is_for(found[i], mapper, sample) }

    end = start + fixation.samples.size
    positions.correct_into(edit found[start..end], mapper, fixation.samples)
    spec done = done + fixation.samples
    start = end
  }

  found
}

// `found` has a target's positions or its aims, and at least one.
simd fn need_of(found: [Packed], target: Pixel, screen: Screen) -> Need {
  claim result.suits(target, found.map(packed => blocks.unpacked(packed)), screen)

  simd512.enable()
  across = scatter(found, target.x, packed => blocks.x_of(packed))
  down = scatter(found, target.y, packed => blocks.y_of(packed))
  spec yielded = found.map(packed => blocks.unpacked(packed))
  prove every button: Button {
    if button.width > 2 * across.reach and button.height > 2 * down.reach {
      scores.holds(button, target, yielded)
    }
  } by {
    both_axes_hold(found, button, target, across.reach, down.reach)
  }

  landings = far_landings(found, target, across.reach, down.reach, screen)
  need = Need { pixel: target, across, down, landings }
  prove every map: ZoomMap {
    every button: Button {
      if allows_for(map, need, screen) {
        20 * yielded.count(position => is_misclick(map, button, target, position))
          <= yielded.count(position => position is not none)
      }
    }
  } by {
    misclicks_are_past(found, map, button, need, screen)
  }

  need
}

fn far_landings(
  found: [Packed],
  target: Pixel,
  across: Int,
  down: Int,
  screen: Screen,
) -> List<Pixel> {
  require screen.has(target)

  claim every packed in found { is_noted(packed, target, across, down, result, screen) }

  if not is_far(across, down, screen) { return [] }

  var landings = List<Pixel>()
  for packed in found {
    pixel = Pixel { x: blocks.x_of(packed), y: blocks.y_of(packed) }
    (x, y) = ((pixel.x - target.x).abs(), (pixel.y - target.y).abs())
    is_in_reach = blocks.is_found(packed) and x <= across and y <= down
    if is_in_reach and is_far(x, y, screen) { landings.push(pixel) }
  }

  landings
}

// A miss that's no larger than a cell ends in the target's cell, or in one that touches it.
fn is_far(across: Int, down: Int, screen: Screen) -> Bool {
  across > screen.width / cells_per_side or down > screen.height / cells_per_side
}

inline fn scatter(found: [Packed], target: Int, axis: fn(Packed) -> u16) -> Scatter {
  claim 40 * found.count(packed => is_past(packed, axis(packed), target, result.reach))
    <= found.count(packed => blocks.is_found(packed))

  count = found.count(packed => blocks.is_found(packed))
  var keys = List.filled(found.size, absent)
  middle = Int(nth_distance(edit keys, found, 0, count / 2, axis))
  rank = count - 1 - count / 40
  Scatter {
    reach: nth_distance(edit keys, found, u16(target), rank, axis),
    offset: (middle - target).abs(),
    jitter: nth_distance(edit keys, found, u16(middle), rank, axis),
  }
}

// Ranks the positions by their distance from `center` on one axis. `keys` is scratch space.
inline fn nth_distance(
  edit keys: [u32],
  found: [Packed],
  center: u16,
  rank: Size,
  axis: fn(Packed) -> u16,
) -> Int {
  require keys.size == found.size

  // More than `rank` positions are within the answer, if there are that many.
  spec count = found.count(packed => blocks.is_found(packed))

  claim if rank < count {
    count - found.count(packed => is_past(packed, axis(packed), center, result)) > rank
  }

  for i, packed in found {
    distance = u32((i32(axis(packed)) - i32(center)).abs())
    keys[i] = if blocks.is_found(packed) { distance } else { absent }
  }

  nth = ranks.nth(keys, rank)
  prove every i, packed in found {
    Int(keys[i] <= nth and keys[i] != absent) + Int(is_past(packed, axis(packed), center, nth))
      == Int(blocks.is_found(packed))
  }

  prove ranks.up_to(keys, absent - 1) == count
  nth
}

fn median(numbers: [Int]) -> Int {
  require numbers.size > 0

  numbers.sorted()[numbers.size / 2]
}

// The screen is cut into this many columns, and this many rows.
pub const cells_per_side = 8

// How many cells away a target can be and still say something. A 3 by 3 grid needs three.
const max_cells_away = 3

// A cell is none if it wasn't measured.
type Cells = [[Button?; cells_per_side]; cells_per_side]

pub type ZoomMap { screen: Screen, cells: Cells }

pub spec fn is_of(map: ZoomMap, screen: Screen) -> Bool { map.screen == screen }

pub fn unmeasured(screen: Screen) -> ZoomMap {
  ZoomMap { screen, cells: [[none; cells_per_side]; cells_per_side] }
}

pub fn draw(screen: Screen, needs: [Need]) -> ZoomMap {
  require needs.all(need => screen.has(need.pixel))

  claim is_of(result, screen)
  claim every need in needs { is_at_least(result.button_at(need.pixel), need.button()) }
  claim every need in needs { allows_for(result, need, screen) }
  claim every pixel: Pixel {
    (result.button_at(pixel) is not none)
      == (screen.has(pixel) and every corner: Corner {
        any need in needs { recorded.is_toward(corner, pixel, need.pixel, screen) }
      })
  }

  if needs.is_empty() { return unmeasured(screen) }

  // The eyes settle somewhere else in each look, so a target's small offset may just be luck. Each
  // is allowed three times the median offset, which for normal errors is two standard deviations.
  wander_across = 3 * median(needs.map(need => need.across.offset))
  wander_down = 3 * median(needs.map(need => need.down.offset))

  var measured = unmeasured(screen).cells
  for at, need in needs {
    invariant every done in needs[..at] {
      is_at_least(
        measured[cell_of(done.pixel.y, screen.height)][cell_of(done.pixel.x, screen.width)],
        done.button(),
      )
    }

    // A cell has a size just if a target so far is in it.
    invariant every row in 0..cells_per_side {
      every column in 0..cells_per_side {
        (measured[row][column] is not none) == any done in needs[..at] {
          cell_of(done.pixel.y, screen.height) == row
            and cell_of(done.pixel.x, screen.width) == column
        }
      }
    }

    unlucky = Button {
      width: 2 * (need.across.jitter + wander_across) + 1,
      height: 2 * (need.down.jitter + wander_down) + 1,
    }

    button = larger(need.button(), unlucky)
    edit cell = measured[cell_of(need.pixel.y, screen.height)][cell_of(need.pixel.x, screen.width)]
    cell = larger(cell else button, button)
  }

  prove every pixel: Pixel {
    if screen.has(pixel) {
      every corner: Corner {
        has_target_toward(
          measured,
          cell_of(pixel.y, screen.height),
          cell_of(pixel.x, screen.width),
          corner,
        ) == any need in needs { recorded.is_toward(corner, pixel, need.pixel, screen) }
      }
    }
  }

  var map = ZoomMap { screen, cells: estimate_all(measured) }
  map.cover_landings(needs)
  map
}

// Draws the cells that the needs measure. The others keep their earlier sizes, apart from any that
// the needs show to be too small.
pub fn redraw(earlier: ZoomMap, needs: [Need]) -> ZoomMap {
  spec screen = earlier.screen

  claim is_of(result, screen)
  claim draw(screen, needs) returns _
  claim is_redrawn(result, draw(screen, needs), earlier, needs)
  claim every pixel: Pixel {
    (result.button_at(pixel) is not none)
      == (is_measured_by(needs, pixel, screen) or earlier.button_at(pixel) is not none)
  }

  claim every need in needs { allows_for(result, need, screen) }

  var kept = earlier
  kept.cover_landings(needs)
  fill_gaps(draw(earlier.screen, needs), kept, needs)
}

// Like `redraw`, for needs that measure no cell. They only enlarge the sizes that are there.
pub fn grow(earlier: ZoomMap, needs: [Need]) -> ZoomMap {
  spec screen = earlier.screen

  claim is_of(result, screen)
  claim is_enlarged(result, earlier, needs)
  claim every need in needs { allows_for(result, need, screen) }

  var kept = earlier
  kept.cover_landings(needs)
  fill_gaps(unmeasured(earlier.screen), kept, needs)
}

// Whether these targets measure at least three quarters of the cells that have a size.
pub fn is_mostly_measured(map: ZoomMap, split: Split) -> Bool {
  claim every sessions: List<Session> {
    if split.is_from(sessions, map.screen) {
      result == recorded.measures_most(sessions, map.screen, map)
    }
  }

  // Which cells are measured doesn't depend on what the targets need.
  needs = split.pixels().map(pixel => Need { pixel, across: lone(0), down: lone(0) })
  fresh = draw(map.screen, needs)
  cells = cell_pixels(map.screen)
  sized = cells.count(pixel => map.button_at(pixel) is not none)
  measured =
    cells.count(pixel => map.button_at(pixel) is not none and fresh.button_at(pixel) is not none)
  prove every sessions: List<Session> {
    if split.is_from(sessions, map.screen) {
      (4 * measured >= 3 * sized) == recorded.measures_most(sessions, map.screen, map)
    }
  } by {
    counts_measured(map, fresh, needs, cells, split, sessions)
  }

  4 * measured >= 3 * sized
}

// The first pixel of each cell. If a side has under 8 pixels, so that there are fewer cells, the
// rest are off the screen.
fn cell_pixels(screen: Screen) -> List<Pixel> {
  claim identical(result, recorded.cells(screen))

  (width, height) = (max(screen.width, cells_per_side), max(screen.height, cells_per_side))
  List.filled_by(cells_per_side * cells_per_side, i => Pixel {
    x: (i % cells_per_side * width).ceil_div(cells_per_side),
    y: (i / cells_per_side * height).ceil_div(cells_per_side),
  })
}

// Gives each cell that has no size the one that's kept for it, if there is one.
fn fill_gaps(fresh: ZoomMap, kept: ZoomMap, needs: [Need]) -> ZoomMap {
  claim result.screen == fresh.screen
  claim every row in 0..cells_per_side {
    every column in 0..cells_per_side { is_filled(result, fresh, kept, row, column, needs) }
  }

  var map = fresh
  for row in 0..cells_per_side {
    for column in 0..cells_per_side {
      if fresh.cells[row][column] is none and kept.cells[row][column] is some(button) {
        map.cells[row][column] = cover_neighbors(button, row, column, needs, fresh.screen)
      }
    }
  }

  map
}

// Widens a cell's button to suit each target that's in the cell, or in one that touches it.
fn cover_neighbors(button: Button, row: Int, column: Int, needs: [Need], screen: Screen) -> Button {
  claim is_just_enough(result, button, row, column, needs, screen)

  var widened = button
  for need in needs {
    down = cell_of(need.pixel.y, screen.height) - row
    across = cell_of(need.pixel.x, screen.width) - column
    if down.abs() <= 1 and across.abs() <= 1 { widened = larger(widened, need.button()) }
  }

  widened
}

// A click asks the map where it lands, so a target's button is needed there too.
fn ZoomMap.cover_landings(edit self, needs: [Need]) {
  claim @is_widened(old self)
  claim every need in needs {
    every pixel in need.landings { @has_room_for(need, pixel) }
  }

  claim @screen == old @screen
  claim every pixel: Pixel {
    is_no_larger(@button_at(pixel), (old self).button_at(pixel), pixel, needs, @screen)
  }

  for need in needs {
    for pixel in need.landings { @widen(pixel, need.button()) }
  }
}

// A cell that wasn't measured always zooms, and stays that way.
fn ZoomMap.widen(edit self, pixel: Pixel, least: Button) {
  claim @is_widened(old self)
  claim @button_at(pixel) is none or is_at_least(@button_at(pixel), least)

  button = @button_at(pixel) else return
  @cells[cell_of(pixel.y, @screen.height)][cell_of(pixel.x, @screen.width)] = larger(button, least)
}

pub spec fn is_at_least(cell: Button?, least: Button) -> Bool {
  cell is some(button) and button.width >= least.width and button.height >= least.height
}

spec fn keeps(estimated: Button?, measured: Button?) -> Bool {
  if measured is some(button) { is_at_least(estimated, button) } else { true }
}

fn estimate_all(measured: Cells) -> Cells {
  claim every row in 0..cells_per_side {
    every column in 0..cells_per_side { covers_around(result[row][column], measured, row, column) }
  }

  claim every row in 0..cells_per_side {
    every column in 0..cells_per_side {
      (result[row][column] is not none) == is_surrounded(measured, row, column)
    }
  }

  claim every row in 0..cells_per_side {
    every column in 0..cells_per_side { keeps(result[row][column], measured[row][column]) }
  }

  var cells = measured
  for row in 0..cells_per_side {
    for column in 0..cells_per_side { cells[row][column] = estimate(measured, row, column) }
  }

  cells
}

fn cell_of(at: Int, side: Int) -> Int {
  require 0 <= at < side

  at * cells_per_side / side
}

// Looks farther and farther out, until there are targets on all sides of the cell, and returns the
// largest need among them. Drift grows toward the edges, so nothing is guessed beyond the last
// target.
fn estimate(measured: Cells, row: Int, column: Int) -> Button? {
  require 0 <= row < cells_per_side, 0 <= column < cells_per_side

  claim keeps(result, measured[row][column])
  claim covers_around(result, measured, row, column)
  claim (result is not none) == is_surrounded(measured, row, column)

  for away in 1..=max_cells_away {
    (top, bottom, left, right) = (row - away, row + away, column - away, column + away)
    above_left = largest_in(measured, top, row, left, column) else continue
    above_right = largest_in(measured, top, row, column, right) else continue
    below_left = largest_in(measured, row, bottom, left, column) else continue
    below_right = largest_in(measured, row, bottom, column, right) else continue
    return larger(larger(above_left, above_right), larger(below_left, below_right))
  }

  none
}

// The limits are inclusive, and may lie off the screen.
fn largest_in(measured: Cells, top: Int, bottom: Int, left: Int, right: Int) -> Button? {
  claim (result is not none) == has_target_in(measured, top, bottom, left, right)
  claim every row in 0..cells_per_side {
    every column in 0..cells_per_side {
      if top <= row <= bottom and left <= column <= right { keeps(result, measured[row][column]) }
    }
  }

  var largest: Button? = none
  for row in max(top, 0)..min(bottom + 1, cells_per_side) {
    for column in max(left, 0)..min(right + 1, cells_per_side) {
      button = measured[row][column] else continue
      largest = larger(largest else button, button)
    }
  }

  largest
}

// Returns how large a button at this pixel must be. Returns none if that part of the screen wasn't
// measured, or the pixel is off the screen.
pub fn ZoomMap.button_at(self, pixel: Pixel) -> Button? {
  if not @screen.has(pixel) { return none }
  @cells[cell_of(pixel.y, @screen.height)][cell_of(pixel.x, @screen.width)]
}

// Says whether a click at this pixel should first zoom in, if the buttons there have this size.
pub fn ZoomMap.should_zoom(self, pixel: Pixel, button: Button) -> Bool {
  claim result == not (@button_at(pixel) is some(least) and is_at_least(button, least))

  needed = @button_at(pixel) else return true
  not button.covers(needed)
}

// A click at this pixel zooms in on every button that would miss over 5% of a target's positions.
pub spec fn is_safe(map: ZoomMap, pixel: Pixel, target: Pixel, found: [Position?]) -> Bool {
  every button: Button {
    map.should_zoom(pixel, button) or scores.holds(button, target, found)
  }
}

// Whatever the size of a button at the target, at most 5% of the positions miss it without zooming.
pub spec fn seldom_misclicks(map: ZoomMap, target: Pixel, found: [Position?]) -> Bool {
  every button: Button {
    20 * found.count(position => is_misclick(map, button, target, position))
      <= found.count(position => position is not none)
  }
}

// A caller doesn't know the target, so the map is asked about the position.
spec fn is_misclick(map: ZoomMap, button: Button, target: Pixel, position: Position?) -> Bool {
  Position { pixel, .. } = position else return false
  scores.is_off(button, target, position) and not map.should_zoom(pixel, button)
}

// At least three quarters of the cells that had a size still have one.
pub spec fn keeps_most(map: ZoomMap, earlier: ZoomMap, screen: Screen) -> Bool {
  opaque

  cells = recorded.cells(screen)
  had = cells.count(pixel => earlier.button_at(pixel) is not none)
  4 * cells.count(
    pixel => earlier.button_at(pixel) is not none and map.button_at(pixel) is not none
  ) >= 3 * had
}

// The map has each size that the fresh one has. Its others are the earlier ones, grown no more than
// the needs call for.
pub spec fn is_redrawn(map: ZoomMap, fresh: ZoomMap, earlier: ZoomMap, needs: [Need]) -> Bool {
  opaque

  every pixel: Pixel {
    if fresh.button_at(pixel) is not none {
      map.button_at(pixel) == fresh.button_at(pixel)
    } else {
      keeps(map.button_at(pixel), earlier.button_at(pixel))
        and is_no_larger(map.button_at(pixel), earlier.button_at(pixel), pixel, needs, map.screen)
    }
  }
}

spec fn is_measured_by(needs: [Need], pixel: Pixel, screen: Screen) -> Bool {
  screen.has(pixel) and every corner: Corner {
    any need in needs { recorded.is_toward(corner, pixel, need.pixel, screen) }
  }
}

// On each axis, the size is the earlier one, or that of a need that bears on the pixel's cell.
spec fn is_no_larger(
  cell: Button?,
  earlier: Button?,
  pixel: Pixel,
  needs: [Need],
  screen: Screen,
) -> Bool {
  size = cell else return true
  before = earlier else return false
  (size.width == before.width or any need in needs {
    need.bears_on(pixel, screen) and size.width == 2 * need.across.reach + 1
  })
    and (size.height == before.height or any need in needs {
      need.bears_on(pixel, screen) and size.height == 2 * need.down.reach + 1
    })
}

spec fn Need.bears_on(self, pixel: Pixel, screen: Screen) -> Bool {
  recorded.is_beside(pixel, @pixel, screen)
    or any landing in @landings { recorded.is_same_cell(pixel, landing, screen) }
}

// The map has a size just where targets with an aim lie on all sides, or the earlier one had. Its
// buttons do for each target's aims what the other map's do for its positions.
pub spec fn is_click_map(
  map: ZoomMap,
  earlier: ZoomMap,
  fit: Correction,
  screen: Screen,
  sessions: [Session],
  aiming: Aiming,
) -> Bool {
  (every pixel: Pixel {
    (map.button_at(pixel) is not none)
      == (aim_rules.is_measured(fit, screen, sessions, aiming, pixel)
        or earlier.button_at(pixel) is not none)
  })
    and every target: Pixel {
      suits_aims(map, target, aim_rules.at(fit, screen, sessions, aiming, target), screen)
    }
}

spec fn suits_aims(map: ZoomMap, target: Pixel, found: [Position?], screen: Screen) -> Bool {
  seldom_misclicks(map, target, found) and every pixel: Pixel {
    if recorded.is_beside(pixel, target, screen) { is_safe(map, pixel, target, found) }
  }
}

// Each size is enough for every target with no aim that bears on its cell.
pub spec fn holds_medians(
  map: ZoomMap,
  fit: Correction,
  screen: Screen,
  sessions: [Session],
  aiming: Aiming,
) -> Bool {
  opaque

  every target: Pixel {
    if aim_rules.aimless_median(fit, screen, sessions, aiming, target) is some(middle) {
      every pixel: Pixel {
        if is_by_either(pixel, target, middle, screen) and map.button_at(pixel) is some(button) {
          not scores.is_off(button, target, aim_rules.as_position(middle))
        }
      }
    }
  }
}

// The same cells have a size. On each axis it's the drawn one, or a larger one that just holds the
// median of a target with no aim that bears on the cell.
pub spec fn is_grown(
  map: ZoomMap,
  drawn: ZoomMap,
  fit: Correction,
  screen: Screen,
  sessions: [Session],
  aiming: Aiming,
) -> Bool {
  opaque

  map.is_widened(drawn) and every pixel: Pixel {
    if map.button_at(pixel) is some(size) and drawn.button_at(pixel) is some(before) {
      (size.width == before.width or any target: Pixel {
        aim_rules.aimless_median(fit, screen, sessions, aiming, target) is some(middle)
          and is_by_either(pixel, target, middle, screen)
          and size.width == 2 * apart(middle.x, target.x) + 1
      })
        and (size.height == before.height or any target: Pixel {
          aim_rules.aimless_median(fit, screen, sessions, aiming, target) is some(middle)
            and is_by_either(pixel, target, middle, screen)
            and size.height == 2 * apart(middle.y, target.y) + 1
        })
    }
  }
}

// Whether the pixel is in or next to the target's cell, or in the median's.
spec fn is_by_either(pixel: Pixel, target: Pixel, middle: Pixel, screen: Screen) -> Bool {
  recorded.is_beside(pixel, target, screen) or recorded.is_same_cell(pixel, middle, screen)
}

spec fn apart(a: Int, b: Int) -> Int { max(a - b, b - a) }

// Any size that the map has in or next to the need's cell, or at one of its landings, is enough.
pub spec fn allows_for(map: ZoomMap, need: Need, screen: Screen) -> Bool {
  every pixel: Pixel {
    if recorded.is_beside(pixel, need.pixel, screen) or need.landings.has(pixel) {
      map.has_room_for(need, pixel)
    }
  }
}
