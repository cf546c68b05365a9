// Fits each eye's weights to a set of targets.
//
// Least squares would pick the weights whose leftover error is uncorrelated with each term of the
// reading. But readings are noisy, so it would also learn to pull them toward the targets, which
// scores well on a grid and is badly wrong between its lines. So the error is made uncorrelated
// with each term of the *target* instead. Statisticians call that instrumental variables.

part proofs/fitting

import ./correction {
  Correction, EyeCorrection, HeadWeights, Weight, Weights, depth_term, head_terms, stretch_terms,
  term_count,
}
import ./positions { Eyes }
import ./samples { Head }
import ./screen { Screen }
import ./sums { Band, Bands, Frame, band_rows, columns, x_side, y_side }
import ./targets { EyeSide, Target }
import ./threads
import ./specs/recorded

// Each kind fits the first few of correction.stet's terms, and so includes the kinds above it.
// Every kind also keeps the current weight of any term of the head that can't be fitted.
pub table Kind | terms: Size {
  offset       | 1
  linear       | 3
  head         | 8
  corners      | 10
  quadratic    | 13
  cubic        | 15
}

// A term isn't fitted unless it varied by this much in a way that earlier terms don't explain.
// For the head that's 5 mm. Its weight would otherwise be fitted to noise.
const min_spread = 0.05

type Matrix = [[F64; columns]; term_count]
type TermSet = [Bool; term_count]

// How a term of the head varied over the targets. Its weight is only fitted afresh if that was
// `enough`, and is otherwise kept. A fit that leaves out a target may still adjust a kept weight
// whose term varied `too_little`, if it passes `min_spread` there, but never one that's `in_step`.
type Variation = enough | too_little | in_step

// One for each term. Those that aren't the head's are always `enough`, and are judged by each fit.
type Variations = [Variation; term_count]

// Sums over the targets at which one eye was seen.
data EyeSums { bands: Bands, seen: Int, variations: Variations }

fn EyeSums.new(bands: Bands, seen: Int) -> EyeSums {
  EyeSums { bands, seen, variations: judge_head(matrix_of(bands), seen) }
}

fn judge_head(matrix: Matrix, seen: Int) -> Variations {
  // This takes out whatever follows the targets in a straight line, such as a steady lean.
  var reduced = matrix
  for term in 0..Kind.linear.terms { _ = eliminate(edit reduced, term, Kind.head.terms, seen) }

  var variations: Variations = [:enough; term_count]
  for (term, axis) in stretch_terms {
    if is_stretch_in_step(matrix, reduced, axis, seen) { variations[term] = :in_step }
  }

  for term in head_terms {
    if variations[term] == :in_step { continue }
    if not eliminate(edit reduced, term, Kind.head.terms, seen) { variations[term] = :too_little }
  }

  variations
}

// A lean is most of her movement if less than this share of the variance is left without it.
const max_sway_share = 0.5

// If she leans in step with the targets, c follows u and v. So uc and vc follow uu, uv and vv, and
// would be fitted to any warp of the picture. If such a lean is most of her movement, the stretch
// is judged by the rest alone. Eliminating those three terms first would also find it, but a small
// grid would then have too few targets left to show an ordinary stretch.
fn is_stretch_in_step(matrix: Matrix, without_lean: Matrix, axis: Size, seen: Int) -> Bool {
  // These are variances of c: in all, and apart from the lean.
  (c, count) = (depth_term, F64(seen))
  moved = matrix[c][c] / count - (matrix[c][0] / count).powi(2)
  swayed = without_lean[c][c] / count

  stretched = swayed * without_lean[axis][axis] / count
  swayed < max_sway_share * moved and stretched.abs() < min_spread * min_spread
}

pub type Equations { frame: Frame, eyes: Eyes, left: EyeSums, right: EyeSums }

pub fn Equations.of(fitted: [Target], screen: Screen) -> Equations {
  claim if are_seen(fitted, screen) { are_fitted(result.eyes, fitted, screen) }

  frame = Frame { screen, rest: mean_head(fitted) }

  // A sum can't be split without changing how it rounds, so each core takes a band of whole sums.
  jobs: [(EyeSide, Size); 4] = [(:left, 0), (:left, 1), (:right, 0), (:right, 1)]
  bands = threads.map(jobs, targets.total_size(fitted), ((side, number)) => {
    var band: [Band; 1] = [[[0.0; band_rows]; columns]]
    for target in fitted { sums.add(edit band, number, target, side, frame, 1) }
    band[0]
  })

  left = EyeSums([bands[0], bands[1]], count_seen(fitted, :left))
  right = EyeSums([bands[2], bands[3]], count_seen(fitted, :right))
  proof counts_valid_eyes(fitted, screen)
  Equations { frame, eyes: eyes_to_fit(left.seen, right.seen, fitted.size), left, right }
}

// Whether these are just the eyes that were seen at half or more of the targets.
pub spec fn are_fitted(eyes: Eyes, among: [Target], screen: Screen) -> Bool {
  left = among.count(target => recorded.has_eye(target.looks(), :left, screen))
  right = among.count(target => recorded.has_eye(target.looks(), :right, screen))
  (eyes != :right) == (2 * left >= among.size) and (eyes != :left) == (2 * right >= among.size)
}

// Those that were seen at half or more of the targets. Every target has an eye, so one always was.
fn eyes_to_fit(left_seen: Int, right_seen: Int, count: Int) -> Eyes {
  if 2 * right_seen < count { :left } else if 2 * left_seen < count { :right } else { :both }
}

fn count_seen(among: [Target], side: EyeSide) -> Int {
  among.count(target => target.has_steady(side))
}

// Takes back one of the targets that these were made from, which is far quicker than starting over.
// The result stands in for the fit to all of the targets, so it has the same eyes and keeps the
// same weights.
pub fn Equations.without(self, target: Target) -> Equations {
  var others = self
  others.left.remove(target, :left, @frame)
  others.right.remove(target, :right, @frame)
  others
}

fn EyeSums.remove(edit self, target: Target, side: EyeSide, frame: Frame) {
  sums.add(edit @bands, 0, target, side, frame, -1)
  if target.has_steady(side) { @seen -= 1 }
}

fn matrix_of(bands: Bands) -> Matrix {
  var matrix: Matrix = [[0.0; columns]; term_count]
  for row in 0..term_count {
    for column in 0..columns {
      matrix[row][column] = bands[row / band_rows][column][row % band_rows]
    }
  }

  matrix
}

fn mean_head(fitted: [Target]) -> Head {
  var x = 0.0, y = 0.0, z = 0.0, count = 0.0
  for target in fitted {
    for side in EyeSide.all {
      target.each_steady(side, sample => {
        (x, y, z) = (x + F64(sample.head.x), y + F64(sample.head.y), z + F64(sample.head.z))
      })

      count += F64(target.steady_count(side))
    }
  }

  Head { x: F32(x / count), y: F32(y / count), z: F32(z / count) }
}

// Returns none if a weight would be absurdly large. An eye that isn't fitted keeps what it has in
// `current`.
pub fn Equations.solve(self, kind: Kind, current: Correction) -> Correction? {
  claim if result is some(fit) { fit.fitted == @eyes }

  (left_head, right_head) = current.known_head()
  left = if @eyes == :right { current.left } else { try @solve_eye(@left, kind, left_head) }
  right = if @eyes == :left { current.right } else { try @solve_eye(@right, kind, right_head) }
  head_gap = if @eyes == :both { correction.head_gap(left, right) } else { current.head_gap }
  Correction { left, right, fitted: @eyes, head_gap }
}

// The head's weights are slopes, so those that are kept hold from the new place of rest too.
fn Equations.solve_eye(self, eye: EyeSums, kind: Kind, known: HeadWeights) -> EyeCorrection? {
  var matrix = matrix_of(eye.bands)
  var x: Weights = [0.0; term_count], y: Weights = [0.0; term_count]
  for i, term in head_terms {
    if eye.variations[term] == :enough { continue }

    // The other terms are fitted to the error that this one leaves.
    (x[term], y[term]) = (try Weight.of(F32(known[i].0)), try Weight.of(F32(known[i].1)))
    for edit row in matrix {
      row[x_side] -= row[term] * F64(x[term])
      row[y_side] -= row[term] * F64(y[term])
    }
  }

  var is_used = [false; term_count]
  for term in 0..kind.terms {
    if eye.variations[term] == :in_step { continue }
    is_used[term] = eliminate(edit matrix, term, kind.terms, eye.seen)
  }

  EyeCorrection {
    rest: @frame.rest,
    x: try weights(x, matrix, is_used, x_side),
    y: try weights(y, matrix, is_used, y_side),
  }
}

// One step of Gauss-Jordan elimination, which takes a term out of the others among the first
// `count` rows. Returns false, and changes nothing, if the term varied too little. Rows are never
// swapped, so that of two terms that the targets can't tell apart, the simpler one is used.
fn eliminate(edit matrix: Matrix, term: Size, count: Size, seen: Int) -> Bool {
  require term < count <= term_count

  pivot = matrix[term][term]
  if pivot.abs() < min_spread * min_spread * F64(seen) { return false }

  for row in 0..count {
    if row == term { continue }
    factor = matrix[row][term] / pivot
    for column in term..columns { matrix[row][column] -= factor * matrix[term][column] }
  }

  true
}

// Adds the solution to the weights that were kept.
fn weights(kept: Weights, matrix: Matrix, is_used: TermSet, side: Size) -> Weights? {
  require side < columns

  var out = kept
  for term in 0..term_count {
    if is_used[term] {
      out[term] = try Weight.of(F32(F64(kept[term]) + matrix[term][side] / matrix[term][term]))
    }
  }

  out
}
