// The arithmetic of fitting a polynomial to points by least squares.
//
// Powers of the time make a poor basis: when samples come in bursts, the powers are so nearly
// parallel that the fit loses all of its digits. This uses Newton's basis instead, in which each
// polynomial is the one before times (time - root). Each root is the time at which the one before
// is largest, which is Leja's order, and keeps the polynomials apart however the times are spaced.
// Modified Gram-Schmidt then makes them orthogonal, and subtracts each from the values in turn.
// A rough fit is subtracted before that, so that small values keep their digits beside large ones.

part proofs/full_degree, proofs/no_overflow

// The fitted polynomial at one of the points.
pub data Solution {
  value: F64,
  slope: F64,
  curvature: F64,
  // The sum of the squares of all the points' distances from the polynomial.
  squared_error: F64,
  // How many coefficients were fitted.
  terms: Int,
}

// A function of time, known by its value at each point and its derivatives at the point of
// interest. That's all that a fit needs, so coefficients are never worked out.
type Curve { values: List<F64>, slope: F64 = 0.0, curvature: F64 = 0.0 }

// The anchor is the point at which the Newton polynomial that this was made from is largest.
type BasisCurve { curve: Curve, squared_length: F64, anchor: Int }

// Fits a polynomial with `terms` coefficients, or as many as the times determine if that's fewer,
// and evaluates it at `times[at]`. The inputs should be of modest size, since they are squared.
pub fn solve(times: [F64], values: [F64], at: Int, terms: Int) -> Solution {
  require values.size == times.size, 0 <= at < times.size, terms >= 1

  claim 1 <= result.terms <= terms

  // Underflow can't cost a term, up to a quartic, if enough of the times stand apart.
  claim if are_modest(times) and terms <= min(5, times_apart(times, least_step)) {
    result.terms == terms
  }

  // Nor can the rates of a line or a parabola overflow, or be a NaN.
  spec is_tame = terms <= min(3, times_apart(times, least_step))
    and are_modest(times)
    and times.size <= 10_000
    and are_within(values, 2.01)

  claim if is_tame {
    result.slope.abs() <= 2e59 and result.curvature.abs() <= 2e59
  }

  basis = make_basis(times, at, terms)
  rest = subtract_rough_fit(times, values, at, basis.map(member => member.anchor))
  var residual = copy rest
  for done, member in basis {
    invariant identical(residual, rest.without_parts_along(basis[..done]))

    residual.subtract_part_along(member)
  }

  prove if is_tame { residual.has_rates_within(2e59) } by { rates_stay_finite(rest, basis) }

  // The residual's derivatives started at zero, and have had the whole fit's subtracted from them.
  Solution {
    value: values[at] - residual.values[at],
    slope: 0.0 - residual.slope,
    curvature: 0.0 - residual.curvature,
    squared_error: residual.dot(residual),
    terms: basis.size,
  }
}

// Makes `terms` orthogonal polynomials of rising degree, or as many as the times determine.
fn make_basis(times: [F64], at: Int, terms: Int) -> List<BasisCurve> {
  require 0 <= at < times.size, terms >= 1

  spec is_tame =
    terms <= min(3, times_apart(times, least_step)) and are_modest(times) and times.size <= 10_000

  claim 1 <= result.size <= terms and fits(result, times.size)
  claim if are_modest(times) and terms <= min(5, times_apart(times, least_step)) {
    result.size == terms
  }

  claim if is_tame { is_bounded(result, times.size) }

  var newton = Curve { values: List.filled(times.size, 1.0) }
  var basis = List<BasisCurve>()
  for term in 0..terms {
    invariant basis.size == term and newton.values.size == times.size
    invariant fits(basis, times.size)
    invariant if is_tame { is_sound(basis, newton) }  // This is why no length is near zero.
    invariant if are_modest(times) and terms <= min(5, times_apart(times, least_step)) {
      has_survivors(times, newton.values, max(term - 1, 0))
    }

    spec previous = newton
    if basis.last() is some(last) and not newton.raise_degree(times, at, last.anchor) { break }

    var curve = copy newton
    for done, earlier in basis {
      invariant identical(curve, newton.without_parts_along(basis[..done]))

      curve.subtract_part_along(earlier)
    }

    anchor = newton.values.find_max_by(value => value.abs()) else panic("there is a point at `at`")
    next = BasisCurve { squared_length: curve.dot(curve), curve, anchor }
    prove if is_tame { is_sound(basis + [next], newton) } by {
      basis_stays_sound(basis, previous, newton, next)
    }

    basis.push(next)
  }

  basis
}

// Returns what's left of the values without the polynomial that passes through those at the
// anchors. That's little more than their noise.
//
// Gram-Schmidt spreads the rounding of the largest value over all of the points, which would drown
// a burst of small values beside a distant large one. Here each of Newton's polynomials is fitted
// to the anchor that needs the least of it, so none is much larger at an anchor than the value is.
fn subtract_rough_fit(times: [F64], values: [F64], at: Int, anchors: [Int]) -> Curve {
  require values.size == times.size, 0 <= at < times.size, not anchors.is_empty()
  require every anchor in anchors { 0 <= anchor < times.size }

  spec is_tame = anchors.size <= min(3, times_apart(times, least_step))
    and are_modest(times)
    and are_within(values, 2.01)

  claim result.values.size == times.size
  claim if is_tame { result.is_within(600.0, 3e44) }

  largest = largest_magnitude(values)

  // No value counts as less than this, or a run of zeros could be followed until it underflowed.
  least = F64.epsilon() * largest
  var rest = Curve { values: copy values }
  var newton = Curve { values: List.filled(times.size, 1.0) }
  proof constant_has_survivors(times, newton.values, times.size)
  for term in 0..anchors.size {
    invariant rest.values.size == times.size and newton.values.size == times.size
    invariant if is_tame { has_survivors(times, newton.values, term) }
    invariant if is_tame { newton.is_newton(term) and rest.is_rough(term) }

    root = anchors.min_by(i => (rest.values[i].abs() + least) / newton.values[i].abs())
      else panic("there is an anchor")
    multiple = rest.values[root] / newton.values[root]

    // Underflow can leave no anchor that's of use. A huge multiple would add more rounding than it
    // saved, and Gram-Schmidt finds the same fit from whatever is left.
    if not (multiple.abs() <= 64.0 * largest) { break }
    prove if is_tame { rest.minus(multiple, newton).is_rough(term + 1) } by {
      rough_fit_stays_bounded(rest, multiple, newton, term)
    }

    rest.subtract(multiple, newton)
    if term + 1 == anchors.size or not newton.raise_degree(times, at, root) { break }
  }

  rest
}

// Multiplies one of Newton's polynomials by (time - times[point]), and scales it so that its
// largest value has size 1. Returns false if it's zero at every point, because each time is a root.
fn Curve.raise_degree(edit self, times: [F64], at: Int, point: Int) -> Bool {
  require @values.size == times.size, 0 <= at < times.size, 0 <= point < times.size

  claim every degree in 0..4 {
    if can_raise(times, old @values, degree) {
      result and has_survivors(times, @values, degree + 1)
    }
  }

  claim every degree in 0..2 {
    if can_raise(times, old @values, degree) and (old self).is_newton(degree) {
      @is_newton(degree + 1) and adds_a_root(old @values, @values, point)
    }
  }

  root = times[point]
  distance = times[at] - root
  @curvature = @curvature * distance + 2.0 * @slope
  @slope = @slope * distance + @values[at]
  for i, time in times { @values[i] *= time - root }

  spec products = @values
  largest = largest_magnitude(@values)
  proof raising_leaves_survivors(times, old @values, root, @values, largest)
  if largest == 0.0 { return false }

  for edit value in @values { value /= largest }
  @slope /= largest
  @curvature /= largest
  prove every degree in 0..2 {
    if can_raise(times, old @values, degree) and (old self).is_newton(degree) {
      @is_newton(degree + 1) and adds_a_root(old @values, @values, point)
    }
  } by {
    raising_stays_bounded(times, at, old self, point, products, largest, self, degree)
  }

  true
}

// Subtracts the multiple of `other` that leaves this curve orthogonal to it.
fn Curve.subtract_part_along(edit self, other: BasisCurve) {
  require @values.size == other.curve.values.size

  claim identical(self, (old self).without_part_along(other))

  @subtract(@dot(other.curve) / other.squared_length, other.curve)
}

fn Curve.subtract(edit self, multiple: F64, other: Curve) {
  require @values.size == other.values.size

  claim identical(self, (old self).minus(multiple, other))

  for i, value in other.values { @values[i] -= multiple * value }
  @slope -= multiple * other.slope
  @curvature -= multiple * other.curvature
}

fn Curve.dot(self, other: Curve) -> F64 {
  require @values.size == other.values.size

  claim identical(result, sum_of_products(@values, other.values, @values.size))

  var sum = 0.0
  for i, value in @values { sum += value * other.values[i] }
  sum
}

pub fn largest_magnitude(numbers: [F64]) -> F64 {
  claim is_largest_magnitude(result, numbers)

  var largest = 0.0
  for number in numbers {
    if number.abs() > largest { largest = number.abs() }
  }

  largest
}

// The rest of this file defines the words that claims use.

pub const least_step = 9e-14

pub spec fn are_modest(times: [F64]) -> Bool {
  (every time in times { time.abs() <= 2.01 })
    and every i in 1..times.size { times[i - 1] <= times[i] }
}

// Counts the first time, and each one that's at least `step` after the one before it.
pub spec fn times_apart(times: [F64], step: F64) -> Int {
  range_list(0, times.size).count(i => stands_apart(times, i, step))
}

pub spec fn stands_apart(times: [F64], i: Int, step: F64) -> Bool {
  i == 0 or (0 < i < times.size and times[i] - times[i - 1] >= step)
}

pub spec fn is_largest_magnitude(largest: F64, numbers: [F64]) -> Bool {
  largest >= 0.0
    and (every number in numbers { not (number.abs() > largest) })
    and (largest == 0.0 or any number in numbers { number.abs() == largest })
}

pub spec fn are_within(numbers: [F64], bound: F64) -> Bool {
  every number in numbers { number.abs() <= bound }
}
