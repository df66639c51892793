// The arithmetic of fitting a polynomial to points by least squares.
//
// Powers of the time make a poor basis: when samples come in bursts, the powers are so nearly
// parallel that the fit loses all of its digits. This uses Newton's basis instead, in which each
// polynomial is the one before times (time - root). Each root is the time at which the one before
// is largest, which is Leja's order, and keeps the polynomials apart however the times are spaced.
// Modified Gram-Schmidt then makes them orthogonal, and subtracts each from the values in turn.

part proofs/full_degree, proofs/no_overflow

// The fitted polynomial at one of the points.
pub data Solution {
  value: F64,
  slope: F64,
  curvature: F64,
  // The sum of the squares of all the points' distances from the polynomial.
  squared_error: F64,
  // How many coefficients were fitted.
  terms: Int,
}

// A function of time, known by its value at each point and its derivatives at the point of
// interest. That's all that a fit needs, so coefficients are never worked out.
type Curve { values: List<F64>, slope: F64 = 0.0, curvature: F64 = 0.0 }

type BasisCurve { curve: Curve, squared_length: F64 }

// Fits a polynomial with `terms` coefficients, or as many as the times determine if that's fewer,
// and evaluates it at `times[at]`. The inputs should be of modest size, since they are squared.
pub fn solve(times: [F64], values: [F64], at: Int, terms: Int) -> Solution {
  require values.size == times.size, 0 <= at < times.size, terms >= 1

  claim 1 <= result.terms <= terms

  // Underflow can't cost a term, up to a quartic, if enough of the times stand apart.
  claim if are_modest(times) and terms <= min(5, times_apart(times, least_step)) {
    result.terms == terms
  }

  // Nor can the rates of a line or a parabola overflow, or be a NaN.
  spec is_tame = terms <= min(3, times_apart(times, least_step))
    and are_modest(times)
    and times.size <= 10_000
    and are_within(values, 2.01)

  claim if is_tame {
    result.slope.abs() <= 2e59 and result.curvature.abs() <= 2e59
  }

  // Measuring from one of the values keeps a large offset from costing the derivatives any digits.
  var residual = Curve { values: values.map(value => value - values[at]) }
  var newton = Curve { values: List.filled(times.size, 1.0) }
  var basis = List<BasisCurve>()
  proof constant_has_survivors(times, newton.values, times.size)
  spec readings = residual
  for term in 0..terms {
    invariant basis.size == term
    invariant residual.values.size == times.size and newton.values.size == times.size
    invariant fits(basis, times.size)
    invariant identical(residual, readings.without_parts_along(basis))
    invariant if is_tame { is_sound(basis, newton) }
    invariant if are_modest(times) and terms <= min(5, times_apart(times, least_step)) {
      has_survivors(times, newton.values, max(term - 1, 0))
    }

    spec previous = newton
    if term > 0 and not newton.raise_degree(times, at) { break }

    var curve = copy newton
    for done, earlier in basis {
      invariant identical(curve, newton.without_parts_along(basis[..done]))

      curve.subtract_part_along(earlier)
    }

    next = BasisCurve { squared_length: curve.dot(curve), curve }
    prove if is_tame { is_sound(basis + [next], newton) } by {
      basis_stays_sound(basis, previous, newton, next)
    }

    residual.subtract_part_along(next)
    basis.push(next)
  }

  prove if is_tame { residual.has_rates_within(2e59) } by {
    rates_stay_finite(readings, basis, newton)
  }

  // The residual's derivatives started at zero, and have had the whole fit's subtracted from them.
  Solution {
    value: values[at] - residual.values[at],
    slope: 0.0 - residual.slope,
    curvature: 0.0 - residual.curvature,
    squared_error: residual.dot(residual),
    terms: basis.size,
  }
}

// Turns one of Newton's polynomials into the next, scaled so that its largest value has size 1.
// Returns false if that is zero at every point, because each time is already a root.
fn Curve.raise_degree(edit self, times: [F64], at: Int) -> Bool {
  require @values.size == times.size, 0 <= at < times.size

  claim every degree in 0..4 {
    if can_raise(times, old @values, degree) {
      result and has_survivors(times, @values, degree + 1)
    }
  }

  claim every degree in 0..2 {
    if can_raise(times, old @values, degree) and (old self).is_newton(degree) {
      @is_newton(degree + 1) and adds_a_root(old @values, @values)
    }
  }

  root = times[@values.find_max_by(value => value.abs()) else panic("there is a point at `at`")]
  distance = times[at] - root
  @curvature = @curvature * distance + 2.0 * @slope
  @slope = @slope * distance + @values[at]
  for i, time in times { @values[i] *= time - root }

  spec products = @values
  largest = largest_magnitude(@values)
  proof raising_leaves_survivors(times, old @values, root, @values, largest)
  if largest == 0.0 { return false }

  for edit value in @values { value /= largest }
  @slope /= largest
  @curvature /= largest
  prove every degree in 0..2 {
    if can_raise(times, old @values, degree) and (old self).is_newton(degree) {
      @is_newton(degree + 1) and adds_a_root(old @values, @values)
    }
  } by {
    raising_stays_bounded(times, at, old self, root, products, largest, self, degree)
  }

  true
}

// Subtracts the multiple of `other` that leaves this curve orthogonal to it.
fn Curve.subtract_part_along(edit self, other: BasisCurve) {
  require @values.size == other.curve.values.size

  claim identical(self, (old self).without_part_along(other))

  multiple = @dot(other.curve) / other.squared_length
  for i, value in other.curve.values { @values[i] -= multiple * value }
  @slope -= multiple * other.curve.slope
  @curvature -= multiple * other.curve.curvature
}

fn Curve.dot(self, other: Curve) -> F64 {
  require @values.size == other.values.size

  claim identical(result, sum_of_products(@values, other.values, @values.size))

  var sum = 0.0
  for i, value in @values { sum += value * other.values[i] }
  sum
}

pub fn largest_magnitude(numbers: [F64]) -> F64 {
  claim is_largest_magnitude(result, numbers)

  var largest = 0.0
  for number in numbers {
    if number.abs() > largest { largest = number.abs() }
  }

  largest
}

// The rest of this file defines the words that claims use.

pub const least_step = 9e-14

pub spec fn are_modest(times: [F64]) -> Bool {
  (every time in times { time.abs() <= 2.01 })
    and every i in 1..times.size { times[i - 1] <= times[i] }
}

// Counts the first time, and each one that's at least `step` after the one before it.
pub spec fn times_apart(times: [F64], step: F64) -> Int {
  range_list(0, times.size).count(i => stands_apart(times, i, step))
}

pub spec fn stands_apart(times: [F64], i: Int, step: F64) -> Bool {
  i == 0 or (0 < i < times.size and times[i] - times[i - 1] >= step)
}

pub spec fn is_largest_magnitude(largest: F64, numbers: [F64]) -> Bool {
  largest >= 0.0
    and (every number in numbers { not (number.abs() > largest) })
    and (largest == 0.0 or any number in numbers { number.abs() == largest })
}

pub spec fn are_within(numbers: [F64], bound: F64) -> Bool {
  every number in numbers { number.abs() <= bound }
}
