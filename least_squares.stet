// The arithmetic of fitting a polynomial to points by least squares.
//
// Powers of the time make a poor basis: when samples come in bursts, the powers are so nearly
// parallel that the fit loses all of its digits. This uses Newton's basis instead, in which each
// polynomial is the one before times (time - root). Each root is the time at which the one before
// is largest, which is Leja's order, and keeps the polynomials apart however the times are spaced.
// Modified Gram-Schmidt then makes them orthogonal, and subtracts each from the values in turn.
// A rough fit is subtracted before that, so that small values keep their digits beside large ones.
//
// A curve here is a function of time, known by a list of its values at the points.

part proofs/full_degree, proofs/no_overflow

// The fitted polynomial. It can be read at any of the points, without visiting the others.
pub type Solution {
  times: List<F64>,
  values: List<F64>,
  residual: List<F64>,
  // The polynomial is the sum of these two and a constant, which its rates don't need.
  rough: List<Term>,
  fine: List<Term>,
  // The sum of the squares of all the points' distances from the polynomial.
  pub readonly squared_error: F64,
  // How many coefficients were fitted.
  pub readonly term_count: Size,
} where values.size == times.size and residual.size == times.size

pub data Rates { slope: F64 = 0.0, curvature: F64 = 0.0 }

// One of Newton's polynomials is the one before times (time - root) / scale.
type Factor { root: F64, scale: F64 }

// A multiple of one of Newton's polynomials. In a list, the first follows the constant 1.
type Term { factor: Factor, multiple: F64 }

// One of Newton's polynomials, less its parts along the basis curves of lower degree.
type BasisCurve {
  curve: List<F64>,
  squared_length: F64,
  // The point at which the Newton polynomial is largest, and its last factor unless it's constant.
  anchor: Int,
  factor: Factor?,
  // How much of each earlier curve was subtracted.
  parts: List<F64>,
}

// Fits a polynomial with `term_count` coefficients, or as many as the times determine if that's
// fewer. The inputs should be of modest size, since they are squared.
pub fn solve(take times: List<F64>, take values: List<F64>, term_count: Int) -> Solution {
  require values.size == times.size, not times.is_empty(), term_count >= 1

  claim 1 <= result.term_count <= term_count and result.size() == old times.size

  // Underflow can't cost a term, up to a quartic, if enough of the times stand apart.
  claim if are_modest(old times) and term_count <= min(5, times_apart(old times, least_step)) {
    result.term_count == term_count
  }

  // Nor can the rates of a line or a parabola overflow, or be a NaN.
  spec is_tame = term_count <= min(3, times_apart(old times, least_step))
    and are_modest(old times)
    and old times.size <= most_points
    and are_within(old values, most_scaled)

  claim if is_tame { result.has_tame_rates() }

  basis = make_basis(times, term_count)
  var residual = copy values
  rough = subtract_rough_fit(edit residual, times, basis)
  proof if is_tame { parts_are_bounded(residual, basis) }
  fine = newton_terms(basis, subtract_parts_along(edit residual, basis))
  squared_error = dot(residual, residual)
  Solution { times, values, residual, rough, fine, squared_error, term_count: basis.size }
}

// How many points were fitted.
pub fn Solution.size(self) -> Size { @times.size }

pub fn Solution.value(self, at: Int) -> F64 {
  require 0 <= at < @size()

  @values[at] - @residual[at]
}

pub fn Solution.rates(self, at: Int) -> Rates {
  require 0 <= at < @size()

  claim if @has_tame_rates() { result.are_within(most_rate) }

  (rough, fine) = (rates_of(@rough, @times[at]), rates_of(@fine, @times[at]))
  Rates { slope: rough.slope + fine.slope, curvature: rough.curvature + fine.curvature }
}

// The rates of a sum of Newton's polynomials, at this time.
fn rates_of(terms: [Term], time: F64) -> Rates {
  spec is_tame = are_tame(terms) and time.abs() <= most_scaled

  claim if is_tame { result.are_within(most_rate_of_terms) }

  var sum = Rates {}
  var value = 1.0, slope = 0.0, curvature = 0.0  // These are of each Newton polynomial in turn.
  for done, term in terms {
    invariant if is_tame { is_tame_after(done, value, slope, curvature, sum) }

    // This is the product rule, for multiplying by the next factor.
    (distance, scale) = (time - term.factor.root, term.factor.scale)
    curvature = (curvature * distance + 2.0 * slope) / scale
    slope = (slope * distance + value) / scale
    value = value * distance / scale
    sum.slope += term.multiple * slope
    sum.curvature += term.multiple * curvature
  }

  sum
}

// Makes `term_count` orthogonal polynomials of rising degree, or as many as the times determine.
fn make_basis(times: [F64], term_count: Int) -> List<BasisCurve> {
  require not times.is_empty(), term_count >= 1

  spec is_tame = term_count <= min(3, times_apart(times, least_step))
    and are_modest(times)
    and times.size <= most_points

  claim 1 <= result.size <= term_count and fits(result, times.size)
  claim if are_modest(times) and term_count <= min(5, times_apart(times, least_step)) {
    result.size == term_count
  }

  claim if is_tame { is_bounded(result, times.size) }

  var newton = List.filled(times.size, 1.0)
  var basis = List<BasisCurve>()
  basis.reserve(min(term_count, times.size))
  for degree in 0..term_count {
    invariant basis.size == degree and newton.size == times.size
    invariant if is_tame { is_sound(basis, newton) }  // This is why no length is near zero.
    invariant if are_modest(times) and term_count <= min(5, times_apart(times, least_step)) {
      has_survivors(times, newton, max(degree - 1, 0))
    }

    spec previous = newton
    var factor: Factor? = none
    if basis.last() is some(last) {
      factor = raise_degree(edit newton, times, last.anchor) else break
    }

    var curve = copy newton
    parts = subtract_parts_along(edit curve, basis)
    anchor = newton.find_max_by(value => value.abs()) else panic("there is a point")
    next = BasisCurve { squared_length: dot(curve, curve), curve, anchor, factor, parts }
    prove if is_tame { is_sound(basis + [next], newton) } by {
      basis_stays_sound(basis, previous, newton, next)
    }

    basis.push(next)
  }

  basis
}

// Rewrites a sum of multiples of the basis curves as one of Newton's polynomials, less a constant.
fn newton_terms(basis: [BasisCurve], take multiples: List<F64>) -> List<Term> {
  require multiples.size == basis.size
  proved require every k, member in basis { member.parts.size == k }

  spec is_tame = is_tame_sum(basis, old multiples)

  claim if is_tame { are_tame(result) }

  // A basis curve is a Newton polynomial less its parts along the earlier curves, so those take
  // over that much of its multiple, from the highest degree down.
  for k in reverse 1..basis.size {
    invariant multiples.size == basis.size
    invariant if is_tame { are_tame_multiples(multiples, k) }

    subtract(edit multiples[..k], multiples[k], basis[k].parts)
  }

  var terms = List<Term>()
  for k, member in basis {
    invariant if is_tame { terms.size == max(k - 1, 0) and are_tame(terms) }

    if member.factor is some(factor) { terms.push(Term { factor, multiple: multiples[k] }) }
  }

  terms
}

// Subtracts the polynomial that passes through the values at the basis's anchors, and returns it.
// What's left is little more than their noise.
//
// Gram-Schmidt spreads the rounding of the largest value over all of the points, which would drown
// a burst of small values beside a distant large one. Here each of Newton's polynomials is fitted
// to the anchor that needs the least of it, so none is much larger at an anchor than the value is.
fn subtract_rough_fit(edit values: [F64], times: [F64], basis: [BasisCurve]) -> List<Term> {
  require values.size == times.size, not basis.is_empty()
  proved require fits(basis, times.size)

  spec is_tame = basis.size <= min(3, times_apart(times, least_step))
    and are_modest(times)
    and are_within(old values, most_scaled)

  claim values.size == times.size
  claim if is_tame { are_within(values, most_residual) and are_tame(result) }

  largest = largest_magnitude(values)

  // No value counts as less than this, or a run of zeros could be followed until it underflowed.
  least = F64.epsilon() * largest
  var newton = List.filled(times.size, 1.0), last_factor: Factor? = none
  var terms = List<Term>()
  proof constant_has_survivors(times, newton, times.size)
  for degree in 0..basis.size {
    invariant values.size == times.size and newton.size == times.size
    invariant if is_tame { has_survivors(times, newton, degree) }
    invariant if is_tame { is_newton(newton) and is_rough(values, degree) }
    invariant if is_tame {
      are_tame(terms) and terms.size == max(degree - 1, 0) and is_tame_factor(last_factor, degree)
    }

    best = basis.min_by(member => {
      (values[member.anchor].abs() + least) / newton[member.anchor].abs()
    }) else panic("there is an anchor")

    multiple = values[best.anchor] / newton[best.anchor]

    // Underflow can leave no anchor that's of use. A huge multiple would add more rounding than it
    // saved, and Gram-Schmidt finds the same fit from whatever is left.
    if not (multiple.abs() <= 64.0 * largest) { break }
    prove if is_tame { is_rough(minus(values, multiple, newton), degree + 1) } by {
      rough_fit_stays_bounded(values, multiple, newton, degree)
    }

    subtract(edit values, multiple, newton)
    if last_factor is some(factor) { terms.push(Term { factor, multiple }) }
    if degree + 1 == basis.size { break }
    last_factor = raise_degree(edit newton, times, best.anchor) else break
  }

  terms
}

// Multiplies one of Newton's polynomials by (time - times[point]), and scales it so that its
// largest value has size 1. Returns none if it's zero at every point, because each time is a root.
fn raise_degree(edit newton: [F64], times: [F64], point: Int) -> Factor? {
  require newton.size == times.size, 0 <= point < times.size

  claim every degree in 0..4 {
    if can_raise(times, old newton, degree) {
      result is not none and has_survivors(times, newton, degree + 1)
    }
  }

  claim every degree in 0..2 {
    if can_raise(times, old newton, degree) and is_newton(old newton) {
      is_newton(newton)
        and adds_a_root(old newton, newton, point)
        and result is some(factor)
        and factor.is_tame(degree)
    }
  }

  root = times[point]
  for i, time in times { newton[i] *= time - root }

  spec products = newton
  largest = largest_magnitude(newton)
  proof raising_leaves_survivors(times, old newton, root, newton, largest)
  if largest == 0.0 { return none }

  for edit value in newton { value /= largest }
  prove every degree in 0..2 {
    if can_raise(times, old newton, degree) and is_newton(old newton) {
      is_newton(newton)
        and adds_a_root(old newton, newton, point)
        and Factor { root, scale: largest }.is_tame(degree)
    }
  } by {
    raising_stays_bounded(times, old newton, point, products, largest, newton, degree)
  }

  Factor { root, scale: largest }
}

// Subtracts the multiple of each basis curve that leaves this orthogonal to it, and returns those.
fn subtract_parts_along(edit curve: [F64], basis: [BasisCurve]) -> List<F64> {
  proved require fits(basis, curve.size)

  claim identical(curve, without_parts_along(old curve, basis))
  claim result.size == basis.size and every k, part in result {
    identical(part, part_along(without_parts_along(old curve, basis[..k]), basis[k]))
  }

  var parts = List<F64>()
  parts.reserve(basis.size)
  for member in basis {
    multiple = dot(curve, member.curve) / member.squared_length
    subtract(edit curve, multiple, member.curve)
    parts.push(multiple)
  }

  parts
}

fn subtract(edit curve: [F64], multiple: F64, other: [F64]) {
  require curve.size == other.size

  claim identical(curve, minus(old curve, multiple, other))

  for i, value in other { curve[i] -= multiple * value }
}

fn dot(curve: [F64], other: [F64]) -> F64 {
  require curve.size == other.size

  claim identical(result, sum_of_products(curve, other, curve.size))

  var sum = 0.0
  for i, value in curve { sum += value * other[i] }
  sum
}

pub fn largest_magnitude(numbers: [F64]) -> F64 {
  claim is_largest_magnitude(result, numbers)

  // Each comparison has to wait for the one before, so searching from both ends at once is nearly
  // twice as fast. A large fit would otherwise spend a third of its time here.
  var front = 0.0, back = 0.0
  for i in 0..(numbers.size + 1) / 2 {
    // Each is the largest of the numbers that it has passed.
    invariant is_largest_magnitude(front, numbers[..i])
    invariant is_largest_magnitude(back, numbers[numbers.size - i..])

    front = larger(front, numbers[i].abs())
    back = larger(back, numbers[numbers.size - 1 - i].abs())
  }

  larger(front, back)
}

fn larger(so_far: F64, next: F64) -> F64 {
  if next > so_far { next } else { so_far }
}

// The rest of this file defines the words that claims use.

// Times and values are scaled to under 2, and this leaves room for the prover's rounding.
pub const most_scaled = 2.01

// The rates are proved finite for up to this many points, by the bounds in proofs/no_overflow.stet.
const most_points = 10_000

// A step of 1e-13 of the largest time is at least this, once the times are scaled.
pub const least_step = 9e-14

pub spec fn are_modest(times: [F64]) -> Bool {
  (every time in times { time.abs() <= most_scaled })
    and every i in 1..times.size { times[i - 1] <= times[i] }
}

// Counts the first time, and each one that's at least `step` after the one before it.
pub spec fn times_apart(times: [F64], step: F64) -> Int {
  range_list(0, times.size).count(i => stands_apart(times, i, step))
}

pub spec fn stands_apart(times: [F64], i: Int, step: F64) -> Bool {
  i == 0 or (0 < i < times.size and times[i] - times[i - 1] >= step)
}

pub spec fn is_largest_magnitude(largest: F64, numbers: [F64]) -> Bool {
  largest >= 0.0
    and (every number in numbers { not (number.abs() > largest) })
    and (largest == 0.0 or any number in numbers { number.abs() == largest })
}

pub spec fn are_within(numbers: [F64], bound: F64) -> Bool {
  every number in numbers { number.abs() <= bound }
}

spec fn Rates.are_within(self, bound: F64) -> Bool {
  @slope.abs() <= bound and @curvature.abs() <= bound
}
