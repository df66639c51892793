// The arithmetic of fitting a polynomial to points by least squares.
//
// Powers of the time make a poor basis: when samples come in bursts, the powers are so nearly
// parallel that the fit loses all of its digits. This uses Newton's basis instead, in which each
// polynomial is the one before times (time - root). Each root is the time at which the one before
// is largest, which is Leja's order, and keeps the polynomials apart however the times are spaced.
// Modified Gram-Schmidt then makes them orthogonal, and subtracts each from the values in turn.

// The fitted polynomial at one of the points.
pub data Solution {
  value: F64,
  slope: F64,
  curvature: F64,
  // The sum of the squares of all the points' distances from the polynomial.
  squared_error: F64,
  // How many coefficients were fitted.
  terms: Int,
}

// A function of time, known by its value at each point and its derivatives at the point of
// interest. That's all that a fit needs, so coefficients are never worked out.
type Curve { values: List<F64>, slope: F64 = 0.0, curvature: F64 = 0.0 }

type BasisCurve { curve: Curve, squared_length: F64 }

// Fits a polynomial with `terms` coefficients, or as many as the times determine if that's fewer,
// and evaluates it at `times[at]`. The inputs should be of modest size, since they are squared.
pub fn solve(times: [F64], values: [F64], at: Int, terms: Int) -> Solution {
  require values.size == times.size, 0 <= at < times.size, terms >= 1

  claim 1 <= result.terms <= terms

  // Measuring from one of the values keeps a large offset from costing the derivatives any digits.
  var residual = Curve { values: values.map(value => value - values[at]) }
  var newton = Curve { values: List.filled(times.size, 1.0) }
  var basis = List<BasisCurve>()
  for term in 0..terms {
    if term > 0 and not newton.raise_degree(times, at) { break }

    var curve = copy newton
    for earlier in basis { curve.subtract_part_along(earlier) }
    next = BasisCurve { squared_length: curve.dot(curve), curve }
    residual.subtract_part_along(next)
    basis.push(next)
  }

  // The residual's derivatives started at zero, and have had the whole fit's subtracted from them.
  Solution {
    value: values[at] - residual.values[at],
    slope: 0.0 - residual.slope,
    curvature: 0.0 - residual.curvature,
    squared_error: residual.dot(residual),
    terms: basis.size,
  }
}

// Turns one of Newton's polynomials into the next, scaled so that its largest value has size 1.
// Returns false if that is zero at every point, because each time is already a root.
fn Curve.raise_degree(edit self, times: [F64], at: Int) -> Bool {
  require @values.size == times.size, 0 <= at < times.size

  root = times[@values.find_max_by(value => value.abs()) else panic("there is a point at `at`")]
  distance = times[at] - root
  @curvature = @curvature * distance + 2.0 * @slope
  @slope = @slope * distance + @values[at]
  for i, time in times { @values[i] *= time - root }

  largest = largest_magnitude(@values)
  if largest == 0.0 { return false }

  for edit value in @values { value /= largest }
  @slope /= largest
  @curvature /= largest
  true
}

// Subtracts the multiple of `other` that leaves this curve orthogonal to it.
fn Curve.subtract_part_along(edit self, other: BasisCurve) {
  require @values.size == other.curve.values.size

  multiple = @dot(other.curve) / other.squared_length
  for i, value in other.curve.values { @values[i] -= multiple * value }
  @slope -= multiple * other.curve.slope
  @curvature -= multiple * other.curve.curvature
}

fn Curve.dot(self, other: Curve) -> F64 {
  require @values.size == other.values.size

  var sum = 0.0
  for i, value in @values { sum += value * other.values[i] }
  sum
}

pub fn largest_magnitude(numbers: [F64]) -> F64 {
  var largest = 0.0
  for number in numbers {
    if number.abs() > largest { largest = number.abs() }
  }

  largest
}
