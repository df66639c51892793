// Why the rates of a line or a parabola are finite, when enough of the times stand apart.
//
// Everything is a sum of products of bounded numbers, apart from the division by a basis curve's
// squared length. That can't be small: a Newton polynomial is zero at its roots and has size 1
// somewhere else, so subtracting one of lower degree can't bring it near zero at all of those
// points. The bounds are loose, and only have to stay under the 1e60 that the prover follows.
part of least_squares

// Each of these bounds is on a size, and is the formula in its comment with some room for rounding.
// The line and the parabola are the basis curves of degree 1 and 2.

// The line is a Newton polynomial, of size 1, less its mean.
const most_line = 2.1

// The parabola's part along the line: most_points × most_line² / least_line_squares.
const most_parabola_part = 2.35e5

// The parabola itself: most_line + most_parabola_part × most_line.
const most_parabola = 5.1e5

// Their squared lengths. The line reaches 0.48 somewhere, and the parabola reaches 0.2.
const least_line_squares = 0.2
const least_parabola_squares = 0.039

// The scales of their factors: 4 × least_value of each degree.
const least_line_scale = 4e-14
const least_parabola_scale = 4e-28

// What's left of the values after the rough fit, and as each basis curve is subtracted from that.
const most_residual = 600.0        // This is the last step of is_rough.
const most_less_constant = 1300.0  // 2 × most_residual
const most_less_line = 3.2e8       // most_less_constant + most_line_multiple × most_line

// How much of the line is subtracted: most_points × most_less_constant × most_line /
// least_line_squares.
const most_line_multiple = 1.5e8

// And of the parabola: most_points × most_less_line × 300 / least_parabola_squares. A parabola
// that reaches 300 has a larger length to divide by, as parts_are_bounded shows.
const most_parabola_multiple = 2.6e16

// The multiple of Newton's line: most_line_multiple + most_parabola_multiple × most_parabola_part.
const most_line_term = 7e21

// Newton's line at any of the points, and the slope of its term.
const most_newton_value = 1.1e14  // 2 × most_scaled / least_line_scale
const most_newton_slope = 2.6e13  // 1 / least_line_scale
const most_rate_of_line = 2e35    // most_line_term × most_newton_slope

// The rates of both terms: most_parabola_multiple × 2 × most_newton_value / least_parabola_scale.
const most_rate_of_terms = 2e58

// The rates of the rough fit and the fine one together: 2 × most_rate_of_terms.
pub const most_rate = 2e59

spec fn sum_of_products(a: [F64], b: [F64], n: Int) -> F64 {
  require 0 <= n <= a.size == b.size

  if n == 0 { 0.0 } else { sum_of_products(a, b, n - 1) + a[n - 1] * b[n - 1] }
}

spec fn part_along(curve: [F64], other: BasisCurve) -> F64 {
  require curve.size == other.curve.size

  sum_of_products(curve, other.curve, curve.size) / other.squared_length
}

spec fn without_part_along(curve: [F64], other: BasisCurve) -> [F64] {
  require curve.size == other.curve.size

  claim result.size == curve.size

  minus(curve, part_along(curve, other), other.curve)
}

spec fn minus(curve: [F64], multiple: F64, other: [F64]) -> [F64] {
  require curve.size == other.size

  claim result.size == curve.size

  range_list(0, curve.size).map(i => curve[i] - multiple * other[i])
}

spec fn without_parts_along(curve: [F64], basis: [BasisCurve]) -> [F64] {
  require fits(basis, curve.size)

  claim result.size == curve.size

  last = basis.last() else return curve
  without_part_along(without_parts_along(curve, basis[..basis.size - 1]), last)
}

spec fn fits(basis: [BasisCurve], size: Int) -> Bool {
  every k, member in basis {
    member.curve.size == size and 0 <= member.anchor < size and member.parts.size == k
  }
}

spec fn is_constant(curve: [F64]) -> Bool {
  every value in curve { value == 1.0 }
}

spec fn is_newton(curve: [F64]) -> Bool {
  are_within(curve, 1.0) and any value in curve { value.abs() >= 0.99 }
}

// What's known of the factor that raises one of Newton's polynomials from this degree, 0 or 1.
spec fn Factor.is_tame(self, degree: Int) -> Bool {
  @root.abs() <= most_scaled
    and (if degree == 0 { least_line_scale } else { least_parabola_scale }) <= @scale <= 4.1
}

// The same, for the last factor of a Newton polynomial of this degree.
spec fn is_tame_factor(last: Factor?, degree: Int) -> Bool {
  if degree == 0 { last is none } else { last is some(factor) and factor.is_tame(degree - 1) }
}

// What's known of the terms of a line or a parabola.
spec fn are_tame(terms: [Term]) -> Bool {
  terms.size <= 2 and every k, term in terms {
    term.factor.is_tame(k)
      and term.multiple.abs() <= if k == 0 { most_line_term } else { most_parabola_multiple }
  }
}

// What's known of a sum of multiples of the first three basis curves.
spec fn is_tame_sum(basis: [BasisCurve], multiples: [F64]) -> Bool {
  multiples.size == basis.size <= 3
    and are_tame_multiples(multiples, basis.size)
    and (every k, member in basis { is_tame_factor(member.factor, k) and member.parts.size == k })
    and (if basis.size == 3 { basis[2].parts[1].abs() <= most_parabola_part })
}

// What's known of those multiples, once the ones from `first` on have passed their parts down.
spec fn are_tame_multiples(multiples: [F64], first: Int) -> Bool {
  most = if first == multiples.size { most_line_multiple } else { most_line_term }
  (if multiples.size >= 2 { multiples[1].abs() <= most })
    and (if multiples.size == 3 { multiples[2].abs() <= most_parabola_multiple })
}

// What's known of a Newton polynomial and of the sum of the rates, after `done` tame terms.
spec fn is_tame_after(done: Int, value: F64, slope: F64, curvature: F64, sum: Rates) -> Bool {
  match done {
    0 => value == 1.0
      and slope == 0.0
      and curvature == 0.0
      and sum.slope == 0.0
      and sum.curvature == 0.0
    1 => value.abs() <= most_newton_value
      and slope.abs() <= most_newton_slope
      and curvature.abs() <= 1.0
      and sum.are_within(most_rate_of_line)
    else => sum.are_within(most_rate_of_terms)
  }
}

pub spec fn Solution.has_tame_rates(self) -> Bool {
  are_modest(@times) and are_tame(@rough) and are_tame(@fine)
}

// Whether the roots are kept, and there's a new one at `point`.
spec fn adds_a_root(before: [F64], after: [F64], point: Int) -> Bool {
  0 <= point < before.size == after.size and after[point] == 0.0 and every i in 0..before.size {
    if before[i] == 0.0 { after[i] == 0.0 }
  }
}

// What's known of the values once so many terms of the rough fit have been subtracted.
spec fn is_rough(values: [F64], term_count: Int) -> Bool {
  match term_count {
    0 => are_within(values, 3.0)
    1 => are_within(values, 150.0)
    2 => are_within(values, 300.0)
    else => are_within(values, most_residual)
  }
}

spec fn BasisCurve.is_bounded(self, values: F64, least_squared_length: F64) -> Bool {
  are_within(@curve, values) and least_squared_length <= @squared_length <= 1e20
}

// What's known of the first three basis curves.
spec fn is_bounded(basis: [BasisCurve], size: Int) -> Bool {
  fits(basis, size)
    and 1 <= size <= most_points
    and basis.size <= 3
    and (if basis.size >= 1 {
      is_constant(basis[0].curve) and basis[0].is_bounded(1.0, 0.99 * F64(size))
    })
    and (if basis.size >= 2 { basis[1].is_bounded(most_line, least_line_squares) })
    and (every k, member in basis { is_tame_factor(member.factor, k) })
    and (if basis.size == 3 {
      values = basis[2].curve
      basis[2].is_bounded(most_parabola, least_parabola_squares)
        and basis[2].parts[1].abs() <= most_parabola_part
        and identical(basis[2].squared_length, sum_of_products(values, values, size))
    })
}

// The same, with what's known of the Newton polynomial that the last came from.
spec fn is_sound(basis: [BasisCurve], newton: [F64]) -> Bool {
  is_bounded(basis, newton.size)
    and (if basis.size <= 1 { is_constant(newton) })
    and (if basis.size == 2 {
      is_newton(newton)
        and newton[basis[1].anchor].abs() >= 0.99
        and (any value in newton { value == 0.0 })
        and identical(basis[1].curve, without_part_along(newton, basis[0]))
    })
}

proof fn raising_stays_bounded(
  times: [F64],
  before: [F64],
  point: Int,
  products: [F64],
  largest: F64,
  after: [F64],
  degree: Int,
) {
  require 0 <= degree < 2, can_raise(times, before, degree), is_newton(before)
  require times.size == products.size == after.size
  require 0 <= point < times.size

  spec root = times[point]

  require every i in 0..times.size { identical(products[i], before[i] * (times[i] - root)) }
  require is_largest_magnitude(largest, products)
  require every i in 0..times.size { identical(after[i], products[i] / largest) }

  claim is_newton(after) and adds_a_root(before, after, point)
  claim Factor { root, scale: largest }.is_tame(degree)

  prove root.abs() <= most_scaled

  raising_one_degree(times, before, root, products, largest, after, degree)
  prove 4.0 * least_value(degree + 1) <= largest <= 4.1
  prove every i in 0..times.size {
    if products[i].abs() == largest { after[i].abs() >= 0.99 }
  } by {
    peak_is_one(products[i], largest)
  }

  prove any value in after { value.abs() >= 0.99 }
  prove every i in 0..times.size {
    if before[i] == 0.0 or times[i] == root { after[i] == 0.0 }
  } by {
    root_is_zero(before[i], times[i], root, largest)
  }
}

proof fn peak_is_one(product: F64, largest: F64) {
  require 1e-30 <= largest <= 4.1, product.abs() == largest

  claim (product / largest).abs() >= 0.99
}

proof fn root_is_zero(value: F64, time: F64, root: F64, largest: F64) {
  require value.abs() <= 1.0,
    time.abs() <= most_scaled,
    root.abs() <= most_scaled,
    1e-30 <= largest <= 4.1
  require value == 0.0 or time == root

  claim value * (time - root) / largest == 0.0
}

proof fn basis_stays_sound(basis: [BasisCurve], previous: [F64], newton: [F64], next: BasisCurve) {
  require basis.size < 3, is_sound(basis, previous), newton.size == previous.size
  require if basis.is_empty() {
    is_constant(newton)
  } else {
    is_newton(newton) and adds_a_root(previous, newton, basis[basis.size - 1].anchor)
  }

  require 0 <= next.anchor < newton.size, newton[next.anchor].abs() >= 0.99
  require identical(next.curve, without_parts_along(newton, basis))
  require is_tame_factor(next.factor, basis.size), next.parts.size == basis.size
  require every k, part in next.parts {
    identical(part, part_along(without_parts_along(newton, basis[..k]), basis[k]))
  }

  require identical(next.squared_length, sum_of_products(next.curve, next.curve, newton.size))

  claim is_sound(basis + [next], newton)

  spec size = newton.size
  if basis.size == 0 {
    ones_add_up(next.curve, size)
  } else if basis.size == 1 {
    prove identical(next.curve, without_part_along(newton, basis[0])) by {
      unfold without_parts_along(newton, basis) 2
    }

    subtracting_constant(newton, basis[0], 1.0)
    prove are_within(next.curve, most_line)
    line_is_not_small(newton, basis[0])
    squares_add_up(next.curve, size, most_line, 0.48)
    prove next.is_bounded(most_line, least_line_squares)
  } else {
    spec partly = without_part_along(newton, basis[0])
    prove identical(next.curve, without_part_along(partly, basis[1])) by {
      unfold without_parts_along(newton, basis) 3
    }

    prove identical(next.parts[1], part_along(partly, basis[1])) by {
      unfold without_parts_along(newton, basis[..1]) 2
    }

    subtracting_constant(previous, basis[0], 1.0)
    subtracting_constant(newton, basis[0], 1.0)
    subtracting(partly, basis[1], most_line, most_line, least_line_squares, most_parabola_part)
    prove are_within(next.curve, most_parabola)
    parabola_is_not_small(previous, newton, basis[0], basis[1])
    squares_add_up(next.curve, size, most_parabola, 0.2)
    prove next.is_bounded(most_parabola, least_parabola_squares)
  }
}

proof fn parts_are_bounded(readings: [F64], basis: [BasisCurve]) {
  require is_bounded(basis, readings.size), basis.size >= 1, are_within(readings, most_residual)

  claim if basis.size >= 2 {
    part_along(without_parts_along(readings, basis[..1]), basis[1]).abs() <= most_line_multiple
  }

  claim if basis.size == 3 {
    part_along(without_parts_along(readings, basis[..2]), basis[2]).abs() <= most_parabola_multiple
  }

  subtracting_constant(readings, basis[0], most_residual)
  if basis.size >= 2 {
    spec first = without_part_along(readings, basis[0])
    subtracting(
      first,
      basis[1],
      most_less_constant,
      most_line,
      least_line_squares,
      most_line_multiple,
    )
    if basis.size == 3 {
      spec second = without_part_along(first, basis[1])

      // A basis curve with a large value has a large length to divide by.
      if are_within(basis[2].curve, 300.0) {
        subtracting(
          second,
          basis[2],
          most_less_line,
          300.0,
          least_parabola_squares,
          most_parabola_multiple,
        )
      } else {
        squares_add_up(basis[2].curve, readings.size, most_parabola, 300.0)
        subtracting(second, basis[2], most_less_line, most_parabola, 8e4, most_parabola_multiple)
      }
    }
  }
}

proof fn rough_fit_stays_bounded(rest: [F64], multiple: F64, newton: [F64], degree: Int) {
  require 0 <= degree < 3, rest.size == newton.size
  require is_rough(rest, degree), is_newton(newton), multiple.abs() <= 130.0

  claim is_rough(minus(rest, multiple, newton), degree + 1) by { cases degree }
}

proof fn subtracting_constant(curve: [F64], constant: BasisCurve, values: F64) {
  spec size = curve.size

  require 1 <= size <= most_points, size == constant.curve.size
  require is_constant(constant.curve), 0.99 * F64(size) <= constant.squared_length <= 1e20
  require 1.0 <= values <= most_residual, are_within(curve, values)

  claim part_along(curve, constant).abs() <= 1.05 * values
  claim are_within(without_part_along(curve, constant), 2.09 * values)

  prove every i in 0..size { (curve[i] * constant.curve[i]).abs() <= 1.001 * values }

  products_add_up(curve, constant.curve, size, 1.001 * values)
  mean_is_bounded(
    sum_of_products(curve, constant.curve, size),
    constant.squared_length,
    F64(size),
    values,
  )
  prove part_along(curve, constant).abs() <= 1.05 * values
  prove every i in 0..size {
    (curve[i] - part_along(curve, constant) * constant.curve[i]).abs() <= 2.09 * values
  }
}

proof fn mean_is_bounded(sum: F64, length: F64, size: F64, values: F64) {
  require 1.0 <= size <= 1e4, 1.0 <= values <= most_residual, 0.99 * size <= length <= 1e20
  require sum.abs() <= size * 1.01 * (1.001 * values)

  claim (sum / length).abs() <= 1.05 * values
}

proof fn subtracting(
  curve: [F64],
  other: BasisCurve,
  values: F64,
  other_values: F64,
  length: F64,
  multiple: F64,
) {
  spec size = curve.size

  require size <= most_points, size == other.curve.size
  require are_within(curve, values), other.is_bounded(other_values, length)
  require 1.0 <= values <= 4e8, 1.0 <= other_values <= 1e6
  require 0.01 <= length <= 1e5, 1.03e4 * (values * other_values) / length <= multiple
  require 1.0 <= multiple <= 3e17

  claim part_along(curve, other).abs() <= multiple
  claim are_within(without_part_along(curve, other), 1.01 * (values + multiple * other_values))

  spec found = part_along(curve, other)
  prove every i in 0..size {
    (curve[i] * other.curve[i]).abs() <= 1.001 * (values * other_values)
  } by {
    product_is_bounded(curve[i], other.curve[i], values, other_values)
  }

  products_add_up(curve, other.curve, size, 1.001 * (values * other_values))
  prove every i in 0..size {
    (curve[i] - found * other.curve[i]).abs() <= 1.01 * (values + multiple * other_values)
  } by {
    difference_is_bounded(curve[i], found, other.curve[i], values, multiple, other_values)
  }
}

proof fn product_is_bounded(x: F64, y: F64, most_x: F64, most_y: F64) {
  require x.abs() <= most_x, y.abs() <= most_y, 1.0 <= most_x <= 3e17, 1.0 <= most_y <= 1e42

  claim (x * y).abs() <= 1.001 * (most_x * most_y)
}

proof fn difference_is_bounded(x: F64, m: F64, y: F64, most_x: F64, most_m: F64, most_y: F64) {
  require x.abs() <= most_x, m.abs() <= most_m, y.abs() <= most_y
  require 1.0 <= most_x <= 1e45, 1.0 <= most_m <= 3e17, 1.0 <= most_y <= 1e42

  claim (x - m * y).abs() <= 1.01 * (most_x + most_m * most_y)
}

proof fn products_add_up(a: [F64], b: [F64], n: Int, most: F64) {
  require 0 <= n <= a.size == b.size, n <= most_points, 0.9 <= most <= 1e15
  require every i in 0..a.size { (a[i] * b[i]).abs() <= most }

  claim sum_of_products(a, b, n).abs() <= F64(n) * 1.01 * most

  if n > 0 {
    products_add_up(a, b, n - 1, most)
    sum_grows_slowly(sum_of_products(a, b, n - 1), a[n - 1] * b[n - 1], n, most)
  }
}

proof fn sum_grows_slowly(sum: F64, product: F64, n: Int, most: F64) {
  require 1 <= n <= most_points, 0.9 <= most <= 1e15
  require product.abs() <= most, sum.abs() <= F64(n - 1) * 1.01 * most

  claim (sum + product).abs() <= F64(n) * 1.01 * most
}

proof fn ones_add_up(ones: [F64], n: Int) {
  require 0 <= n <= ones.size, n <= most_points, every value in ones { value == 1.0 }

  claim 0.99 * F64(n) <= sum_of_products(ones, ones, n) <= 1.01 * F64(n)

  if n > 0 { ones_add_up(ones, n - 1) }
}

// A sum of squares is about as large as any one of them, or larger.
proof fn squares_add_up(values: [F64], n: Int, most: F64, least: F64) {
  require 0 <= n <= values.size <= most_points,
    are_within(values, most),
    most <= 1e6,
    0.1 <= least <= 300.0

  spec sum = sum_of_products(values, values, n)

  claim 0.0 <= sum <= 1.1e12 * F64(n)
  claim every i in 0..n {
    if values[i].abs() >= least { sum >= 0.99 * least * least }
  }

  if n > 0 {
    squares_add_up(values, n - 1, most, least)
    square_adds(sum_of_products(values, values, n - 1), values[n - 1], n, least)
  }
}

proof fn square_adds(sum: F64, value: F64, n: Int, least: F64) {
  require 1 <= n <= most_points,
    0.0 <= sum <= 1.1e12 * F64(n - 1),
    value.abs() <= 1e6,
    0.1 <= least <= 300.0

  claim sum <= sum + value * value <= 1.1e12 * F64(n)
  claim if value.abs() >= least { sum + value * value >= 0.99 * least * least }
}

proof fn line_is_not_small(line: [F64], constant: BasisCurve) {
  require line.size == constant.curve.size, is_constant(constant.curve)
  require part_along(line, constant).abs() <= 2.0,
    is_newton(line),
    any value in line { value == 0.0 }

  claim any value in without_part_along(line, constant) { value.abs() >= 0.48 }

  spec mean = part_along(line, constant)
  spec after = without_part_along(line, constant)
  prove every i in 0..line.size {
    if line[i] == 0.0 and mean.abs() >= 0.49 or line[i].abs() >= 0.99 and mean.abs() < 0.49 {
      after[i].abs() >= 0.48
    }
  }
}

proof fn parabola_is_not_small(
  line: [F64],
  parabola: [F64],
  constant: BasisCurve,
  sloping: BasisCurve,
) {
  require line.size == parabola.size == constant.curve.size
  require is_constant(constant.curve), identical(sloping.curve, without_part_along(line, constant))
  require is_newton(line), is_newton(parabola), adds_a_root(line, parabola, sloping.anchor)
  require line[sloping.anchor].abs() >= 0.99
  require any value in line { value == 0.0 }

  spec partly = without_part_along(parabola, constant)
  spec m = part_along(line, constant)
  spec a = part_along(parabola, constant)
  spec b = part_along(partly, sloping)
  spec after = without_part_along(partly, sloping)

  require m.abs() <= 2.0, a.abs() <= 2.0, b.abs() <= 1e6

  claim any value in after { value.abs() >= 0.2 }

  prove every i in 0..after.size {
    identical(after[i], parabola[i] - a * 1.0 - b * (line[i] - m * 1.0))
  }

  prove every i in 0..after.size {
    every j in 0..after.size {
      every k in 0..after.size {
        if line[i] == 0.0
            and line[j].abs() >= 0.99
            and parabola[j] == 0.0
            and parabola[k].abs() >= 0.99 {
          after[i].abs() >= 0.2 or after[j].abs() >= 0.2 or after[k].abs() >= 0.2
        }
      }
    }
  } by {
    one_of_three(a, b, m, line[i], parabola[i], line[j], parabola[j], line[k], parabola[k])
  }
}

proof fn one_of_three(
  a: F64,
  b: F64,
  m: F64,
  x0: F64,
  y0: F64,
  x1: F64,
  y1: F64,
  x2: F64,
  y2: F64,
) {
  require a.abs() <= 2.0, m.abs() <= 2.0, b.abs() <= 1e6
  require x0 == 0.0,
    y0 == 0.0,
    0.99 <= x1.abs() <= 1.0,
    y1 == 0.0,
    x2.abs() <= 1.0,
    0.99 <= y2.abs() <= 1.0

  claim (y0 - a * 1.0 - b * (x0 - m * 1.0)).abs() >= 0.2
      or (y1 - a * 1.0 - b * (x1 - m * 1.0)).abs() >= 0.2
      or (y2 - a * 1.0 - b * (x2 - m * 1.0)).abs() >= 0.2 by {
    cases b.abs() <= 0.5
    cases b >= 0.0
    cases x1 > 0.0
  }
}
