// Why the rates of a line or a parabola are finite, when enough of the times stand apart.
//
// Everything is a sum of products of bounded numbers, apart from the division by a basis curve's
// squared length. That can't be small: a Newton polynomial is zero at its roots and has size 1
// somewhere else, so subtracting one of lower degree can't bring it near zero at all of those
// points. The bounds are loose, and only have to stay under the 1e60 that the prover follows.
part of least_squares

spec fn sum_of_products(a: [F64], b: [F64], n: Int) -> F64 {
  require 0 <= n <= a.size == b.size

  if n == 0 { 0.0 } else { sum_of_products(a, b, n - 1) + a[n - 1] * b[n - 1] }
}

spec fn Curve.multiple_of(self, other: BasisCurve) -> F64 {
  require @values.size == other.curve.values.size

  sum_of_products(@values, other.curve.values, @values.size) / other.squared_length
}

spec fn Curve.without_part_along(self, other: BasisCurve) -> Curve {
  require @values.size == other.curve.values.size

  claim result.values.size == @values.size

  @minus(@multiple_of(other), other.curve)
}

spec fn Curve.minus(self, multiple: F64, other: Curve) -> Curve {
  require @values.size == other.values.size

  claim result.values.size == @values.size

  Curve { values: range_list(0, @values.size).map(i => @values[i] - multiple * other.values[i]) }
}

spec fn Curve.without_parts_along(self, basis: [BasisCurve]) -> Curve {
  require fits(basis, @values.size)

  claim result.values.size == @values.size

  last = basis.last() else return self
  @without_parts_along(basis[..basis.size - 1]).without_part_along(last)
}

spec fn fits(basis: [BasisCurve], size: Int) -> Bool {
  every k, member in basis {
    member.curve.values.size == size and 0 <= member.anchor < size and member.parts.size == k
  }
}

spec fn Curve.is_within(self, bound: F64) -> Bool { are_within(@values, bound) }

spec fn Curve.is_constant(self) -> Bool {
  every value in @values { value == 1.0 }
}

spec fn Curve.is_newton(self) -> Bool {
  @is_within(1.0) and any value in @values { value.abs() >= 0.99 }
}

// What's known of the factor that raises one of Newton's polynomials from this degree, 0 or 1.
spec fn Factor.is_tame(self, degree: Int) -> Bool {
  @root.abs() <= 2.01 and (if degree == 0 { 4e-14 } else { 4e-28 }) <= @scale <= 4.1
}

// The same, for the last factor of a Newton polynomial of this degree.
spec fn is_tame_factor(last: Factor?, degree: Int) -> Bool {
  if degree == 0 { last is none } else { last is some(factor) and factor.is_tame(degree - 1) }
}

// What's known of the terms of a line or a parabola.
spec fn are_tame(terms: [Term]) -> Bool {
  terms.size <= 2 and every k, term in terms {
    term.factor.is_tame(k) and term.multiple.abs() <= if k == 0 { 7e21 } else { 2.6e16 }
  }
}

pub spec fn Solution.has_tame_rates(self) -> Bool {
  are_modest(@times) and are_tame(@rough) and are_tame(@fine)
}

// Whether the roots are kept, and there's a new one at `point`.
spec fn adds_a_root(before: [F64], after: [F64], point: Int) -> Bool {
  0 <= point < before.size == after.size and after[point] == 0.0 and every i in 0..before.size {
    if before[i] == 0.0 { after[i] == 0.0 }
  }
}

// What's known of the values once so many terms of the rough fit have been subtracted.
spec fn Curve.is_rough(self, term_count: Int) -> Bool {
  match term_count {
    0 => @is_within(3.0)
    1 => @is_within(150.0)
    2 => @is_within(300.0)
    else => @is_within(600.0)
  }
}

spec fn BasisCurve.is_bounded(self, values: F64, least_squared_length: F64) -> Bool {
  @curve.is_within(values) and least_squared_length <= @squared_length <= 1e20
}

// What's known of the first three basis curves.
spec fn is_bounded(basis: [BasisCurve], size: Int) -> Bool {
  fits(basis, size)
    and 1 <= size <= 10_000
    and basis.size <= 3
    and (if basis.size >= 1 {
      basis[0].curve.is_constant() and basis[0].is_bounded(1.0, 0.99 * F64(size))
    })
    and (if basis.size >= 2 { basis[1].is_bounded(2.1, 0.2) })
    and (every k, member in basis { is_tame_factor(member.factor, k) })
    and (if basis.size == 3 {
      values = basis[2].curve.values
      basis[2].is_bounded(5.1e5, 0.039)
        and basis[2].parts[1].abs() <= 2.35e5
        and identical(basis[2].squared_length, sum_of_products(values, values, size))
    })
}

// The same, with what's known of the Newton polynomial that the last came from.
spec fn is_sound(basis: [BasisCurve], newton: Curve) -> Bool {
  is_bounded(basis, newton.values.size)
    and (if basis.size <= 1 { newton.is_constant() })
    and (if basis.size == 2 {
      newton.is_newton()
        and newton.values[basis[1].anchor].abs() >= 0.99
        and (any value in newton.values { value == 0.0 })
        and identical(basis[1].curve, newton.without_part_along(basis[0]))
    })
}

proof fn raising_stays_bounded(
  times: [F64],
  before: Curve,
  point: Int,
  products: [F64],
  largest: F64,
  after: Curve,
  degree: Int,
) {
  require 0 <= degree < 2, can_raise(times, before.values, degree), before.is_newton()
  require times.size == products.size == after.values.size
  require 0 <= point < times.size

  spec root = times[point]

  require every i in 0..times.size { identical(products[i], before.values[i] * (times[i] - root)) }
  require is_largest_magnitude(largest, products)
  require every i in 0..times.size { identical(after.values[i], products[i] / largest) }

  claim after.is_newton() and adds_a_root(before.values, after.values, point)
  claim Factor { root, scale: largest }.is_tame(degree)

  prove root.abs() <= 2.01

  raising_one_degree(times, before.values, root, products, largest, after.values, degree)
  prove 4.0 * least_value(degree + 1) <= largest <= 4.1
  prove every i in 0..times.size {
    if products[i].abs() == largest { after.values[i].abs() >= 0.99 }
  } by {
    peak_is_one(products[i], largest)
  }

  prove any value in after.values { value.abs() >= 0.99 }
  prove every i in 0..times.size {
    if before.values[i] == 0.0 or times[i] == root { after.values[i] == 0.0 }
  } by {
    root_is_zero(before.values[i], times[i], root, largest)
  }
}

proof fn peak_is_one(product: F64, largest: F64) {
  require 1e-30 <= largest <= 4.1, product.abs() == largest

  claim (product / largest).abs() >= 0.99
}

proof fn root_is_zero(value: F64, time: F64, root: F64, largest: F64) {
  require value.abs() <= 1.0, time.abs() <= 2.01, root.abs() <= 2.01, 1e-30 <= largest <= 4.1
  require value == 0.0 or time == root

  claim value * (time - root) / largest == 0.0
}

proof fn basis_stays_sound(basis: [BasisCurve], previous: Curve, newton: Curve, next: BasisCurve) {
  require basis.size < 3, is_sound(basis, previous), newton.values.size == previous.values.size
  require if basis.is_empty() {
    newton.is_constant()
  } else {
    newton.is_newton() and adds_a_root(previous.values, newton.values, basis[basis.size - 1].anchor)
  }

  require 0 <= next.anchor < newton.values.size, newton.values[next.anchor].abs() >= 0.99
  require identical(next.curve, newton.without_parts_along(basis))
  require is_tame_factor(next.factor, basis.size), next.parts.size == basis.size
  require every k, part in next.parts {
    identical(part, newton.without_parts_along(basis[..k]).multiple_of(basis[k]))
  }

  require identical(
    next.squared_length,
    sum_of_products(next.curve.values, next.curve.values, newton.values.size),
  )

  claim is_sound(basis + [next], newton)

  spec size = newton.values.size
  if basis.size == 0 {
    ones_add_up(next.curve.values, size)
  } else if basis.size == 1 {
    prove identical(next.curve, newton.without_part_along(basis[0])) by {
      unfold newton.without_parts_along(basis) 2
    }

    subtracting_constant(newton, basis[0], 1.0)
    prove next.curve.is_within(2.1)
    line_is_not_small(newton, basis[0])
    squares_add_up(next.curve.values, size, 2.1, 0.48)
    prove next.is_bounded(2.1, 0.2)
  } else {
    spec partly = newton.without_part_along(basis[0])
    prove identical(next.curve, partly.without_part_along(basis[1])) by {
      unfold newton.without_parts_along(basis) 3
    }

    prove identical(next.parts[1], partly.multiple_of(basis[1])) by {
      unfold newton.without_parts_along(basis[..1]) 2
    }

    subtracting_constant(previous, basis[0], 1.0)
    subtracting_constant(newton, basis[0], 1.0)
    subtracting(partly, basis[1], 2.1, 2.1, 0.2, 2.35e5)
    prove next.curve.is_within(5.1e5)
    parabola_is_not_small(previous, newton, basis[0], basis[1])
    squares_add_up(next.curve.values, size, 5.1e5, 0.2)
    prove next.is_bounded(5.1e5, 0.039)
  }
}

proof fn parts_are_bounded(readings: Curve, basis: [BasisCurve]) {
  require is_bounded(basis, readings.values.size), basis.size >= 1, readings.is_within(600.0)

  claim if basis.size >= 2 {
    readings.without_parts_along(basis[..1]).multiple_of(basis[1]).abs() <= 1.5e8
  }

  claim if basis.size == 3 {
    readings.without_parts_along(basis[..2]).multiple_of(basis[2]).abs() <= 2.6e16
  }

  subtracting_constant(readings, basis[0], 600.0)
  if basis.size >= 2 {
    spec first = readings.without_part_along(basis[0])
    subtracting(first, basis[1], 1300.0, 2.1, 0.2, 1.5e8)
    if basis.size == 3 {
      spec second = first.without_part_along(basis[1])

      // A basis curve with a large value has a large length to divide by.
      if are_within(basis[2].curve.values, 300.0) {
        subtracting(second, basis[2], 3.2e8, 300.0, 0.039, 2.6e16)
      } else {
        squares_add_up(basis[2].curve.values, readings.values.size, 5.1e5, 300.0)
        subtracting(second, basis[2], 3.2e8, 5.1e5, 8e4, 2.6e16)
      }
    }
  }
}

proof fn rough_fit_stays_bounded(rest: Curve, multiple: F64, newton: Curve, degree: Int) {
  require 0 <= degree < 3, rest.values.size == newton.values.size
  require rest.is_rough(degree), newton.is_newton(), multiple.abs() <= 130.0

  claim rest.minus(multiple, newton).is_rough(degree + 1) by { cases degree }
}

proof fn subtracting_constant(curve: Curve, constant: BasisCurve, values: F64) {
  spec size = curve.values.size

  require 1 <= size <= 10_000, size == constant.curve.values.size
  require constant.curve.is_constant(), 0.99 * F64(size) <= constant.squared_length <= 1e20
  require 1.0 <= values <= 600.0, curve.is_within(values)

  claim curve.multiple_of(constant).abs() <= 1.05 * values
  claim curve.without_part_along(constant).is_within(2.09 * values)

  prove every i in 0..size {
    (curve.values[i] * constant.curve.values[i]).abs() <= 1.001 * values
  }

  products_add_up(curve.values, constant.curve.values, size, 1.001 * values)
  mean_is_bounded(
    sum_of_products(curve.values, constant.curve.values, size),
    constant.squared_length,
    F64(size),
    values,
  )
  prove curve.multiple_of(constant).abs() <= 1.05 * values
  prove every i in 0..size {
    (curve.values[i] - curve.multiple_of(constant) * constant.curve.values[i]).abs()
      <= 2.09 * values
  }
}

proof fn mean_is_bounded(sum: F64, length: F64, size: F64, values: F64) {
  require 1.0 <= size <= 1e4, 1.0 <= values <= 600.0, 0.99 * size <= length <= 1e20
  require sum.abs() <= size * 1.01 * (1.001 * values)

  claim (sum / length).abs() <= 1.05 * values
}

proof fn subtracting(
  curve: Curve,
  other: BasisCurve,
  values: F64,
  other_values: F64,
  length: F64,
  multiple: F64,
) {
  spec size = curve.values.size

  require size <= 10_000, size == other.curve.values.size
  require curve.is_within(values), other.is_bounded(other_values, length)
  require 1.0 <= values <= 4e8, 1.0 <= other_values <= 1e6
  require 0.01 <= length <= 1e5, 1.03e4 * (values * other_values) / length <= multiple
  require 1.0 <= multiple <= 3e17

  claim curve.multiple_of(other).abs() <= multiple
  claim curve.without_part_along(other).is_within(1.01 * (values + multiple * other_values))

  spec found = curve.multiple_of(other)
  prove every i in 0..size {
    (curve.values[i] * other.curve.values[i]).abs() <= 1.001 * (values * other_values)
  } by {
    product_is_bounded(curve.values[i], other.curve.values[i], values, other_values)
  }

  products_add_up(curve.values, other.curve.values, size, 1.001 * (values * other_values))
  prove every i in 0..size {
    (curve.values[i] - found * other.curve.values[i]).abs()
      <= 1.01 * (values + multiple * other_values)
  } by {
    difference_is_bounded(
      curve.values[i],
      found,
      other.curve.values[i],
      values,
      multiple,
      other_values,
    )
  }
}

proof fn product_is_bounded(x: F64, y: F64, most_x: F64, most_y: F64) {
  require x.abs() <= most_x, y.abs() <= most_y, 1.0 <= most_x <= 3e17, 1.0 <= most_y <= 1e42

  claim (x * y).abs() <= 1.001 * (most_x * most_y)
}

proof fn difference_is_bounded(x: F64, m: F64, y: F64, most_x: F64, most_m: F64, most_y: F64) {
  require x.abs() <= most_x, m.abs() <= most_m, y.abs() <= most_y
  require 1.0 <= most_x <= 1e45, 1.0 <= most_m <= 3e17, 1.0 <= most_y <= 1e42

  claim (x - m * y).abs() <= 1.01 * (most_x + most_m * most_y)
}

proof fn products_add_up(a: [F64], b: [F64], n: Int, most: F64) {
  require 0 <= n <= a.size == b.size, n <= 10_000, 0.9 <= most <= 1e15
  require every i in 0..a.size { (a[i] * b[i]).abs() <= most }

  claim sum_of_products(a, b, n).abs() <= F64(n) * 1.01 * most

  if n > 0 {
    products_add_up(a, b, n - 1, most)
    sum_grows_slowly(sum_of_products(a, b, n - 1), a[n - 1] * b[n - 1], n, most)
  }
}

proof fn sum_grows_slowly(sum: F64, product: F64, n: Int, most: F64) {
  require 1 <= n <= 10_000, 0.9 <= most <= 1e15
  require product.abs() <= most, sum.abs() <= F64(n - 1) * 1.01 * most

  claim (sum + product).abs() <= F64(n) * 1.01 * most
}

proof fn ones_add_up(ones: [F64], n: Int) {
  require 0 <= n <= ones.size, n <= 10_000, every value in ones { value == 1.0 }

  claim 0.99 * F64(n) <= sum_of_products(ones, ones, n) <= 1.01 * F64(n)

  if n > 0 { ones_add_up(ones, n - 1) }
}

// A sum of squares is about as large as any one of them, or larger.
proof fn squares_add_up(values: [F64], n: Int, most: F64, least: F64) {
  require 0 <= n <= values.size <= 10_000,
    are_within(values, most),
    most <= 1e6,
    0.1 <= least <= 300.0

  spec sum = sum_of_products(values, values, n)

  claim 0.0 <= sum <= 1.1e12 * F64(n)
  claim every i in 0..n {
    if values[i].abs() >= least { sum >= 0.99 * least * least }
  }

  if n > 0 {
    squares_add_up(values, n - 1, most, least)
    square_adds(sum_of_products(values, values, n - 1), values[n - 1], n, least)
  }
}

proof fn square_adds(sum: F64, value: F64, n: Int, least: F64) {
  require 1 <= n <= 10_000,
    0.0 <= sum <= 1.1e12 * F64(n - 1),
    value.abs() <= 1e6,
    0.1 <= least <= 300.0

  claim sum <= sum + value * value <= 1.1e12 * F64(n)
  claim if value.abs() >= least { sum + value * value >= 0.99 * least * least }
}

proof fn line_is_not_small(line: Curve, constant: BasisCurve) {
  require line.values.size == constant.curve.values.size, constant.curve.is_constant()
  require line.multiple_of(constant).abs() <= 2.0,
    line.is_newton(),
    any value in line.values { value == 0.0 }

  claim any value in line.without_part_along(constant).values { value.abs() >= 0.48 }

  spec mean = line.multiple_of(constant)
  spec after = line.without_part_along(constant).values
  prove every i in 0..line.values.size {
    if line.values[i] == 0.0 and mean.abs() >= 0.49
        or line.values[i].abs() >= 0.99 and mean.abs() < 0.49 {
      after[i].abs() >= 0.48
    }
  }
}

proof fn parabola_is_not_small(
  line: Curve,
  parabola: Curve,
  constant: BasisCurve,
  sloping: BasisCurve,
) {
  require line.values.size == parabola.values.size == constant.curve.values.size
  require constant.curve.is_constant(), identical(sloping.curve, line.without_part_along(constant))
  require line.is_newton(),
    parabola.is_newton(),
    adds_a_root(line.values, parabola.values, sloping.anchor)
  require line.values[sloping.anchor].abs() >= 0.99
  require any value in line.values { value == 0.0 }

  spec partly = parabola.without_part_along(constant)
  spec m = line.multiple_of(constant)
  spec a = parabola.multiple_of(constant)
  spec b = partly.multiple_of(sloping)
  spec after = partly.without_part_along(sloping).values

  require m.abs() <= 2.0, a.abs() <= 2.0, b.abs() <= 1e6

  claim any value in after { value.abs() >= 0.2 }

  prove every i in 0..after.size {
    identical(after[i], parabola.values[i] - a * 1.0 - b * (line.values[i] - m * 1.0))
  }

  prove every i in 0..after.size {
    every j in 0..after.size {
      every k in 0..after.size {
        if line.values[i] == 0.0
            and line.values[j].abs() >= 0.99
            and parabola.values[j] == 0.0
            and parabola.values[k].abs() >= 0.99 {
          after[i].abs() >= 0.2 or after[j].abs() >= 0.2 or after[k].abs() >= 0.2
        }
      }
    }
  } by {
    one_of_three(
      a,
      b,
      m,
      line.values[i],
      parabola.values[i],
      line.values[j],
      parabola.values[j],
      line.values[k],
      parabola.values[k],
    )
  }
}

proof fn one_of_three(
  a: F64,
  b: F64,
  m: F64,
  x0: F64,
  y0: F64,
  x1: F64,
  y1: F64,
  x2: F64,
  y2: F64,
) {
  require a.abs() <= 2.0, m.abs() <= 2.0, b.abs() <= 1e6
  require x0 == 0.0,
    y0 == 0.0,
    0.99 <= x1.abs() <= 1.0,
    y1 == 0.0,
    x2.abs() <= 1.0,
    0.99 <= y2.abs() <= 1.0

  claim (y0 - a * 1.0 - b * (x0 - m * 1.0)).abs() >= 0.2
      or (y1 - a * 1.0 - b * (x1 - m * 1.0)).abs() >= 0.2
      or (y2 - a * 1.0 - b * (x2 - m * 1.0)).abs() >= 0.2 by {
    cases b.abs() <= 0.5
    cases b >= 0.0
    cases x1 > 0.0
  }
}
