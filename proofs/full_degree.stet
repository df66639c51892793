// Why `solve` fits every term when enough of the times stand apart.
//
// It only stops early if one of Newton's polynomials is zero at every point. Call a point a
// survivor if its time stands apart, and the polynomial there is still well clear of underflow. At
// first all the points that stand apart are survivors. A new root can be near only one of them, and
// shrinks the rest by a limited factor, so each degree loses one survivor at most.
part of least_squares

// This is under half of least_step.
const near = 4.2e-14

// Each degree multiplies a survivor by at least `near`, and divides it by at most 4.1.
spec fn least_value(degree: Int) -> F64 {
  match degree {
    0 => 1.0
    1 => 1e-14
    2 => 1e-28
    3 => 1e-42
    else => 1e-56
  }
}

// Counts the survivors among the first n points.
spec fn survivors(times: [F64], values: [F64], degree: Int, n: Int) -> Int {
  require 0 <= n <= times.size == values.size

  claim result <= 0 or any value in values { value.abs() >= least_value(degree) }

  if n == 0 { return 0 }
  survives = stands_apart(times, n - 1, least_step) and values[n - 1].abs() >= least_value(degree)
  survivors(times, values, degree, n - 1) + if survives { 1 } else { 0 }
}

spec fn has_survivors(times: [F64], values: [F64], degree: Int) -> Bool {
  values.size == times.size
    and (every value in values { value.abs() <= 1.0 })
    and survivors(times, values, degree, times.size) >= times_apart(times, least_step) - degree
}

spec fn can_raise(times: [F64], values: [F64], degree: Int) -> Bool {
  are_modest(times)
    and has_survivors(times, values, degree)
    and degree + 1 < times_apart(times, least_step)
}

proof fn constant_has_survivors(times: [F64], values: [F64], n: Int) {
  require 0 <= n <= times.size == values.size, every value in values { value == 1.0 }

  claim survivors(times, values, 0, n)
    == range_list(0, n).count(i => stands_apart(times, i, least_step))

  if n > 0 { constant_has_survivors(times, values, n - 1) }
}

proof fn raising_leaves_survivors(
  times: [F64],
  before: [F64],
  root: F64,
  products: [F64],
  largest: F64,
) {
  require times.size == before.size == products.size, is_largest_magnitude(largest, products)
  require if are_modest(times) { root.abs() <= most_scaled }
  require every i in 0..times.size { identical(products[i], before[i] * (times[i] - root)) }

  spec after = products.map(product => product / largest)

  claim every degree in 0..4 {
    if can_raise(times, before, degree) {
      largest > 0.0 and has_survivors(times, after, degree + 1)
    }
  } by {
    raising_one_degree(times, before, root, products, largest, after, degree)
  }
}

proof fn raising_one_degree(
  times: [F64],
  before: [F64],
  root: F64,
  products: [F64],
  largest: F64,
  after: [F64],
  degree: Int,
) {
  require times.size == before.size == products.size == after.size,
    is_largest_magnitude(largest, products)
  require 0 <= degree < 4, can_raise(times, before, degree), root.abs() <= most_scaled
  require every i in 0..times.size { identical(products[i], before[i] * (times[i] - root)) }
  require every i in 0..times.size { identical(after[i], products[i] / largest) }

  claim largest > 0.0 and has_survivors(times, after, degree + 1)
  claim 4.0 * least_value(degree + 1) <= largest <= 4.1

  prove every i in 0..times.size { (times[i] - root).abs() <= 4.03 }
  prove every i in 0..times.size { products[i].abs() <= 4.1 }
  prove largest <= 4.1
  prove every i in 0..times.size { products[i].abs() <= largest }
  prove every i in 0..times.size {
    if before[i].abs() >= least_value(degree) and (times[i] - root).abs() >= near {
      after[i].abs() >= least_value(degree + 1) and largest > 0.0
    }
  } by {
    far_point_survives(before[i], times[i] - root, largest, degree)
  }

  root_costs_one_survivor(times, before, after, root, degree, times.size)
  prove any value in after { value.abs() >= least_value(degree + 1) }
  prove every i in 0..times.size { largest > 0.0 or after[i].is_nan() }
  prove largest > 0.0
  spec shrunk = products.map(product => product / 4.1)
  prove every i in 0..times.size {
    if before[i].abs() >= least_value(degree) and (times[i] - root).abs() >= near {
      shrunk[i].abs() >= least_value(degree + 1)
    }
  } by {
    far_point_survives(before[i], times[i] - root, 4.1, degree)
  }

  root_costs_one_survivor(times, before, shrunk, root, degree, times.size)
  prove every i in 0..times.size {
    if shrunk[i].abs() >= least_value(degree + 1) { largest >= 4.0 * least_value(degree + 1) }
  } by {
    cases degree
  }

  prove any value in shrunk { value.abs() >= least_value(degree + 1) }
  prove every i in 0..times.size { after[i].abs() <= 1.0 } by {
    quotient_is_small(products[i], largest)
  }
}

proof fn quotient_is_small(product: F64, largest: F64) {
  require product.abs() <= largest, 0.0 < largest <= 4.1

  claim (product / largest).abs() <= 1.0
}

proof fn far_point_survives(value: F64, distance: F64, largest: F64, degree: Int) {
  require 0 <= degree < 4, least_value(degree) <= value.abs() <= 1.0
  require near <= distance.abs() <= 4.03, (value * distance).abs() <= largest <= 4.1

  claim (value * distance / largest).abs() >= least_value(degree + 1) and largest > 0.0 by {
    cases degree
  }
}

// Among the first n points, none is lost until the times come near the root, and then only one.
proof fn root_costs_one_survivor(
  times: [F64],
  before: [F64],
  after: [F64],
  root: F64,
  degree: Int,
  n: Int,
) {
  require 0 <= n <= times.size, times.size == before.size == after.size
  require are_modest(times), root.abs() <= most_scaled
  require every i in 0..times.size {
    if before[i].abs() >= least_value(degree) and (times[i] - root).abs() >= near {
      after[i].abs() >= least_value(degree + 1)
    }
  }

  spec lost = survivors(times, before, degree, n) - survivors(times, after, degree + 1, n)

  claim lost <= if n > 0 and times[n - 1] - root > -near { 1 } else { 0 }

  if n > 0 {
    root_costs_one_survivor(times, before, after, root, degree, n - 1)
  }

  if n > 1 { one_is_near(times[n - 2], times[n - 1], root) }
}

proof fn one_is_near(earlier: F64, later: F64, root: F64) {
  require -most_scaled <= earlier <= later <= most_scaled, root.abs() <= most_scaled

  claim if earlier - root > -near { later - root > -near }
  claim if earlier - root > -near and later - earlier >= least_step { (later - root).abs() >= near }
  claim later - root > -near or (later - root).abs() >= near
}
