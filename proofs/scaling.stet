// Why times that are clearly distinct still stand apart once they've been scaled down.
part of fit

proof fn unit_is_within_half(largest: F64) {
  spec exponent = largest.frexp().1 - 1

  claim if 1e-30 <= largest <= 1e30 {
    F64(1).ldexp(exponent) <= largest <= 2.0 * F64(1).ldexp(exponent)
  }

  if 1e-30 <= largest <= 1e30 {
    prove -101 <= exponent <= 101
    prove F64(1).ldexp(exponent) <= largest
    prove largest < F64(1).ldexp(exponent + 1)
    next_power_is_double(exponent)
  }
}

proof fn next_power_is_double(exponent: Int) {
  require -101 <= exponent <= 101

  claim F64(1).ldexp(exponent + 1) <= 2.0 * F64(1).ldexp(exponent)
}

proof fn clear_times_are_distinct(window: [Sample], times: [F64], largest: F64, n: Int) {
  require is_in_order(window), identical(times, window.map(sample => sample.time))
  require 1e-30 <= largest <= 1e30, every time in times { -largest <= time <= largest }
  require 0 <= n <= window.size

  claim times_apart(times[..n], 1e-13 * largest) <= distinct_times(window[..n])

  if n > 0 { clear_times_are_distinct(window, times, largest, n - 1) }
  if n > 1 { step_is_forward(times[n - 2], times[n - 1], largest) }
}

proof fn step_is_forward(earlier: F64, later: F64, largest: F64) {
  require 1e-30 <= largest <= 1e30, -largest <= earlier <= later <= largest

  claim if later - earlier >= 1e-13 * largest { earlier < later }
}

proof fn scaling_keeps_times_apart(window: [Sample], scaled: [F64], unit: F64) {
  spec times = window.map(sample => sample.time)
  spec largest = largest_time(window)

  require is_in_order(window), 1e-30 <= largest <= 1e30, scaled.size == window.size
  require if is_largest_magnitude(largest, times) { unit <= largest <= 2.0 * unit }
  require every i in 0..window.size { identical(scaled[i], times[i] / unit) }

  claim are_modest(scaled)
    and times_apart(scaled, least_step) >= times_apart(times, 1e-13 * largest)

  claim distinct_times(window) >= times_apart(times, 1e-13 * largest)

  prove every time in times { -largest <= time <= largest }
  clear_times_are_distinct(window, times, largest, window.size)
  prove is_largest_magnitude(largest, times)
  prove every i in 0..times.size { scaled[i].abs() <= 2.01 } by {
    scaling_keeps_step(times[i], times[i], largest, unit)
  }

  prove every i in 1..times.size {
    scaled[i - 1] <= scaled[i]
      and if stands_apart(times, i, 1e-13 * largest) { stands_apart(scaled, i, least_step) }
  } by {
    scaling_keeps_step(times[i - 1], times[i], largest, unit)
  }
}

proof fn scaling_keeps_step(earlier: F64, later: F64, largest: F64, unit: F64) {
  require 1e-30 <= largest <= 1e30,
    unit <= largest <= 2.0 * unit,
    -largest <= earlier <= later <= largest

  claim (later / unit).abs() <= 2.01
  claim earlier / unit <= later / unit
  claim if later - earlier >= 1e-13 * largest { later / unit - earlier / unit >= least_step }

  if later - earlier >= 1e-13 * largest {
    prove later - earlier >= 0.99e-13 * unit
    prove later / unit - earlier / unit >= least_step by {
      cases earlier >= 0.0
      cases later >= 0.0
    }
  }
}
