// Why a window that has been scaled down is one that `solve`'s claims are about, and why its rates
// are still finite when they've been scaled back.
part of fit

spec fn Scaled.is_scaled_from(self, numbers: [F64]) -> Bool {
  @numbers.size == numbers.size
    and (every i, number in numbers { identical(@numbers[i], number / F64(1).ldexp(@exponent)) })
    and any largest: F64 {
      is_largest_magnitude(largest, numbers) and @exponent == largest.frexp().1 - 1
    }
}

spec fn Fit.has_tame_rates(self) -> Bool {
  @solution.has_tame_rates()
    and -101 <= @value_exponent <= @time_exponent
    and 0 <= @time_exponent <= 101
}

proof fn unit_is_within_half(largest: F64) {
  spec exponent = largest.frexp().1 - 1

  claim if 1e-30 <= largest <= 1e30 {
    F64(1).ldexp(exponent) <= largest <= 2.0 * F64(1).ldexp(exponent)
  }

  if 1e-30 <= largest <= 1e30 {
    prove -101 <= exponent <= 101
    prove F64(1).ldexp(exponent) <= largest
    prove largest < F64(1).ldexp(exponent + 1)
    next_power_is_double(exponent)
  }
}

proof fn next_power_is_double(exponent: Int) {
  require -101 <= exponent <= 101

  claim F64(1).ldexp(exponent + 1) <= 2.0 * F64(1).ldexp(exponent)
}

proof fn clear_times_are_distinct(window: [Sample], times: [F64], largest: F64, n: Int) {
  require is_in_order(window), identical(times, window.map(sample => sample.time))
  require 1e-30 <= largest <= 1e30, every time in times { -largest <= time <= largest }
  require 0 <= n <= window.size

  claim times_apart(times[..n], 1e-13 * largest) <= distinct_times(window[..n])

  if n > 0 { clear_times_are_distinct(window, times, largest, n - 1) }
  if n > 1 { step_is_forward(times[n - 2], times[n - 1], largest) }
}

proof fn step_is_forward(earlier: F64, later: F64, largest: F64) {
  require 1e-30 <= largest <= 1e30, -largest <= earlier <= later <= largest

  claim if later - earlier >= 1e-13 * largest { earlier < later }
}

proof fn scaling_keeps_times_apart(window: [Sample], scaled: Scaled, count: Int) {
  require scaled.is_scaled_from(window.map(sample => sample.time))

  claim if has_clear_times(window, count) {
    are_modest(scaled.numbers)
      and times_apart(scaled.numbers, least_step) >= count
      and distinct_times(window) >= count
      and scaled.exponent == largest_time(window).frexp().1 - 1
  }

  if has_clear_times(window, count) {
    spec largest = largest_time(window)

    prove scaled.exponent == largest.frexp().1 - 1
    unit_is_within_half(largest)
    dividing_keeps_times_apart(window, scaled.numbers, F64(1).ldexp(scaled.exponent))
  }
}

proof fn dividing_keeps_times_apart(window: [Sample], scaled: [F64], unit: F64) {
  spec times = window.map(sample => sample.time)
  spec largest = largest_time(window)

  require is_in_order(window), 1e-30 <= largest <= 1e30, unit <= largest <= 2.0 * unit
  require scaled.size == window.size
  require every i in 0..window.size { identical(scaled[i], times[i] / unit) }

  claim are_modest(scaled)
  claim times_apart(scaled, least_step) >= times_apart(times, 1e-13 * largest)
  claim distinct_times(window) >= times_apart(times, 1e-13 * largest)

  clear_times_are_distinct(window, times, largest, window.size)
  prove every i in 0..times.size { scaled[i].abs() <= most_scaled } by {
    scaling_keeps_step(times[i], times[i], largest, unit)
  }

  prove every i in 1..times.size {
    scaled[i - 1] <= scaled[i]
      and if stands_apart(times, i, 1e-13 * largest) { stands_apart(scaled, i, least_step) }
  } by {
    scaling_keeps_step(times[i - 1], times[i], largest, unit)
  }
}

proof fn scaling_keeps_step(earlier: F64, later: F64, largest: F64, unit: F64) {
  require 1e-30 <= largest <= 1e30,
    unit <= largest <= 2.0 * unit,
    -largest <= earlier <= later <= largest

  claim (later / unit).abs() <= most_scaled
  claim earlier / unit <= later / unit
  claim if later - earlier >= 1e-13 * largest { later / unit - earlier / unit >= least_step }

  if later - earlier >= 1e-13 * largest {
    prove later - earlier >= 0.99e-13 * unit
    prove later / unit - earlier / unit >= least_step by {
      cases earlier >= 0.0
      cases later >= 0.0
    }
  }
}

proof fn scaling_tames_values(window: [Sample], times: Scaled, values: Scaled) {
  spec readings = window.map(sample => sample.value)
  spec is_covered = is_ordinary(window)
    and largest_time(window) <= 1e30
    and times.exponent == largest_time(window).frexp().1 - 1

  require values.is_scaled_from(readings)

  claim if is_covered {
    are_within(values.numbers, most_scaled)
      and -101 <= values.exponent <= times.exponent
      and 0 <= times.exponent <= 101
  }

  prove every largest: F64 {
    if is_covered
        and is_largest_magnitude(largest, readings)
        and values.exponent == largest.frexp().1 - 1 {
      are_within(values.numbers, most_scaled)
        and -101 <= values.exponent <= times.exponent
        and 0 <= times.exponent <= 101
    }
  } by {
    exponents_are_in_order(largest, largest_time(window))
    prove every i, reading in readings { values.numbers[i].abs() <= most_scaled } by {
      scaled_is_small(reading, largest)
    }
  }
}

proof fn exponents_are_in_order(reading: F64, time: F64) {
  require reading == 0.0 or 1e-30 <= reading <= time, 1.0 <= time <= 1e30

  claim -100 <= reading.frexp().1 <= time.frexp().1 and 1 <= time.frexp().1 <= 102
}

proof fn scaled_is_small(number: F64, largest: F64) {
  require number.abs() <= largest, largest == 0.0 or 1e-30 <= largest <= 1e30

  spec unit = F64(1).ldexp(largest.frexp().1 - 1)

  claim (number / unit).abs() <= most_scaled

  unit_is_within_half(largest)
  if largest == 0.0 { prove unit == 0.5 } else { scaling_keeps_step(number, number, largest, unit) }
}

proof fn scaling_back_is_finite(rate: F64, exponent: Int) {
  require -10_000 <= exponent <= 10_000

  claim if rate.abs() <= most_rate and -400 <= exponent <= 0 { rate.ldexp(exponent).is_finite() }
}
