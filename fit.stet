// Turns one window of samples into the estimate for one of them.
import ./least_squares {
  Rates, Solution, are_modest, are_within, is_largest_magnitude, largest_magnitude, least_step,
  most_rate, most_scaled, stands_apart, times_apart,
}

part proofs/scaling

// A reading and when it was taken. The units are yours, and rates are given per unit of time.
pub data Sample { time: F64, value: F64 }

// What the fit says about one sample.
pub data Estimate {
  // The sample's own time and reading, exactly as they were given.
  time: F64,
  raw: F64,
  // The smoothed value. With too few distinct times, it's the mean of the readings at this time.
  // With a period, it keeps counting through the wrap, and so may be whole periods away from `raw`.
  value: F64,
  // The first and second derivatives, such as a speed and an acceleration. Each is none if the
  // window has no more distinct times than the degree, if the degree is too low to have that
  // derivative, or if working it out overflows an F64.
  slope: F64?,
  curvature: F64?,
  // The standard deviation of the window's readings around the fit, which estimates their noise.
  // It's none if there were no readings to spare, since the fit then passes through them all.
  scatter: F64?,
  // The first and last times of the window that was fitted, and how many samples it held.
  window_start: F64,
  window_end: F64,
  window_size: Int,
}

// Fits a polynomial to a window of finite samples in time order, and reads it at `window[at]`.
//
// A Smoother doesn't call this, since its samples share their fits. It's proved to give the same
// answers, so the claims here hold for those, and tests use this as the reference.
pub fn estimate_alone(window: [Sample], at: Int, degree: Int) -> Estimate {
  require 0 <= at < window.size, degree >= 0

  claim result.is_for(window[at]) and result.describes(window)

  // Nothing that was fitted lies outside the times that the user is told.
  claim if is_in_order(window) {
    every sample in window { result.window_start <= sample.time <= result.window_end }
  }

  claim if is_in_order(window) and distinct_times(window) <= degree {
    result.slope is none and result.curvature is none
  }

  // Whatever the degree, a single instant has no slope.
  claim if is_in_order(window) and window[0].time == window[window.size - 1].time {
    result.slope is none
  }

  // With enough times that are clearly distinct, only a rate that isn't finite is withheld.
  claim if degree <= 4 and has_clear_times(window, degree + 1) {
    worked_out = Fit.new(window, degree).rates(at)
    (result.slope is not none) == (degree >= 1 and worked_out.slope.is_finite())
      and (result.curvature is not none) == (degree >= 2 and worked_out.curvature.is_finite())
  }

  // And a line or a parabola through numbers of an ordinary size always has its rates.
  claim if 1 <= degree <= 2 and has_clear_times(window, degree + 1) and is_ordinary(window) {
    result.slope is not none and (degree == 1 or result.curvature is not none)
  }

  claim if result.slope is some(slope) { degree >= 1 and slope.is_finite() }
  claim if result.curvature is some(curvature) { degree >= 2 and curvature.is_finite() }
  claim if window.size > degree + 1 { result.scatter is not none }

  Fit.new(window, degree).estimate(window, at)
}

// The polynomial through one window, which all the samples that have that window can share.
pub type Fit {
  degree: Int,
  // This is for times and readings that were divided by 2 to these powers.
  solution: Solution,
  time_exponent: Exponent,
  value_exponent: Exponent,
  offset: Offset?,
}

// How readings that wrap were made smaller for their fit: each had `turns` periods subtracted, and
// was divided by `unit`.
pub data Offset { turns: F64, period: F64, unit: F64 }

pub fn Fit.new(window: [Sample], degree: Int) -> Fit {
  require not window.is_empty(), degree >= 0

  claim result.degree == degree and result.size() == window.size
  claim if degree <= 4 and has_clear_times(window, degree + 1) {
    result.solution.term_count == degree + 1
  }

  claim if degree <= 2 and has_clear_times(window, degree + 1) and is_ordinary(window) {
    result.has_tame_rates()
  }

  Fit.through(window, window.map(sample => sample.value), degree, none)
}

// Fits these readings at the window's times, in place of its own.
pub fn Fit.through(
  window: [Sample],
  take readings: List<F64>,
  degree: Int,
  offset: Offset?,
) -> Fit {
  require not window.is_empty(), readings.size == window.size, degree >= 0

  spec is_plain = offset is none and identical(old readings, window.map(sample => sample.value))

  claim result.degree == degree
    and result.size() == window.size
    and identical(result.offset, offset)
  claim if degree <= 4 and has_clear_times(window, degree + 1) {
    result.solution.term_count == degree + 1
  }

  claim if is_plain
      and degree <= 2
      and has_clear_times(window, degree + 1)
      and is_ordinary(window) {
    result.has_tame_rates()
  }

  times = scale_down(window.map(sample => sample.time))
  values = scale_down(readings)
  term_count = min(degree, count_distinct_times(window) - 1) + 1
  proof scaling_keeps_times_apart(window, times, degree + 1)
  proof if is_plain { scaling_tames_values(window, times, values) }
  Fit {
    degree,
    offset,
    time_exponent: times.exponent,
    value_exponent: values.exponent,
    solution: least_squares.solve(times.numbers, values.numbers, term_count),
  }
}

// How many samples were fitted.
pub fn Fit.size(self) -> Size { @solution.size() }

// Reads the fit at `window[at]`. That takes no longer for a large window than for a small one.
pub fn Fit.estimate(self, window: [Sample], at: Int) -> Estimate {
  require 0 <= at < window.size, window.size == @size()

  // A fit of lower degree has the right value, but its derivatives would be wrong.
  is_determined = @solution.term_count > @degree
  rates = @rates(at)
  spare = window.size - @solution.term_count

  found = Estimate {
    time: window[at].time,
    raw: window[at].value,
    value: @solution.value(at).ldexp(@value_exponent),
    slope: if is_determined and @degree >= 1 { if_finite(rates.slope) } else { none },
    curvature: if is_determined and @degree >= 2 { if_finite(rates.curvature) } else { none },
    scatter: if spare > 0 {
      (@solution.squared_error / F64(spare)).sqrt().ldexp(@value_exponent)
    } else {
      none
    },
    window_start: window[0].time,
    window_end: window[window.size - 1].time,
    window_size: window.size,
  }

  if @offset is some(offset) { offset.undo(found) } else { found }
}

// The reading to fit, for one that's `phase` plus so many turns. The sum is fused, so that it only
// overflows if the result does.
pub fn Offset.apply(self, phase: F64, turns: F64) -> F64 {
  (turns - @turns).mul_add(@period / @unit, phase * (1.0 / @unit))
}

// Turns an estimate from those readings into one of the moved readings.
fn Offset.undo(self, found: Estimate) -> Estimate {
  Estimate {
    ..found,
    value: @turns.mul_add(@period / @unit, found.value) * @unit,
    slope: scale_back(found.slope, @unit),
    curvature: scale_back(found.curvature, @unit),
    scatter: found.scatter.map(scatter => scatter * @unit),
  }
}

fn scale_back(rate: F64?, unit: F64) -> F64? { if_finite((try rate) * unit) }

// The rates in the samples' own units, before any is withheld.
fn Fit.rates(self, at: Int) -> Rates {
  require 0 <= at < @size()

  claim if @has_tame_rates() { result.slope.is_finite() and result.curvature.is_finite() }

  scaled = @solution.rates(at)

  // Neither exponent is positive for a tame fit, so scaling back can't overflow.
  proof scaling_back_is_finite(scaled.slope, @value_exponent - @time_exponent)
  proof scaling_back_is_finite(scaled.curvature, @value_exponent - 2 * @time_exponent)
  Rates {
    slope: scaled.slope.ldexp(@value_exponent - @time_exponent),
    curvature: scaled.curvature.ldexp(@value_exponent - 2 * @time_exponent),
  }
}

fn count_distinct_times(window: [Sample]) -> Int {
  claim if is_in_order(window) { result == distinct_times(window) }
  claim window.is_empty() or result >= 1

  var count = 0
  for i, sample in window {
    if i == 0 or window[i - 1].time < sample.time { count += 1 }
  }

  count
}

// The range lets exponents be subtracted with no guard.
type Exponent = Int where -1101 <= it <= 1099

// Numbers that have been divided by 2 to the power of `exponent`.
type Scaled { numbers: List<F64>, exponent: Exponent }

// Brings the largest number to between 1 and 2, so that neither huge nor tiny units can overflow
// the fit. Dividing by a power of two doesn't round.
fn scale_down(take numbers: List<F64>) -> Scaled {
  claim result.numbers.size == old numbers.size
  claim result.is_scaled_from(old numbers)

  exponent = largest_magnitude(numbers).frexp().1 - 1
  unit = F64(1).ldexp(exponent)
  for edit number in numbers { number /= unit }
  Scaled { numbers, exponent }
}

fn if_finite(number: F64) -> F64? {
  if number.is_finite() { number } else { none }
}

// The rest of this file defines the words that claims use.

pub spec fn Estimate.is_for(self, sample: Sample) -> Bool {
  identical(@time, sample.time) and identical(@raw, sample.value)
}

pub spec fn Estimate.describes(self, window: [Sample]) -> Bool {
  @window_size == window.size
    and (window.first() is some(first) and identical(@window_start, first.time))
    and (window.last() is some(last) and identical(@window_end, last.time))
}

pub spec fn is_in_order(samples: [Sample]) -> Bool {
  every j in 0..samples.size {
    every i in 0..=j { samples[i].time <= samples[j].time }
  }
}

// Counts the samples whose time no earlier sample has.
pub spec fn distinct_times(samples: [Sample]) -> Int {
  last = samples.last() else return 0
  earlier = samples[..samples.size - 1]
  distinct_times(earlier) + if any sample in earlier { sample.time == last.time } { 0 } else { 1 }
}

// Whether a window is in order and has `count` times that are clearly distinct: the first, and
// others that follow a step of at least 1e-13 of the largest time, which is of an ordinary size.
spec fn has_clear_times(window: [Sample], count: Int) -> Bool {
  is_in_order(window)
    and 1e-30 <= largest_time(window) <= 1e30
    and times_apart(window.map(sample => sample.time), 1e-13 * largest_time(window)) >= count
}

// These limits aren't the fit's. They keep its arithmetic under 1e60, where the prover can follow.
spec fn is_ordinary(window: [Sample]) -> Bool {
  window.size <= 10_000 and largest_time(window) >= 1.0 and every sample in window {
    sample.value == 0.0 or 1e-30 <= sample.value.abs() <= largest_time(window)
  }
}

spec fn largest_time(window: [Sample]) -> F64 {
  if window.is_empty() { return 0.0 }
  (first, last) = (window[0].time.abs(), window[window.size - 1].time.abs())
  if first > last { first } else { last }
}
