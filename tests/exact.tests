// Compares the fit with the textbook one: the normal equations in powers of the time, solved in
// whole numbers of any size so that nothing is rounded. Times and readings are whole numbers here.
import big { Integer }
import random
import ../fit { Sample }
import ./textbook {
  Filter, differentiate, dot, evaluate, exact_filter, powers_of, ratio, total, whole,
}

// "Up to rounding" means here that a result is no further off than it could be made by moving each
// reading by its `rounding`, and each step in time by one part in this many of itself.
const parts = 100_000_000_000_000

// No reading may move by more than one part of the largest. Where the fit is made of far smaller
// numbers, it has to keep their digits down to the noise, or a distant reading could excuse any
// answer.
fn rounding(size: F64, largest: F64, scatter: F64) -> F64 {
  min(largest / F64(parts), 1e-12 * (size + scatter) + 1e-28 * largest)
}

// The size of the fit at each sample, as a sum of weighted readings in which nothing cancels.
fn sizes_of_fit(filter: Filter, powers: [List<Integer>], readings: [Integer]) -> List<F64> {
  List.filled_by(readings.size, i => {
    shares = List.filled_by(readings.size, j => {
      dot(filter.weights.map(row => row[j]), powers.map(row => row[i])).mul(readings[j]).abs()
    })

    ratio(total(shares), filter.denominator)
  })
}

// How far the kth coefficient moves, in all, as each reading is moved by so much.
fn effect_of_readings(filter: Filter, moves: [F64], k: Size) -> F64 {
  gains = filter.weights[k].map(weight => ratio(weight.abs(), filter.denominator))
  List.filled_by(moves.size, i => gains[i] * moves[i]).sum()
}

// How far the kth coefficient moves, in all, as each step in time is stretched by one part.
fn effect_of_steps(
  offsets: [Integer],
  readings: [Integer],
  at: Int,
  term_count: Size,
  k: Size,
) -> F64 {
  fine = offsets.map(offset => offset.mul_int(parts))
  coefficients = List.filled_by(offsets.size, stretched => {
    // No step comes before the first sample, so the first coefficient is the unmoved one.
    extra = offsets[stretched].sub(offsets[max(stretched - 1, 0)])
    moved = List.filled_by(fine.size, i => if i < stretched { fine[i] } else { fine[i].add(extra) })
    filter = exact_filter(powers_of(moved.map(time => time.sub(moved[at])), term_count))
    ratio(dot(filter.weights[k], readings).mul(Integer.from_int(parts).pow(k)), filter.denominator)
  })

  coefficients.sum(coefficient => (coefficient - coefficients[0]).abs())
}

fn expect_exact_fit(window: [Sample], at: Int, degree: Size) {
  found = fit.estimate_alone(window, at, degree)
  term_count = min(degree + 1, Set.of(window.map(sample => whole(sample.time).decimal())).size)
  offsets = window.map(sample => whole(sample.time).sub(whole(window[at].time)))
  readings = window.map(sample => whole(sample.value))
  powers = powers_of(offsets, term_count)
  filter = exact_filter(powers)
  Filter { weights, denominator } = filter
  coefficients = weights.map(row => dot(row, readings))
  largest = largest_reading(window)
  misses = List.filled_by(window.size, i => {
    readings[i].mul(denominator).sub(dot(coefficients, powers.map(row => row[i])))
  })

  spare = max(window.size - term_count, 1)  // With none to spare, nothing is missed.
  scatter = ratio(dot(misses, misses), denominator.pow(2).mul_int(spare)).sqrt()

  for k, result in [some(found.value), found.slope, found.curvature.map(rate => rate / 2.0)] {
    expect (result is not none) == (k == 0 or k <= degree < term_count)
    number = result else continue
    error = (number - ratio(coefficients[k], denominator)).abs()
    own = window.map(sample => rounding(sample.value.abs(), largest, scatter))
    if error <= effect_of_readings(filter, own, k) { continue }

    // The rest is slow to work out, and only matters where huge terms cancel.
    moves = sizes_of_fit(filter, powers, readings).map(size => rounding(size, largest, scatter))
    expect error
      <= effect_of_readings(filter, moves, k)
        + effect_of_steps(offsets, readings, at, term_count, k)
  }

  expect (found.scatter is not none) == (window.size > term_count)
  if found.scatter is some(number) { expect number.is_near(scatter, largest / F64(parts)) }
}

fn largest_reading(window: [Sample]) -> F64 {
  window.map(sample => sample.value.abs()).max() else panic("a window has samples")
}

type Timing = even | jittered | repeating | bursts | wild | late_epoch

fn draw_times(edit rng: random.Rng, timing: Timing, count: Size) -> List<F64> {
  var time = if timing is :late_epoch { 1.8e15 } else { -100.0 }
  List.filled_by(count, _ => {
    time += match timing {
      :even => 10.0
      :jittered | :late_epoch => F64(rng.between(1, 20))
      :repeating => F64(rng.below(2))
      :bursts => if rng.chance(0.2) { 1e12 } else { F64(rng.between(1, 5)) }
      :wild => F64(10).powi(rng.below(15))
    }

    time
  })
}

test "noisy readings get the exact fit, up to rounding" (seed: u32, timing: Timing) {
  var rng = random.new(seed)
  offset = if rng.chance(0.3) { 1e12 } else { 0.0 }
  window = draw_times(edit rng, timing, 1 + rng.below(12))
    .map(time => Sample { time, value: offset + F64(rng.between(-1000, 1000)) })

  expect_exact_fit(window, rng.below(window.size), rng.below(6))
}

test "a polynomial is reproduced, up to rounding" (seed: u32) {
  var rng = random.new(seed)
  degree = rng.below(6)
  coefficients = List.filled_by(degree + 1, _ => F64(rng.between(-9, 9)))
  times = draw_times(edit rng, :jittered, degree + 1 + rng.below(6))
  derivative = differentiate(coefficients)
  window = times.map(time => Sample { time, value: evaluate(coefficients, time) })
  tolerance = 1e-12 * largest_reading(window)

  for at, time in times {
    found = fit.estimate_alone(window, at, degree)
    expect found.value.is_near(window[at].value, tolerance)
    if degree >= 1 {
      expect found.slope is some(slope) and slope.is_near(evaluate(derivative, time), tolerance)
    }

    if degree >= 2 {
      expect found.curvature is some(curvature)
        and curvature.is_near(evaluate(differentiate(derivative), time), tolerance)
    }
  }
}

// Beside a long pause, a polynomial's readings differ in size by many orders of magnitude.
test "a polynomial gets the exact fit however it's timed, with or without noise" (
  seed: u32,
  timing: Timing,
  is_noisy: Bool,
) {
  var rng = random.new(seed)
  degree = rng.below(6)
  coefficients = List.filled_by(degree + 1, _ => F64(rng.between(-9, 9)))
  times = draw_times(edit rng, timing, 1 + rng.below(12))
  origin = times[rng.below(times.size)]
  window = times.map(time => {
    noise = if is_noisy { F64(rng.between(-9, 9)) } else { 0.0 }
    Sample { time, value: evaluate(coefficients, time - origin) + noise }
  })

  expect_exact_fit(window, rng.below(window.size), degree)
}

fn with_jagged_readings(times: [F64]) -> List<Sample> {
  List.filled_by(times.size, i => Sample { time: times[i], value: F64(i * i * 37 % 11) })
}

test "a burst keeps its accuracy beside samples that are enormously far away" {
  window = with_jagged_readings([-1e60, 0.0, 1.0, 3.0, 4.0, 6.0, 1e30])
  expect_exact_fit(window, each(0..7), each(1..5))
}

test "one window's times may range over a hundred orders of magnitude" (seed: u32) {
  var rng = random.new(seed)
  times = List.filled_by(2 + rng.below(7), _ => {
    F64(rng.between(-9, 9)) * if rng.chance(0.4) { 1.0 } else { F64(10).powi(rng.below(100)) }
  })

  window = with_jagged_readings(times.sorted_by(time => time))
  expect_exact_fit(window, rng.below(window.size), rng.below(5))
}

// Huge terms cancel here, so the curvature is far more sensitive to the times than to the readings.
test "samples may be midway between two bursts" {
  lone = [-13.0, -9.0, -6.0, -1.0, 0.0, 1e12, 2e12, 2e12 + 3.0, 2e12 + 7.0]
  expect_exact_fit(with_jagged_readings(lone), 5, 5)

  pair = [-9.0, -5.0, -4.0, 0.0, 1e12, 1e12 + 1.0] + [1.0, 4.0, 6.0, 9.0, 14.0].map(t => 2e12 + t)
  expect_exact_fit(with_jagged_readings(pair), 4, 3)
}

// The distant readings' weights cancel at the middle of the burst, but not at its neighbors.
test "a sample may be at the very middle of a burst of small readings" {
  times = [900.0, 1e3, 2e3, 1.002e6, 1.012e6].map(t => t - 1.000001012e12) + [0.0, 10.0, 20.0]
  parabola = times.map(time => Sample { time, value: evaluate([-8.0, -9.0, 5.0], time - 20.0) })
  expect_exact_fit(parabola, each(5..8), 2)
}

test "a high degree or a long window stays accurate" {
  (size, degree) = each((25, 12), (1001, 3))
  var rng = random.new(1)
  window = draw_times(edit rng, :jittered, size)
    .map(time => Sample { time, value: F64(rng.between(-1000, 1000)) })

  expect_exact_fit(window, each(0, size / 2), degree)
}
