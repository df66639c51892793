import big { Integer }
import random
import ./tests/helpers { each_second, samples_at }
import ./tests/near { is_relatively_near }
import ./tests/textbook { ratio, whole }

// Fits all of these readings, which are a second apart, for the one at `at`.
fn Period.estimate_from(self, readings: [F64], at: Int, degree: Int) -> Estimate {
  var winding = @first_winding(readings[0])
  for i in 1..readings.size {
    winding = @next_winding(winding, readings[i - 1], readings[i])
  }

  @estimate_alone(each_second(readings), at, degree, winding)
}

// With too few times for its degree, a fit passes through each moved reading.
fn moved(length: F64, readings: [F64]) -> List<F64> {
  period = Period.new(length)
  List.filled_by(readings.size, at => period.estimate_from(readings, at, readings.size).value)
}

fn expect_moved(length: F64, readings: [F64], expected: [F64]) {
  expect readings.size == expected.size
  for i, found in moved(length, readings) { expect is_relatively_near(found, expected[i], 1e-12) }
}

test "a reading goes the short way round, from a first that's taken as it is" {
  expect_moved(360.0, [350.0, 10.0, 170.0, -40.0], [350.0, 370.0, 530.0, 680.0])
  expect_moved(360.0, [-1000.0, 70.0, 3.0, 359.0], [-1000.0, -1010.0, -1077.0, -1081.0])
}

test "a step of half a period is upward, wherever it starts and however it's written" {
  (from, step) = (each(0.0, 90.0, 180.0, -180.0, 270.0, -540.0), each(180.0, -180.0, 540.0, -900.0))
  expect_moved(360.0, [from, from + step], [from, from + 180.0])
}

test "a step that's one bit short of half a period keeps its direction" {
  step = F64(180).nextafter(0.0) * each(1.0, -1.0)
  expect_moved(360.0, [0.0, step], [0.0, step])
}

test "a wild reading doesn't upset those after it" {
  // These are 280, 72 and 0 more than a multiple of 360.
  (wild, nearest) = each((1e17, 280.0), (F64(9).ldexp(1003), 432.0), (F64(45).ldexp(900), 360.0))
  expect_moved(360.0, [350.0, wild, 20.5], [350.0, nearest, 380.5])
}

test "small readings keep their digits, on either side of zero" {
  found = Period.new(360.0).estimate_from([-2e-20, 1e-20, 4e-20], 1, 1)
  expect is_relatively_near(found.value, 1e-20, 1e-12)
  expect is_relatively_near(found.slope, 3e-20, 1e-12)
}

test "rates and scatter are the same however many turns have been made" {
  period = Period.new(360.0)
  window = samples_at([(0.0, 359.7), (1.0, 359.9), (2.0, 0.2), (3.0, 0.3)])
  early = period.estimate_alone(window, 1, 2, Winding {})
  late = period.estimate_alone(window, 1, 2, Winding { turns: 1e12 })
  expect late == Estimate { ..early, value: late.value }
  expect late.value.is_near(360e12 + early.value, 0.1)
}

test "an enormous period gives its rates, and only a value that's too large is infinite" {
  period = Period.new(1e308)
  readings = [0.0, 4e307, 8e307, 2e307, 6e307, 0.0, 4e307]
  at = each(1..7)
  found = period.estimate_from(readings, at, 1)
  expect found.slope is some(slope) and slope.is_near(4e307, 1e295)
  expect found.scatter is some(scatter) and scatter < 1e295
  expect if at < 5 { found.value.is_near(4e307 * F64(at), 1e295) } else { found.value > 1.79e308 }
  expect period.estimate_from([1.7e308], 0, 0).value == 1.7e308
}

test "a period may be the smallest F64, or the largest" {
  expect moved(5e-324, [7.0, -3.0, 1e300]) == [0.0, 0.0, 0.0]
  expect moved(5e-324, [7e-320, -3.0, 1e300]) == [7e-320, 7e-320, 7e-320]
  expect_moved(F64.max_value(), [7.0, -3.0], [7.0, -3.0])
}

// Moves a reading by whole periods to be nearest the one before, and upward on a tie. It uses whole
// numbers of any size, so that nothing is rounded.
fn moved_exactly(period: Integer, before: Integer, reading: Integer) -> Integer {
  step = (reading.sub(before).div_rem_floor(period) else panic("a period isn't 0")).remainder
  before.add(if step.mul_int(2).compare(period) > 0 { step.sub(period) } else { step })
}

test "readings of any size are moved as exact arithmetic moves them" (seed: u32) {
  var rng = random.new(seed)
  length = F64(1 + rng.below(if rng.chance(0.5) { 8 } else { 1_000_000 }))
  readings = List.filled_by(1 + rng.below(8), _ => {
    is_wild = rng.chance(0.3)
    F64(rng.between(-2_000_000, 2_000_000)).ldexp(if is_wild { rng.below(900) } else { 0 })
  })

  // The same numbers in another unit, so that fractions are tried too.
  shift = -rng.below(60)
  found = moved(length.ldexp(shift), readings.map(reading => reading.ldexp(shift)))
  is_far = whole(readings[0]).abs().compare(whole(length).mul_int(1_000_000_000_000)) > 0
  var expected = whole(if is_far { 0.0 } else { readings[0] })
  for i, reading in readings {
    expected = moved_exactly(whole(length), expected, whole(reading))
    number = ratio(expected, Integer.from_int(1))
    expect found[i].ldexp(-shift).is_near(number, max(1e-6, 1e-15 * number.abs()))
  }
}

test "no period and finite readings give a NaN" (length: F64, numbers: List<F64>, degree: u8) {
  if not (0.0 < length.abs() < F64.infinity()) { return }
  readings = numbers.filter(number => number.is_finite())
  for at in 0..readings.size {
    found = Period.new(length.abs()).estimate_from(readings, at, degree % 6)
    expect not found.value.is_nan()
    expect not (found.scatter is some(scatter) and scatter.is_nan())
  }
}
