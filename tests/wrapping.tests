// Readings that wrap around, through the calls that a user has.
import random
import slopes { Estimate, Options, OptionsError, Sample, Smoother, TimeOptions, TimeOptionsError }
import ./helpers { Choices, Small, Step, each_second }
import ./near { is_near }

fn rounded(number: F64?) -> F64? { number.map(known => known.round_to(9)) }

// Each estimate's raw reading, value and slope.
fn lines_of(estimates: [Estimate]) -> List<(F64, F64, F64?)> {
  estimates.map(found => (found.raw, found.value.round_to(9), rounded(found.slope)))
}

test "a heading keeps counting up through north" {
  samples = each_second([340.0, 350.0, 0.0, 10.0, 20.0])
  estimates = slopes.smooth(samples, Options { window: 5, delay: :centered, period: 360.0 })
  expect estimates.map(found => found.value.round_to(9)) == [340.0, 350.0, 360.0, 370.0, 380.0]
  expect estimates.map(found => found.raw) == [340.0, 350.0, 0.0, 10.0, 20.0]
  expect estimates.all(found => rounded(found.slope) == 10.0 and rounded(found.curvature) == 0.0)
  expect rounded(slopes.smooth(samples, Options { window: 5, delay: :centered })[2].slope) == -98.0
}

test "a heading keeps counting down through north, in a time window" {
  options = TimeOptions { back: 1.0, ahead: 1.0, degree: 1, period: 360.0 }
  estimates = slopes.smooth_timed(each_second([10.0, 0.0, 350.0, 340.0]), options)
  expect estimates.map(found => found.value.round_to(9)) == [10.0, 0.0, -10.0, -20.0]
  expect estimates.all(found => rounded(found.slope) == -10.0)
}

const last_two = Options { window: 2, delay: :immediate, degree: 1, period: 360.0 }

test "readings needn't lie between 0 and the period" {
  var smoother = Smoother.new(last_two)
  expect lines_of(smoother.push(0.0, 170.0)) == [(170.0, 170.0, none)]
  expect lines_of(smoother.push(1.0, -170.0)) == [(-170.0, 190.0, some(20.0))]
  expect lines_of(smoother.push(2.0, 930.0)) == [(930.0, 210.0, some(20.0))]
}

test "a step of exactly half a period is upward" {
  var smoother = Smoother.new(last_two)
  expect lines_of(smoother.push(0.0, 0.0)) == [(0.0, 0.0, none)]
  expect lines_of(smoother.push(1.0, 180.0)) == [(180.0, 180.0, some(180.0))]
  expect lines_of(smoother.push(2.0, 0.0)) == [(0.0, 360.0, some(180.0))]
}

test "readings at one time are averaged across the wrap" {
  var smoother = Smoother.timed(TimeOptions { back: 0.0, ahead: 0.0, degree: 0, period: 360.0 })
  expect lines_of(smoother.push(0.0, 359.0)) == [(359.0, 359.0, none)]
  due = smoother.push(0.0, 1.0)
  expect lines_of(due) == [(1.0, 360.0, none)] and due[0].window_size == 2
  expect rounded(due[0].scatter) == F64(2).sqrt().round_to(9)
}

test "the count goes on after a flush" {
  var smoother = Smoother.new(Options { window: 3, delay: :centered, degree: 1, period: 24.0 })
  _ = smoother.push(0.0, 22.0) + smoother.push(1.0, 1.0)
  first = smoother.flush()
  expect lines_of(first) == [(1.0, 25.0, some(3.0))] and first[0].time == 1.0
  expect smoother.push(2.0, 4.0).is_empty()
  second = smoother.flush()
  expect lines_of(second) == [(4.0, 28.0, some(3.0))]
  expect second[0].time == 2.0 and second[0].window_size == 3
}

type Gap = declared | long_step | told

test "the count starts again after a gap, but not for the estimates that it releases" {
  var smoother = Smoother.new(Options { ..last_two, delay: :samples(1), max_step: 2.0 })
  _ = smoother.push(0.0, 350.0) + smoother.push(1.0, 10.0)
  released = match each(Gap.all) {
    :declared => smoother.declare_gap() + smoother.push(5.0, 20.0)
    :long_step => smoother.push(5.0, 20.0)
    :told => smoother.advance_to(4.0) + smoother.push(5.0, 20.0)
  }

  expect lines_of(released) == [(10.0, 370.0, some(20.0))]
  expect lines_of(smoother.flush()) == [(20.0, 20.0, none)]
}

test "a refused sample isn't the reading before the next" {
  var smoother = Smoother.new(last_two)
  _ = smoother.push(0.0, 0.0)
  expect smoother.push(-1.0, 170.0) fails :out_of_order
  expect smoother.push(F64.nan(), 170.0) fails :time_not_finite
  expect smoother.push(1.0, F64.infinity()) fails :value_not_finite
  expect lines_of(smoother.push(1.0, 340.0)) == [(340.0, -20.0, some(-20.0))]
}

test "a \"no data\" code at the start doesn't ruin the later headings" {
  options = Options { window: 3, delay: :immediate, degree: 1, period: 360.0 }
  expect lines_of(slopes.smooth(each_second([9.97e36, 11.0, 12.0, 13.0, 14.0, 15.0]), options)) == [
    (9.97e36, 136.0, none),
    (11.0, 11.0, some(-125.0)),
    (12.0, -9.0, some(-62.0)),
    (13.0, 13.0, some(1.0)),
    (14.0, 14.0, some(1.0)),
    (15.0, 15.0, some(1.0)),
  ]
}

test "a first reading is taken as it is up to a trillion periods from 0, and is moved beyond that" {
  var smoother = Smoother.new(Options { window: 1, delay: :immediate, degree: 0, period: 360.0 })
  for (reading, value) in [(360e12, 360e12), (360e12 + 10.0, 10.0), (-360e12 - 180.0, 180.0)] {
    expect smoother.push(0.0, reading).map(found => (found.raw, found.value)) == [(reading, value)]
    expect smoother.declare_gap().is_empty()
  }
}

test "a heading can be read again once wild readings have left the window, wherever they came" (
  seed: u32,
  is_counted: Bool,
) {
  var rng = random.new(seed)
  period = (1.0 + rng.float()).ldexp(rng.between(-60, 60))
  var smoother = if is_counted {
    Smoother.new(Options { window: 3, delay: :immediate, degree: 1, max_step: 2.0, period })
  } else {
    Smoother.timed(TimeOptions { back: 2.0, ahead: 0.0, degree: 1, max_step: 2.0, period })
  }

  var time = 0.0
  for _ in 0..6 {
    for _ in 0..1 + rng.below(2) {
      time += 1.0
      size = rng.below(if rng.chance(0.5) { 64 } else { 900 })
      _ = smoother.push(time, (rng.normal() * period).ldexp(size))
    }

    heading = (0.1 + 0.8 * rng.float()) * period
    _ = smoother.push(time + 1.0, heading) + smoother.push(time + 2.0, heading)
    time += 3.0
    expect smoother.push(time, heading)[0].value.floor_mod(period).is_near(heading, period / 1000.0)

    match rng.below(3) {
      0 => _ = smoother.declare_gap()
      1 => time += 9.0
      else => {}
    }
  }
}

test "a huge period doesn't spoil tiny readings" {
  var smoother = Smoother.new(Options { ..last_two, period: 1e300 })
  expect smoother.push(0.0, 1e-300)[0].value == 1e-300
  second = smoother.push(1.0, 3e-300)[0]
  expect second.value.is_near(3e-300, 1e-314)
  expect second.slope is some(slope) and slope.is_near(2e-300, 1e-314)
}

test "a huge period doesn't lose a subnormal reading" {
  var smoother = Smoother.new(Options { ..last_two, period: 1e271 })
  expect smoother.push(0.0, -1e-310)[0].value == -1e-310
}

test "a huge period doesn't spoil the tiny curvature of readings that span most of an F64" {
  readings = [-9e307, -4e307, 1e307, 5e307, 9e307, 1.4e308]
  samples = each_second(readings).map(sample => Sample { ..sample, time: sample.time * 1e303 })
  options = Options { window: 6, delay: :immediate }
  plain = slopes.smooth(samples, options)[5].curvature
  wrapping = slopes.smooth(samples, Options { ..options, period: 1.3e308 })[5].curvature
  expect plain is not none
  expect is_near(wrapping, plain, 1e-312)
}

const second_each_way = TimeOptions { back: 1.0, ahead: 1.0, degree: 1, period: 360.0 }

test "samples that share a time and a fit each get their own estimate, across the wrap" {
  var smoother = Smoother.timed(second_each_way)
  for (time, reading) in [(0.0, 358.0), (0.0, 2.0), (1.0, 9.0), (1.0, 11.0)] {
    expect smoother.push(time, reading).is_empty()
  }

  first = smoother.push(2.0, 25.0)
  expect lines_of(first) == [(358.0, 360.0, some(10.0)), (2.0, 360.0, some(10.0))]
  expect smoother.push(2.0, 27.0).is_empty()
  rest = smoother.advance_to(5.0)
  expect lines_of(rest) == [
    (9.0, 372.0, some(13.0)),
    (11.0, 372.0, some(13.0)),
    (25.0, 386.0, some(16.0)),
    (27.0, 386.0, some(16.0)),
  ]

  expect (first + rest).map(found => found.window_size) == [4, 4, 6, 6, 4, 4]
  expect (first + rest).map(found => rounded(found.scatter))
    == [5.0, 5.0, 6.0, 6.0, 2.0, 2.0].map(square => rounded(square.sqrt()))
}

test "a \"no data\" code is moved after a gap that a told time showed" {
  var smoother = Smoother.timed(TimeOptions { ..second_each_way, max_step: 2.0 })
  expect (smoother.push(0.0, 350.0) + smoother.push(1.0, 10.0)).is_empty()
  expect smoother.advance_to(4.0).map(found => found.value.round_to(9)) == [350.0, 370.0]
  after = smoother.push(4.0, 9.97e36) + smoother.push(5.0, 146.0) + smoother.push(6.0, 156.0)
  expect lines_of(after + smoother.flush())
    == [(9.97e36, 136.0, some(10.0)), (146.0, 146.0, some(10.0)), (156.0, 156.0, some(10.0))]
}

test "a dropout can reverse the slope, unless max_step makes it a gap" {
  samples = [0.0, 1.0, 2.0, 6.0, 7.0].map(time => Sample { time, value: 50.0 * time })
  options = Options { window: 3, delay: :immediate, degree: 1, period: 360.0 }
  expect slopes.smooth(samples, options)[3..]
    .all(found => { rounded(found.slope) == rounded(-190.0 / 7.0) })

  expect lines_of(slopes.smooth(samples, Options { ..options, max_step: 2.0 })[3..])
    == [(300.0, 300.0, none), (350.0, 350.0, some(50.0))]
}

test "a shared fit gives its rates, though turns of an enormous period overflow" {
  samples = each_second([0.0, 4e307, 8e307, 2e307, 6e307, 0.0, 4e307])
  options = TimeOptions { back: 10.0, ahead: 10.0, degree: 1, period: 1e308 }
  estimates = slopes.smooth_timed(samples, options)
  expect estimates.all(found => found.slope is some(slope) and slope.is_near(4e307, 1e295))
  expect estimates[1..5].all(found => found.value.is_near(4e307 * found.time, 1e295))
  expect estimates[5..].map(found => found.value) == [F64.infinity(), F64.infinity()]
}

test "a period must be finite and greater than 0" {
  period = each(0.0, -0.0, -360.0, F64.infinity(), -F64.infinity(), F64.nan())
  counted = Options { ..last_two, period }
  timed = TimeOptions { back: 1.0, ahead: 1.0, period }
  expect Smoother.new(counted) fails :invalid_period
  expect Smoother.timed(timed) fails :invalid_period
  expect slopes.smooth([], counted) fails :invalid_period
  expect slopes.smooth_timed([], timed) fails :invalid_period

  message = "the period must be a finite number greater than 0"
  expect "{OptionsError.invalid_period}" == message
  expect "{TimeOptionsError.invalid_period}" == message
}

fn smoother_for(choices: Choices, is_counted: Bool, max_step: F64?, period: F64?) -> Smoother {
  if is_counted {
    Smoother.new(Options { ..choices.counted(max_step), period })
  } else {
    Smoother.timed(TimeOptions { ..choices.timed(max_step), period })
  }
}

// Moves a reading a period at a time, until it's nearest the one before, and upward on a tie.
fn move_near(before: F64, reading: F64, period: F64) -> F64 {
  var moved = reading
  while moved - before > period / 2.0 { moved -= period }
  while moved - before <= -period / 2.0 { moved += period }
  moved
}

test "a period gives what moving the readings by hand does, from the same windows and calls" (
  steps: List<Step>,
  choices: Choices,
  is_counted: Bool,
  has_max_step: Bool,
  size: Small,
) {
  period = [1.0, 2.0, 7.5, 24.0, 360.0, 100.0][size]
  max_step = if has_max_step { some(3.0) } else { none }
  var wrapping = smoother_for(choices, is_counted, max_step, period)
  var plain = smoother_for(choices, is_counted, max_step, none)
  var time = 0.0, unanswered = List<F64>()
  var last: Sample? = none  // The latest since a declared gap, as it was moved.
  for step in steps + [Step.flush] {
    if step is :sample(later, _) | :tell(later) { time += F64(later) }
    (found, expected) = match step {
      :sample(_, number) => {
        reading = F64(number) * 1.5
        var moved = reading
        if last is some(before) and not (has_max_step and time - before.time > 3.0) {
          moved = move_near(before.value, reading, period)
        }

        last = Sample { time, value: moved }
        unanswered.push(reading)
        (wrapping.push(time, reading), plain.push(time, moved))
      }
      :tell(_) => (wrapping.advance_to(time), plain.advance_to(time))
      :tell_past => {
        if last is none { continue }
        (wrapping.advance_to(time - 0.5), plain.advance_to(time - 0.5))
      }
      :bad_value => {
        expect wrapping.push(time + 9.0, F64.nan()) fails :value_not_finite
        continue
      }
      :late_sample(number) => {
        if last is not none {
          expect wrapping.push(time - 0.5, F64(number)) fails :out_of_order
        }

        continue
      }
      :flush => (wrapping.flush(), plain.flush())
      :gap => {
        last = none
        (wrapping.declare_gap(), plain.declare_gap())
      }
    }

    expect found.size == expected.size and wrapping.pending == plain.pending
    for i, estimate in found {
      Estimate { raw, value, slope, curvature, scatter, .. } = estimate
      expect estimate == Estimate { ..expected[i], raw, value, slope, curvature, scatter }
      expect raw == unanswered.remove(0)
      expect is_near(value, expected[i].value, 1e-9) and is_near(scatter, expected[i].scatter, 1e-9)
      expect is_near(slope, expected[i].slope, 1e-9)
        and is_near(curvature, expected[i].curvature, 1e-9)
    }
  }
}

// Readings that never step as far as half a period. Those near 0 may be of any smaller size.
fn draw_unmoved(edit rng: random.Rng, period: F64) -> List<F64> {
  var readings = List<F64>(), before = (rng.float() - 0.5) * period * F64(rng.below(3))
  for _ in 0..24 {
    before = if before.abs() < 0.4 * period and rng.chance(0.7) {
      size = rng.below(if rng.chance(0.5) { 80 } else { 2100 })
      ((rng.float() - 0.5) * period).ldexp(-3 - size)
    } else {
      before + 0.98 * (rng.float() - 0.5) * period
    }

    if not before.is_finite() { break }
    readings.push(before)
  }

  readings
}

test "if no reading has to be moved, a period of any size changes no answer" (
  seed: u32,
  degree: Small,
  spare: Small,
) {
  var rng = random.new(seed)
  for least_exponent in [-1000, 900, 1022] {
    period = (1.0 + rng.float()).ldexp(rng.between(least_exponent, 1023))
    tick = F64(1).ldexp(if rng.chance(0.5) { 0 } else { rng.between(-1010, 1010) })
    samples = each_second(draw_unmoved(edit rng, period))
      .map(sample => Sample { ..sample, time: sample.time * tick })

    window = degree + 1 + spare / 2
    options = Options { window, degree, delay: :samples(rng.below(window)) }
    wrapping = slopes.smooth(samples, Options { ..options, period })
    for i, plain in slopes.smooth(samples, options) {
      largest = samples
          .filter(sample => plain.window_start <= sample.time <= plain.window_end)
          .map(sample => sample.value.abs())
          .max()
        else panic("a window has samples")

      // A small value has to keep its own digits, as far as README.md's limit.
      own = 1e-12 * plain.raw.abs() + 1e-12 * (plain.scatter else 0.0) + 1e-28 * largest
      for (found, expected, tolerance) in [
        (some(wrapping[i].value), some(plain.value), own),
        (wrapping[i].scatter, plain.scatter, 1e-13 * largest),
        (wrapping[i].slope, plain.slope, 1e-13 * largest / tick),
        (wrapping[i].curvature, plain.curvature, 1e-13 * largest / tick / tick),
      ] {
        // Both may be infinite, and a subnormal may round by its last bit.
        expect found == expected or is_near(found, expected, tolerance + 5e-324)
      }
    }
  }
}
