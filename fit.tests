import ./tests/helpers { samples_at }
import ./tests/near { is_relatively_near }

test "an estimate describes the fit and its window" {
  // The best line is 1.5 + t, which misses the readings by 0.5, 1 and 0.5.
  found = estimate_alone(samples_at([(0.0, 1.0), (1.0, 3.5), (2.0, 3.0)]), 2, 1)
  expect found.time == 2.0 and found.raw == 3.0
  expect is_relatively_near(found.value, 3.5, 1e-13) and is_relatively_near(found.slope, 1.0, 1e-13)
  expect is_relatively_near(found.scatter, F64(1.5).sqrt(), 1e-13)
  expect (found.window_start, found.window_end, found.window_size) == (0.0, 2.0, 3)
}

test "a derivative is only given if the degree has it" {
  degree = each(0..4)
  found = estimate_alone(samples_at([(0.0, 0.0), (1.0, 1.0), (3.0, 9.0), (4.0, 16.0)]), 1, degree)
  expect (found.slope is not none) == (degree >= 1)
  expect (found.curvature is not none) == (degree >= 2)
  expect (found.scatter is not none) == (degree < 3)
}

test "too few distinct times give the mean at that time, and no rates" {
  degree = each(2, 3, 9, Int.max_value())
  found = estimate_alone(samples_at([(1.0, 1.0), (1.0, 3.0), (2.0, 10.0), (2.0, 12.0)]), 3, degree)
  expect found.slope is none and found.curvature is none
  expect is_relatively_near(found.value, 11.0, 1e-13)
    and is_relatively_near(found.scatter, F64(2).sqrt(), 1e-13)
}

test "a lone sample is returned as it is" {
  found = estimate_alone(samples_at([(5.0, 0.1)]), 0, each(0..3))
  expect found.value == 0.1 and found.slope is none and found.scatter is none
}

test "the two zeros are one time" {
  expect estimate_alone(samples_at([(-0.0, 1.0), (0.0, 2.0)]), 0, 1).slope is none
}

test "huge and tiny units cost no accuracy" {
  (tick, unit) = each((1e-200, 1e-300), (1e200, 1e300), (1e-100, 1e100), (1e100, 1e-100))
  found = estimate_alone(
    [1.0, 2.0, 4.0, 7.0].map(t => Sample { time: t * tick, value: t * t * unit }),
    2,
    2,
  )
  expect is_relatively_near(found.value, 16.0 * unit, 1e-13)
  expect is_relatively_near(found.slope, 8.0 * unit / tick, 1e-13)
  expect is_relatively_near(found.curvature, 2.0 * unit / tick / tick, 1e-13)
}

test "samples may span the whole range of an F64" {
  size = each(F64.max_value(), 5e-324)
  found = estimate_alone(samples_at([(-size, size), (0.0, 0.0), (size, -size)]), 1, 1)
  expect found.value == 0.0 and is_relatively_near(found.slope, -1.0, 1e-13)
}

test "times that differ only in their last bit are enough for a slope" {
  start = each(0.1, 1.8e9, 1e-100)
  degree = each(1..8)
  window = List.filled_by(degree + 1, i => Sample {
    time: F64.from_bits(start.bits() + u64(i)),
    value: F64(i % 3),
  })

  found = estimate_alone(window, each(0, degree), degree)
  expect found.slope is not none and (found.curvature is not none) == (degree >= 2)
}

test "a degree far above those that are proved still gets its rates" {
  degree = each(20, 100)
  step = each(0.1, 1e-9)
  times = List.filled_by(degree + 2, i => F64(i / 10) + F64(i % 10) * step)
  found = estimate_alone(times.map(time => Sample { time, value: time.sin() }), each(0, 15), degree)
  expect found.slope is not none and found.curvature is not none
}

// A polynomial with a root at each of these zeros is too small for an F64 in the rest of the burst.
test "a fit passes through a tight burst of many zeros and a one" {
  (count, step) = (each(24..36), each(1e-11, 1e-12, 1e-13))
  burst = List.filled_by(count, i => (F64(i) * step, if i == 5 { 1.0 } else { 0.0 }))
  window = samples_at(burst + [(1.0, 0.0), (2.0, 0.0), (3.0, 0.0), (4.0, 3.0)])
  for at in 0..window.size {
    expect estimate_alone(window, at, window.size - 1).value.is_near(window[at].value, 1e-14)
  }

  // The distant samples barely matter within the burst.
  alone =
    estimate_alone(window[..count], count / 2, count - 1).slope else panic("the times are distinct")
  expect estimate_alone(window, count / 2, window.size - 1).slope is some(slope)
    and slope.is_near(alone, 1e-9 * alone.abs())
}

test "a slope too steep for an F64 is left out" {
  found = estimate_alone(samples_at([(0.0, 0.0), (1e-300, 1e300)]), 1, 1)
  expect found.slope is none and is_relatively_near(found.value, 1e300, 1e-13)
}

test "no finite samples give a NaN" (points: List<(F64, F64)>, degree: u8) {
  window = samples_at(points)
    .filter(sample => sample.time.is_finite() and sample.value.is_finite())
    .sorted_by(sample => sample.time)

  for at in 0..window.size {
    found = estimate_alone(window, at, degree % 6)
    expect not found.value.is_nan()
    expect not (found.scatter is some(scatter) and scatter.is_nan())
  }
}
