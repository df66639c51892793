// Examples of counted windows. Time windows are in tests/time_windows.tests.
import ./tests/helpers { feed, slopes_of, times_of, windows_of }

// A Smoother has no `==`, because of the field that only claims use. These are all of the others.
fn Smoother.state(self) -> (Settings, List<Sample>, Int, F64, Winding) {
  (@settings, copy @window.samples(), @pending, @now, @winding)
}

test "an estimate comes as many samples late as was asked for" {
  (delay, count) = each((Delay.immediate, 0), (:centered, 2), (:samples(1), 1), (:samples(4), 4))
  var smoother = Smoother.new(Options { window: each(5, 6), delay })
  for i in 0..10 {
    expect times_of(smoother.push(F64(i), 0.0)) == if i < count { [] } else { [F64(i - count)] }
    expect smoother.pending == min(i + 1, count)
  }
}

test "the window grows to its size and then moves, and a flush uses the last one" {
  var smoother = Smoother.new(Options { window: 3, delay: :centered })
  expect windows_of(feed(edit smoother, [1.0, 2.0, 4.0, 8.0]))
    == [(1.0, 2.0), (1.0, 4.0), (2.0, 8.0)]
  last = smoother.flush()
  expect times_of(last) == [8.0] and windows_of(last) == [(2.0, 8.0)]
  expect smoother.flush().is_empty()
}

test "slopes begin once there are enough distinct times" {
  var smoother = Smoother.new(Options { window: 5, delay: :immediate })
  slopes =
    feed(edit smoother, [1.0, 2.0, 2.0, 4.0, 7.0]).map(found => found.slope.map(x => x.round_to(9)))
  expect slopes == [none, none, none, some(8.0), some(14.0)]
}

test "slopes stop while the clock is stuck" {
  var smoother = Smoother.new(Options { window: 3, degree: 1, delay: :immediate })
  has_slope = feed(edit smoother, [1.0, 2.0, 2.0, 2.0, 3.0]).map(found => found.slope is not none)
  expect has_slope == [false, true, true, false, true]
}

test "samples may follow a flush, and none is answered twice" {
  var smoother = Smoother.new(Options { window: 5, delay: :centered })
  expect feed(edit smoother, [1.0, 2.0]).is_empty()
  expect times_of(smoother.flush()) == [1.0, 2.0]
  later = feed(edit smoother, [3.0, 4.0, 5.0])
  expect times_of(later) == [3.0] and windows_of(later) == [(1.0, 5.0)]
}

test "a refused sample changes nothing" {
  var smoother = Smoother.new(Options { window: 3, delay: :centered })
  _ = feed(edit smoother, [1.0, 2.0, 3.0])
  before = copy smoother
  bad = each(F64.nan(), F64.infinity(), -F64.infinity())
  expect smoother.push(bad, 0.0) fails :time_not_finite
  expect smoother.push(4.0, bad) fails :value_not_finite
  expect smoother.push(2.5, 0.0) fails :out_of_order
  expect smoother.state() == before.state()
}

test "options that couldn't work are refused" {
  expect Smoother.new(Options { window: 3, degree: -1, delay: :centered }) fails :negative_degree
  expect Smoother.new(Options { window: each(-1, 0, 2), delay: :centered }) fails :window_too_small
  expect Smoother.new(Options {
    window: 3,
    delay: :samples(each(-1, 3)),
  }) fails :delay_outside_window
}

test "a window may hold one sample, or as many as there will ever be" {
  var smoother =
    Smoother.new(Options { window: each(1, Int.max_value()), degree: 0, delay: :centered })
  expect times_of(feed(edit smoother, [1.0, 2.0]) + smoother.flush()) == [1.0, 2.0]
}

test "a declared gap releases what's pending, and no fit spans it" {
  var smoother = Smoother.new(Options { window: 5, delay: :centered })
  expect windows_of(feed(edit smoother, [1.0, 2.0, 3.0])) == [(1.0, 3.0)]
  expect windows_of(smoother.declare_gap()) == [(1.0, 3.0), (1.0, 3.0)]
  expect smoother.declare_gap().is_empty()
  expect windows_of(feed(edit smoother, [4.0, 5.0, 6.0])) == [(4.0, 6.0)]
}

test "the clock may start again after a declared gap" {
  var smoother = Smoother.new(Options { window: 3, delay: :immediate })
  _ = feed(edit smoother, [8.0, 9.0]) + smoother.declare_gap()
  expect windows_of(feed(edit smoother, [0.0])) == [(0.0, 0.0)]
}

test "a step is a gap only if it's longer than max_step" {
  var smoother = Smoother.new(Options { window: 5, delay: :centered, max_step: 2.0 })
  expect times_of(feed(edit smoother, [0.0, 2.0, 4.0])) == [0.0]
  released = feed(edit smoother, [6.5])
  expect times_of(released) == [2.0, 4.0] and windows_of(released) == [(0.0, 4.0), (0.0, 4.0)]
  expect windows_of(smoother.flush()) == [(6.5, 6.5)]
}

test "a step too long for an F64 is still a gap" {
  var smoother = Smoother.new(Options { window: 3, delay: :immediate, max_step: F64.max_value() })
  _ = smoother.push(-1e308, 0.0)
  expect windows_of(smoother.push(1e308, 0.0)) == [(1e308, 1e308)]
}

test "a refused sample doesn't open a gap, and so loses no estimates" {
  var smoother = Smoother.new(Options { window: 3, delay: :centered, max_step: 2.0 })
  _ = feed(edit smoother, [1.0, 2.0])
  expect smoother.push(100.0, F64.nan()) fails :value_not_finite
  expect windows_of(feed(edit smoother, [3.0])) == [(1.0, 3.0)]
}

test "max_step must be positive" {
  options = Options { window: 3, delay: :centered, max_step: each(0.0, -1.0, F64.nan()) }
  expect Smoother.new(options) fails :max_step_not_positive
}

test "a series gets an estimate for each sample" {
  samples = [0.0, 1.0, 3.0, 4.0, 20.0, 21.0, 23.0].map(time => Sample { time, value: time * time })
  estimates = smooth(samples, Options { window: 5, delay: :centered, max_step: 5.0 })
  expect times_of(estimates) == samples.map(sample => sample.time)
  expect estimates.all(
    found => found.slope is some(slope) and slope.is_near(2.0 * found.time, 1e-12)
  )
  expect smooth([], Options { window: 5, delay: :centered }).is_empty()
}

test "a series' windows reach forward by the delay, and stop at a gap" {
  samples = [1.0, 2.0, 3.0, 4.0, 5.0, 9.0, 10.0].map(time => Sample { time, value: 0.0 })
  estimates = smooth(samples, Options { window: 4, delay: :centered, max_step: 1.0 })
  expect windows_of(estimates[..5]) == [(1.0, 2.0), (1.0, 3.0), (1.0, 4.0), (2.0, 5.0), (2.0, 5.0)]
  expect windows_of(estimates[5..]) == [(9.0, 10.0), (9.0, 10.0)]
  expect estimates.map(found => found.window_size) == [2, 3, 4, 4, 4, 2, 2]
}

test "a series with a bad sample is refused, with its place" {
  samples = [0.0, 2.0, 1.0].map(time => Sample { time, value: 0.0 })
  expect smooth(samples, Options { window: 3, delay: :centered }) fails BadSample {
    index: 2,
    reason: :out_of_order,
  }

  expect "{BadSample { index: 2, reason: :out_of_order }}"
    == "sample at index 2: the time is earlier than the previous sample's, or than a time that was told"
}

test "a degree that no window could reach gives no slope" {
  options = Options { window: Int.max_value(), degree: Int.max_value() - 1, delay: :immediate }
  var smoother = Smoother.new(options)
  expect feed(edit smoother, [1.0, 2.0, 3.0]).all(found => found.slope is none)
}

test "a polynomial is reproduced in a burst, though a reading long after it is enormous" {
  (degree, late) = each((2, 1e9), (3, 1e6))
  times = [0.0, 1.0, 2.0, 3.0, 4.0, late]
  samples = times.map(time => Sample { time, value: time.powi(degree) })
  found = smooth(samples, Options { window: 7, degree, delay: :centered })[2]
  expect found.window_end == late
  expect found.value.is_near(if degree == 2 { 4.0 } else { 8.0 }, 1e-12)
  expect found.slope is some(slope) and slope.is_near(if degree == 2 { 4.0 } else { 12.0 }, 1e-12)
  expect found.curvature is some(curvature)
    and curvature.is_near(if degree == 2 { 2.0 } else { 12.0 }, 1e-12)
}

test "telling the time releases a counted window once a gap is certain" {
  var smoother = Smoother.new(Options { window: 5, delay: :centered, max_step: 2.0 })
  _ = feed(edit smoother, [0.0, 1.0, 2.0])
  expect smoother.advance_to(4.0).is_empty() and smoother.pending == 2
  released = smoother.advance_to(4.5)
  expect times_of(released) == [1.0, 2.0] and slopes_of(released) == [some(2.0), some(4.0)]
  expect smoother.push(4.25, 1.0) fails :out_of_order
  expect windows_of(feed(edit smoother, [4.5]) + smoother.flush()) == [(4.5, 4.5)]
}

test "with no max_step, a counted window goes on waiting whatever the time" {
  var smoother = Smoother.new(Options { window: 5, delay: :centered })
  _ = feed(edit smoother, [0.0, 1.0, 2.0])
  expect smoother.advance_to(1000.0).is_empty() and smoother.pending == 2
  expect windows_of(feed(edit smoother, [1000.0])) == [(0.0, 1000.0)]
}

test "a step is measured from the latest sample, and not from a time that was told" {
  var smoother = Smoother.new(Options { window: 3, delay: :centered, max_step: 2.0 })
  expect (feed(edit smoother, [0.0]) + smoother.advance_to(1.5)).is_empty()
  expect windows_of(feed(edit smoother, [3.0])) == [(0.0, 0.0)]
}

test "only declaring a gap lifts the promise, even one made before any sample" {
  var smoother = Smoother.new(Options { window: 3, delay: :immediate })
  expect (smoother.advance_to(5.0) + smoother.advance_to(1.0) + smoother.flush()).is_empty()
  expect smoother.push(4.0, 0.0) fails :out_of_order
  expect times_of(feed(edit smoother, [5.0])) == [5.0]
  expect (smoother.declare_gap() + smoother.advance_to(1.0)).is_empty()
  expect smoother.push(0.5, 0.0) fails :out_of_order
  expect times_of(feed(edit smoother, [1.0])) == [1.0]
}

test "the message for a sample that's out of order covers a time that was told" {
  var smoother = Smoother.new(Options { window: 3, delay: :immediate })
  _ = smoother.advance_to(5.0)
  message = "{smoother.push(4.0, 0.0).size} estimates" catch reason { "{reason}" }
  expect message == "the time is earlier than the previous sample's, or than a time that was told"
}

test "a time that has passed, or isn't finite, changes nothing" {
  var smoother = Smoother.new(Options { window: 3, delay: :centered, max_step: 2.0 })
  _ = feed(edit smoother, [1.0, 2.0])
  before = copy smoother
  expect smoother.advance_to(1.5).is_empty()
  bad = each(F64.nan(), F64.infinity(), -F64.infinity())
  expect smoother.advance_to(bad) fails :time_not_finite
  expect smoother.state() == before.state()
}

test "of several faults in counted options, the first is reported" {
  var options = Options { window: 1, degree: -1, delay: :samples(5), max_step: 0.0, period: 0.0 }
  expect refusal_of(options) == "the degree can't be negative"
  options.degree = 2
  expect refusal_of(options) == "the window must be larger than the degree"
  options.window = 3
  expect refusal_of(options) == "max_step must be a number greater than 0"
  options.max_step = 1.0
  expect refusal_of(options) == "the period must be a finite number greater than 0"
  options.period = 360.0
  expect refusal_of(options) == "the delay must be at least 0 and less than the window"
}

fn refusal_of(options: Options) -> Text {
  _ = Smoother.new(options) catch error { return "{error}" }
  "accepted"
}

test "of several faults in a sample, the first is reported" {
  var smoother = Smoother.new(Options { window: 3, delay: :centered })
  _ = smoother.push(5.0, 0.0)
  (time, expected) =
    each((F64.nan(), "the time isn't a finite number"), (4.0, "the value isn't a finite number"))
  message = "{smoother.push(time, F64.nan()).size} estimates" catch reason { "{reason}" }
  expect message == expected
}

test "with an infinite max_step, even a step too long for an F64 is no gap" {
  var smoother =
    Smoother.new(Options { window: 2, delay: :immediate, degree: 1, max_step: F64.infinity() })
  _ = smoother.push(-1e308, 0.0)
  [found] = smoother.push(1e308, 2e8) else panic("one estimate is due")
  expect found.slope is some(slope) and slope.is_near(1e-300, 1e-314)
  expect found.window_size == 2
}
