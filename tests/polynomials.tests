// Feeds polynomials through the calls that a user has, at fractional and repeated times. Each gap
// brings a new polynomial, so a fit that spanned one would get the wrong numbers too.
import random
import slopes { Estimate, Options, Sample, Smoother, TimeOptions }
import ./helpers { Small }
import ./textbook { differentiate, evaluate, exact_filter, powers_of, ratio, total, whole }

// The unit of time, and what the clock says at first.
table Timing   | tick: F64 | epoch: F64 {
  seconds      | 1.0       | -2.3
  since_1970   | 0.01      | 1.8e9
  microseconds | 1.0e-6    | 0.0
  days         | 8.64e4    | 0.1
}

// The samples between two gaps, which lie on a polynomial in the time since `origin`.
data Run { origin: F64, coefficients: List<F64>, samples: List<Sample> = [], answered: Int = 0 }

fn Run.draw(edit rng: random.Rng, timing: Timing, origin: F64, degree: Small) -> Run {
  coefficients = List.filled_by(degree + 1, k => rng.normal() / timing.tick.powi(k))
  Run { origin, coefficients }
}

fn Run.last_time(self) -> F64 { @samples.last()?.time else @origin }

// Takes a reading at the same time as the last, just after it, or up to two ticks later.
fn Run.read(edit self, edit rng: random.Rng, timing: Timing) -> Sample {
  ticks = [0.0, 0.001, 0.1, 1.0 / 3.0, 0.01 + 1.99 * rng.float()][min(rng.below(7), 4)]
  time = @last_time() + ticks * timing.tick
  sample = Sample { time, value: evaluate(@coefficients, time - @origin) }
  @samples.push(sample)
  sample
}

// Checks the estimates of the next samples, which were fitted to the window that ends at `end`.
fn Run.expect_reproduced(edit self, estimates: [Estimate], end: Int, options: Options) {
  window = @samples[max(end - options.window, 0)..end]
  for found in estimates {
    expect Sample { time: found.time, value: found.raw } == @samples[@answered]
    expect (found.window_start, found.window_end) == (window[0].time, window[window.size - 1].time)
    expect found.window_size == window.size
    @expect_numbers(found, window, options.degree)
    @answered += 1
  }
}

// Each result is as near as it would be if every reading had moved by one part in 10^14 of the
// polynomial's terms, which were rounded as the readings were worked out.
fn Run.expect_numbers(self, found: Estimate, window: [Sample], degree: Int) {
  term_count = min(degree + 1, Set.of(window.map(sample => (sample.time + 0.0).bits())).size)
  nudge = 1e-14 * evaluate(@coefficients.map(c => c.abs()), found.window_end - @origin)
  gains = noise_gains(window, found.time, term_count)
  var derivative = copy @coefficients
  for k, result in [some(found.value), found.slope, found.curvature] {
    expect (result is not none) == (k == 0 or k <= degree < term_count)
    if result is some(number) {
      expect number.is_near(evaluate(derivative, found.time - @origin), nudge * gains[k])
    }

    derivative = differentiate(derivative)
  }

  expect (found.scatter is not none) == (window.size > term_count)
  if found.scatter is some(scatter) { expect scatter <= nudge }
}

// How far the exact fit's value and its rates could move, if each reading moved by 1.
fn noise_gains(window: [Sample], time: F64, term_count: Size) -> List<F64> {
  // In units of 2^-shift, every time is a whole number.
  shift = window.map(sample => 53 - sample.time.frexp().1).max() else panic("a window has samples")
  offsets = window.map(sample => whole(sample.time.ldexp(shift)).sub(whole(time.ldexp(shift))))
  filter = exact_filter(powers_of(offsets, term_count))
  List.filled_by(min(term_count, 3), k => {
    gain = ratio(total(filter.weights[k].map(weight => weight.abs())), filter.denominator)
    [1.0, 1.0, 2.0][k] * gain.ldexp(k * shift)
  })
}

fn draw_options(edit rng: random.Rng, timing: Timing, degree: Small) -> (Options, Int) {
  window = degree + 1 + rng.below(6)
  wait = rng.below(window)
  (Options { window, degree, delay: :samples(wait), max_step: 2.5 * timing.tick }, wait)
}

test "a Smoother reproduces polynomials, through flushes and gaps" (
  seed: u32,
  timing: Timing,
  degree: Small,
) {
  var rng = random.new(seed)
  (options, _) = draw_options(edit rng, timing, degree)
  var smoother = Smoother.new(options), run = Run.draw(edit rng, timing, timing.epoch, degree)
  for _ in 0..30 {
    event = rng.below(30)
    if event == 0 {
      run.expect_reproduced(smoother.declare_gap(), run.samples.size, options)
      expect run.answered == run.samples.size
      run = Run.draw(edit rng, timing, timing.epoch, degree)  // The clock starts again.
    } else if event == 1 {
      var next = Run.draw(edit rng, timing, run.last_time() + 3.0 * timing.tick, degree)
      sample = next.read(edit rng, timing)
      due = smoother.push(sample.time, sample.value)
      released = run.samples.size - run.answered
      run.expect_reproduced(due[..released], run.samples.size, options)
      next.expect_reproduced(due[released..], 1, options)
      run = next
    } else if event < 5 {
      run.expect_reproduced(smoother.flush(), run.samples.size, options)
      expect run.answered == run.samples.size
    } else {
      sample = run.read(edit rng, timing)
      run.expect_reproduced(smoother.push(sample.time, sample.value), run.samples.size, options)
    }
  }

  run.expect_reproduced(smoother.flush(), run.samples.size, options)
  expect run.answered == run.samples.size
}

fn draw_two_runs(edit rng: random.Rng, timing: Timing, degree: Small) -> List<Run> {
  var origin = timing.epoch
  List.filled_by(2, _ => {
    var run = Run.draw(edit rng, timing, origin, degree)
    for _ in 0..1 + rng.below(16) { _ = run.read(edit rng, timing) }
    origin = run.last_time() + 3.0 * timing.tick
    run
  })
}

test "a series reproduces a different polynomial on each side of a gap" (
  seed: u32,
  timing: Timing,
  degree: Small,
) {
  var rng = random.new(seed)
  (options, wait) = draw_options(edit rng, timing, degree)
  var runs = draw_two_runs(edit rng, timing, degree)
  estimates = slopes.smooth(runs.flat_map(run => run.samples), options)
  var at = 0
  for edit run in runs {
    for i in 0..run.samples.size {
      run.expect_reproduced([estimates[at]], min(i + 1 + wait, run.samples.size), options)
      at += 1
    }
  }

  expect at == estimates.size
}

test "a time window reproduces a different polynomial on each side of a gap" (
  seed: u32,
  timing: Timing,
  degree: Small,
) {
  var rng = random.new(seed)
  runs = draw_two_runs(edit rng, timing, degree)
  back = 3.0 * timing.tick * rng.float()
  ahead = timing.tick * (0.0001 + 2.0 * rng.float())
  options = TimeOptions { back, ahead, degree, max_step: 2.5 * timing.tick }
  estimates = slopes.smooth_timed(runs.flat_map(run => run.samples), options)
  var at = 0
  for run in runs {
    for i, sample in run.samples {
      found = estimates[at]
      window = run.samples.filter(other => found.window_start <= other.time <= found.window_end)
      expect found.time == sample.time and found.window_size == window.size
      run.expect_numbers(found, window, degree)

      // However sparse the samples, there's a slope as soon as the run has had enough times.
      times = Set.of(run.samples[..=i].map(other => (other.time + 0.0).bits()))
      if 1 <= degree < times.size { expect found.slope is not none }
      at += 1
    }
  }

  expect at == estimates.size
}

// The readings of a sensor that wraps, though its first is the true one. These remainders don't
// round, so the fit is held to the same accuracy as without a period.
fn Run.wrapped(self, period: F64) -> List<Sample> {
  List.filled_by(@samples.size, i => {
    Sample { time, value } = @samples[i]
    Sample {
      time,
      value: if i == 0 { value } else { value.abs().floor_mod(period).copysign(value) },
    }
  })
}

fn Run.largest_move(self) -> F64 {
  moves = List.filled_by(@samples.size - 1, i => (@samples[i + 1].value - @samples[i].value).abs())
  moves.max() else panic("a run has two samples")
}

test "a polynomial is reproduced from readings that wrap, in either kind of window" (
  seed: u32,
  timing: Timing,
  degree: Small,
  is_counted: Bool,
) {
  var rng = random.new(seed)
  (counted, wait) = draw_options(edit rng, timing, degree)
  var run = Run.draw(edit rng, timing, timing.epoch, degree)
  for _ in 0..24 { _ = run.read(edit rng, timing) }

  period = 2.001 * run.largest_move() + 0.001 * (1.0 + rng.float())
  readings = run.wrapped(period)
  estimates = if is_counted {
    slopes.smooth(readings, Options { ..counted, period })
  } else {
    (back, ahead) = (3.0 * timing.tick * rng.float(), timing.tick * (0.0001 + 2.0 * rng.float()))
    slopes.smooth_timed(readings, TimeOptions { back, ahead, degree, period })
  }

  expect estimates.size == readings.size
  for i, found in estimates {
    expect found.raw == readings[i].value
    end = if is_counted {
      min(i + 1 + wait, readings.size)
    } else {
      readings.count(other => other.time <= found.window_end)
    }

    run.expect_numbers(found, run.samples[end - found.window_size..end], degree)
  }
}
