// Time windows: examples, and then a comparison with a model.
import ../slopes { BadSample, Estimate, Options, Sample, Smoother, TimeOptions }
import ../fit
import ./helpers { Choices, Small, Step, feed, slopes_of, times_of, windows_of }

// Each estimate's time and value, and its window's start, end and size.
fn fits_of(estimates: [Estimate]) -> List<(F64, F64, F64, F64, Int)> {
  estimates.map(found => {
    (found.time, found.value.round_to(9), found.window_start, found.window_end, found.window_size)
  })
}

test "a time window answers a sample once a time more than ahead after it has come" {
  var smoother = Smoother.timed(TimeOptions { back: 1.0, ahead: 1.0, degree: 0 })
  expect (smoother.push(0.0, 0.0) + smoother.push(1.0, 3.0)).is_empty()
  expect fits_of(smoother.push(1.5, 6.0)) == [(0.0, 1.5, 0.0, 1.0, 2)]
  expect smoother.push(2.0, 3.0).is_empty()
  expect fits_of(smoother.push(4.0, 10.0))
    == [(1.0, 3.0, 0.0, 2.0, 4), (1.5, 4.0, 1.0, 2.0, 3), (2.0, 4.0, 1.0, 2.0, 3)]
  expect fits_of(smoother.flush()) == [(4.0, 10.0, 4.0, 4.0, 1)]
}

test "with an ahead of 0, each sample is answered as it's added" {
  var smoother = Smoother.timed(TimeOptions { back: 0.0, ahead: each(0.0, -0.0), degree: 1 })
  for (time, reading, fitted, slope) in [
    (0.0, 0.0, (0.0, 0.0, 0.0, 0.0, 1), none),
    (0.0, 2.0, (0.0, 1.0, 0.0, 0.0, 2), none),
    (1.0, 5.0, (1.0, 5.0, 0.0, 1.0, 3), some(4.0)),
    (1.0, 7.0, (1.0, 6.0, 0.0, 1.0, 4), some(5.0)),
  ] {
    due = smoother.push(time, reading)
    expect fits_of(due) == [fitted] and slopes_of(due) == [slope]
  }
}

test "a time window stops at a gap, even with fewer times than its least" {
  var smoother =
    Smoother.timed(TimeOptions { back: 10.0, ahead: 10.0, least: 4, degree: 1, max_step: 2.0 })
  expect (smoother.push(0.0, 0.0) + smoother.push(1.0, 1.0)).is_empty()
  before = smoother.push(5.0, 100.0)
  expect times_of(before) == [0.0, 1.0] and slopes_of(before) == [some(1.0), some(1.0)]
  expect smoother.push(6.0, 98.0).is_empty()
  after = smoother.flush()
  expect times_of(after) == [5.0, 6.0] and slopes_of(after) == [some(-2.0), some(-2.0)]
  expect windows_of(after) == [(5.0, 6.0), (5.0, 6.0)]
}

test "telling the time releases a time window's estimates as they fall due" {
  var smoother = Smoother.timed(TimeOptions { back: 2.0, ahead: 1.0, degree: 1 })
  expect (smoother.push(0.0, 0.0) + smoother.push(1.0, 2.0) + smoother.advance_to(1.0)).is_empty()
  first = smoother.advance_to(1.5)
  expect times_of(first) == [0.0] and slopes_of(first) == [some(2.0)]
  expect smoother.advance_to(0.5).is_empty()
  expect smoother.advance_to(F64.nan()) fails :time_not_finite
  expect smoother.push(1.25, 9.0) fails :out_of_order
  expect smoother.push(1.5, 3.0).is_empty()
  rest = smoother.advance_to(3.0)
  expect fits_of(rest) == [(1.0, 2.0, 0.0, 1.5, 3), (1.5, 3.0, 0.0, 1.5, 3)]
  expect slopes_of(rest) == [some(2.0), some(2.0)]
  expect (smoother.declare_gap() + smoother.push(0.0, 0.0)).is_empty() and smoother.pending == 1
}

test "time options that couldn't work are refused, with the one that's wrong" {
  good = TimeOptions { back: 1.0, ahead: 1.0 }
  bad = each(-1.0, F64.infinity(), F64.nan())
  expect Smoother.timed(TimeOptions { ..good, back: bad }) fails :invalid_back
  expect Smoother.timed(TimeOptions { ..good, ahead: bad }) fails :invalid_ahead
  least = each(0, Int.min_value())
  expect Smoother.timed(TimeOptions { ..good, least }) fails :least_too_small
  expect Smoother.timed(TimeOptions { ..good, degree: -1 }) fails :negative_degree
  max_step = each(0.0, F64.nan())
  expect Smoother.timed(TimeOptions { ..good, max_step }) fails :max_step_not_positive
}

test "of several faults in time options, the first is reported" {
  var options = TimeOptions {
    degree: -1,
    back: -1.0,
    ahead: -1.0,
    least: 0,
    max_step: 0.0,
    period: 0.0,
  }

  expect refusal_of(options) == "the degree can't be negative"
  options.degree = 1
  expect refusal_of(options) == "back must be a finite number that's at least 0"
  options.back = 1.0
  expect refusal_of(options) == "ahead must be a finite number that's at least 0"
  options.ahead = 1.0
  expect refusal_of(options) == "least must be at least 1"
  options.least = 1
  expect refusal_of(options) == "max_step must be a number greater than 0"
  options.max_step = 1.0
  expect refusal_of(options) == "the period must be a finite number greater than 0"
  options.period = 1.0
  expect refusal_of(options) == "accepted"
}

fn refusal_of(options: TimeOptions) -> Text {
  _ = Smoother.timed(options) catch error { return "{error}" }
  "accepted"
}

test "a time window may have a degree or a least that no stream could reach" {
  (degree, least) = each<(Int, Int?)>((Int.max_value(), none), (3, some(Int.max_value())))
  var smoother = Smoother.timed(TimeOptions { back: 0.0, ahead: 0.0, degree, least })
  estimates = feed(edit smoother, [1.0, 2.0, 3.0])
  expect windows_of(estimates) == [(1.0, 1.0), (1.0, 2.0), (1.0, 3.0)]
  expect estimates.all(found => found.slope is none)
}

test "back and ahead are compared with differences of times, with no slack" {
  // 0.4 - 0.3 is a little over 0.1, though 0.3 + 0.1 is 0.4.
  var smoother = Smoother.timed(TimeOptions { back: 0.1, ahead: 0.1, degree: 0 })
  expect windows_of(feed(edit smoother, [0.3, 0.4]) + smoother.flush()) == [(0.3, 0.3), (0.4, 0.4)]

  // A difference that's too large for an F64 is out of any reach.
  widest = F64.max_value()
  smoother = Smoother.timed(TimeOptions { back: widest, ahead: widest, degree: 0 })
  estimates = smoother.push(-1e308, 0.0) + smoother.push(1e308, 0.0) + smoother.flush()
  expect windows_of(estimates) == [(-1e308, -1e308), (1e308, 1e308)]
}

test "a time window keeps only the samples that an estimate may need" {
  var smoother = Smoother.timed(TimeOptions { back: 3.0, ahead: 2.0, degree: 1, max_step: 50.0 })
  for i in 0..100 {
    _ = smoother.push(F64(i), 0.0)
    expect smoother.window.size() == min(i + 1, 6)
  }

  _ = smoother.flush()
  expect smoother.window.samples().map(sample => sample.time) == [96.0, 97.0, 98.0, 99.0]
  _ = smoother.advance_to(120.0)
  expect smoother.window.samples().map(sample => sample.time) == [98.0, 99.0]
  _ = smoother.advance_to(150.0)
  expect smoother.window.size() == 0
}

test "a sparse series takes in earlier times, until it has its least" {
  samples = [0.0, 2.0, 4.0, 6.0].map(time => Sample { time, value: time * time })
  options = TimeOptions { back: 0.5, ahead: 0.5 }
  estimates = slopes.smooth_timed(samples, options)
  expect windows_of(estimates) == [(0.0, 0.0), (0.0, 2.0), (0.0, 4.0), (2.0, 6.0)]
  expect estimates.map(found => found.window_size) == [1, 2, 3, 3]
  expect slopes_of(estimates) == [none, none, some(8.0), some(12.0)]
  expect estimates[2..].all(found => found.curvature is some(number) and number.is_near(2.0, 1e-12))

  alone = slopes.smooth_timed(samples, TimeOptions { ..options, least: 1 })
  expect alone.map(found => found.window_size) == [1, 1, 1, 1]
  expect alone.all(found => found.slope is none)
}

test "a series for a time window is refused for bad options or a bad sample" {
  samples = [0.0, 2.0, 1.0].map(time => Sample { time, value: 0.0 })
  expect slopes.smooth_timed(samples, TimeOptions { back: -1.0, ahead: 1.0 }) fails :invalid_back
  options = TimeOptions { back: 1.0, ahead: 1.0 }
  expect slopes.smooth_timed(samples, options) fails BadSample { index: 2, reason: :out_of_order }
  expect slopes.smooth_timed([], options).is_empty()
}

// With tenths, differences of times fall on either side of a length by rounding.
table Unit | tick: F64 {
  wholes   | 1.0
  tenths   | 0.1
}

// Options whose lengths are whole ticks. A `max_step` of 0 is left out.
fn Unit.options(self, choices: Choices, max_step: Small) -> TimeOptions {
  choices.timed(if max_step > 0 { F64(max_step) * @tick } else { none }, @tick)
}

// This follows README.md's rules word for word. Each sample since the last gap is kept, and so is
// the count of those that have been answered.
data Model { options: TimeOptions, run: List<Sample> = [], answered: Int = 0 }

fn Model.answer_next(edit self) -> Estimate {
  time = @run[@answered].time
  var times = @run.map(sample => sample.time)
  times.dedup()
  var fitted =
    times.filter(other => time - other <= @options.back and other - time <= @options.ahead)
  for earlier in reverse times {
    if earlier < fitted[0] and fitted.size < (@options.least else @options.degree + 1) {
      fitted.insert(0, earlier)
    }
  }

  window = @run.filter(sample => fitted.has(sample.time))
  at = @run[..@answered].count(sample => fitted.has(sample.time))
  @answered += 1
  fit.estimate_alone(window, at, @options.degree)
}

fn Model.flush(edit self) -> List<Estimate> {
  List.filled_by(@run.size - @answered, _ => @answer_next())
}

fn Model.end_run(edit self) -> List<Estimate> {
  estimates = @flush()
  @run = []
  @answered = 0
  estimates
}

fn Model.tell(edit self, time: F64) -> List<Estimate> {
  if @options.max_step is some(longest)
      and @run.last() is some(last)
      and time - last.time > longest {
    return @end_run()
  }

  due = @run[@answered..].count(sample => time - sample.time > @options.ahead)
  List.filled_by(due, _ => @answer_next())
}

fn Model.push(edit self, sample: Sample) -> List<Estimate> {
  due = @tell(sample.time)
  @run.push(sample)
  if @options.ahead == 0.0 { due + @flush() } else { due }
}

test "a time window agrees with the model" (
  steps: List<Step>,
  choices: Choices,
  max_step: Small,
  unit: Unit,
) {
  options = unit.options(choices, max_step)
  var smoother = Smoother.timed(options), model = Model { options }
  var ticks = -7, has_time = false
  for i, step in steps {
    if step is :sample(later, _) | :tell(later) {
      ticks += later
      has_time = true
    }

    time = F64(ticks) * unit.tick
    match step {
      :sample(_, _) => {
        sample = Sample { time, value: F64(i * i % 17) }
        expect smoother.push(sample.time, sample.value) == model.push(sample)
      }
      :tell(_) => expect smoother.advance_to(time) == model.tell(time)
      :tell_past => if has_time { expect smoother.advance_to(time - 0.05).is_empty() }
      :late_sample(_) => if has_time { expect smoother.push(time - 0.05, 0.0) fails :out_of_order }
      :bad_value => expect smoother.push(time + 9.0, F64.nan()) fails :value_not_finite
      :flush => expect smoother.flush() == model.flush()
      :gap => {
        expect smoother.declare_gap() == model.end_run()
        ticks = -7  // The clock starts again.
        has_time = false
      }
    }

    expect smoother.pending == model.run.size - model.answered
  }

  expect smoother.flush() == model.flush()
}

test "a series gets what adding each sample and then flushing gives" (
  steps: List<Small>,
  choices: Choices,
  max_step: Small,
  unit: Unit,
) {
  options = unit.options(choices, max_step)
  var model = Model { options }, expected = List<Estimate>()
  var samples = List<Sample>(), ticks = 0
  for i, later in steps {
    ticks += later
    sample = Sample { time: F64(ticks) * unit.tick, value: F64(i * i % 17) }
    samples.push(sample)
    expected.append(model.push(sample))
  }

  expect slopes.smooth_timed(samples, options) == expected + model.flush()
}

test "telling the time never changes an estimate, in either kind of window" (
  steps: List<Step>,
  choices: Choices,
  max_step: Small,
  unit: Unit,
  is_counted: Bool,
) {
  options = unit.options(choices, max_step)
  var told = if is_counted {
    Smoother.new(Options { window: 6, delay: :samples(choices.ahead), max_step: options.max_step })
  } else {
    Smoother.timed(options)
  }

  var untold = copy told, early = List<Estimate>(), late = List<Estimate>(), ticks = 0
  for i, step in steps {
    if step is :sample(later, _) | :tell(later) { ticks += later }
    time = F64(ticks) * unit.tick
    match step {
      :sample(_, _) => {
        early.append(told.push(time, F64(i * i % 17)))
        late.append(untold.push(time, F64(i * i % 17)))
      }
      :flush => {
        early.append(told.flush())
        late.append(untold.flush())
      }
      :gap => {
        early.append(told.declare_gap())
        late.append(untold.declare_gap())
      }
      :tell(_) => early.append(told.advance_to(time))
      :tell_past => early.append(told.advance_to(time - 1.0))
      :late_sample(_) | :bad_value => {}
    }

    expect early.size >= late.size
  }

  expect early + told.flush() == late + untold.flush()
}
