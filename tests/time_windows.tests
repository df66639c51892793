// Compares a time window with a model that keeps every sample, and follows the rules word for word.
import ../slopes { Estimate, Options, Sample, Smoother, TimeOptions }
import ../fit
import ./helpers { Choices, Small, Step }

// With tenths, differences of times fall on either side of a length by rounding.
table Unit | tick: F64 {
  wholes   | 1.0
  tenths   | 0.1
}

// Options whose lengths are whole ticks. A `max_step` of 0 is left out.
fn Unit.options(self, choices: Choices, max_step: Small) -> TimeOptions {
  choices.timed(if max_step > 0 { F64(max_step) * @tick } else { none }, @tick)
}

// Each sample since the last gap is kept, and so is the count of those that have been answered.
data Model { options: TimeOptions, run: List<Sample> = [], answered: Int = 0 }

fn Model.answer_next(edit self) -> Estimate {
  time = @run[@answered].time
  var times = @run.map(sample => sample.time)
  times.dedup()
  var fitted =
    times.filter(other => time - other <= @options.back and other - time <= @options.ahead)
  for earlier in reverse times {
    if earlier < fitted[0] and fitted.size < (@options.least else @options.degree + 1) {
      fitted.insert(0, earlier)
    }
  }

  window = @run.filter(sample => fitted.has(sample.time))
  at = @run[..@answered].count(sample => fitted.has(sample.time))
  @answered += 1
  fit.estimate_alone(window, at, @options.degree)
}

fn Model.flush(edit self) -> List<Estimate> {
  List.filled_by(@run.size - @answered, _ => @answer_next())
}

fn Model.end_run(edit self) -> List<Estimate> {
  estimates = @flush()
  @run = []
  @answered = 0
  estimates
}

fn Model.tell(edit self, time: F64) -> List<Estimate> {
  if @options.max_step is some(longest)
      and @run.last() is some(last)
      and time - last.time > longest {
    return @end_run()
  }

  due = @run[@answered..].count(sample => time - sample.time > @options.ahead)
  List.filled_by(due, _ => @answer_next())
}

fn Model.push(edit self, sample: Sample) -> List<Estimate> {
  due = @tell(sample.time)
  @run.push(sample)
  if @options.ahead == 0.0 { due + @flush() } else { due }
}

test "a time window agrees with the model" (
  steps: List<Step>,
  choices: Choices,
  max_step: Small,
  unit: Unit,
) {
  options = unit.options(choices, max_step)
  var smoother = Smoother.timed(options), model = Model { options }
  var ticks = -7, has_time = false
  for i, step in steps {
    if step is :sample(later, _) | :tell(later) {
      ticks += later
      has_time = true
    }

    time = F64(ticks) * unit.tick
    match step {
      :sample(_, _) => {
        sample = Sample { time, value: F64(i * i % 17) }
        expect smoother.push(sample.time, sample.value) == model.push(sample)
      }
      :tell(_) => expect smoother.advance_to(time) == model.tell(time)
      :tell_past => if has_time { expect smoother.advance_to(time - 0.05).is_empty() }
      :late_sample(_) => if has_time { expect smoother.push(time - 0.05, 0.0) fails :out_of_order }
      :bad_value => expect smoother.push(time + 9.0, F64.nan()) fails :value_not_finite
      :flush => expect smoother.flush() == model.flush()
      :gap => {
        expect smoother.declare_gap() == model.end_run()
        ticks = -7  // The clock starts again.
        has_time = false
      }
    }

    expect smoother.pending == model.run.size - model.answered
  }

  expect smoother.flush() == model.flush()
}

test "a series gets what adding each sample and then flushing gives" (
  steps: List<Small>,
  choices: Choices,
  max_step: Small,
  unit: Unit,
) {
  options = unit.options(choices, max_step)
  var model = Model { options }, expected = List<Estimate>()
  var samples = List<Sample>(), ticks = 0
  for i, later in steps {
    ticks += later
    sample = Sample { time: F64(ticks) * unit.tick, value: F64(i * i % 17) }
    samples.push(sample)
    expected.append(model.push(sample))
  }

  expect slopes.smooth_timed(samples, options) == expected + model.flush()
}

test "telling the time never changes an estimate, in either kind of window" (
  steps: List<Step>,
  choices: Choices,
  max_step: Small,
  unit: Unit,
  is_counted: Bool,
) {
  options = unit.options(choices, max_step)
  var told = if is_counted {
    Smoother.new(Options { window: 6, delay: :samples(choices.ahead), max_step: options.max_step })
  } else {
    Smoother.timed(options)
  }

  var untold = copy told, early = List<Estimate>(), late = List<Estimate>(), ticks = 0
  for i, step in steps {
    if step is :sample(later, _) | :tell(later) { ticks += later }
    time = F64(ticks) * unit.tick
    match step {
      :sample(_, _) => {
        early.append(told.push(time, F64(i * i % 17)))
        late.append(untold.push(time, F64(i * i % 17)))
      }
      :flush => {
        early.append(told.flush())
        late.append(untold.flush())
      }
      :gap => {
        early.append(told.declare_gap())
        late.append(untold.declare_gap())
      }
      :tell(_) => early.append(told.advance_to(time))
      :tell_past => early.append(told.advance_to(time - 1.0))
      :late_sample(_) | :bad_value => {}
    }

    expect early.size >= late.size
  }

  expect early + told.flush() == late + untold.flush()
}

test "of several faults in time options, the first is reported" {
  var options = TimeOptions {
    degree: -1,
    back: -1.0,
    ahead: -1.0,
    least: 0,
    max_step: 0.0,
    period: 0.0,
  }

  expect refusal_of(options) == "the degree can't be negative"
  options.degree = 1
  expect refusal_of(options) == "back must be a finite number that's at least 0"
  options.back = 1.0
  expect refusal_of(options) == "ahead must be a finite number that's at least 0"
  options.ahead = 1.0
  expect refusal_of(options) == "least must be at least 1"
  options.least = 1
  expect refusal_of(options) == "max_step must be a number greater than 0"
  options.max_step = 1.0
  expect refusal_of(options) == "the period must be a finite number greater than 0"
  options.period = 1.0
  expect refusal_of(options) == "accepted"
}

fn refusal_of(options: TimeOptions) -> Text {
  _ = Smoother.timed(options) catch error { return "{error}" }
  "accepted"
}
