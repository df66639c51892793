// Compares a Smoother with a model that keeps every sample, and checks that smoothing is
// worthwhile.
import random
import ../slopes { Delay, Estimate, Options, Sample, Smoother }
import ../fit
import ./helpers { Choices, Small, Step }

// Each sample since the last gap is kept, and so is the count of those that have been answered.
data Model { window: Int, delay: Int, degree: Int, run: List<Sample> = [], answered: Int = 0 }

// Answers each sample that has at least `wait` later ones, from the latest samples.
fn Model.answer(edit self, wait: Int) -> List<Estimate> {
  start = max(@run.size - @window, 0)
  var estimates = List<Estimate>()
  while @answered + wait < @run.size {
    estimates.push(fit.estimate_alone(@run[start..], @answered - start, @degree))
    @answered += 1
  }

  estimates
}

fn Model.end_run(edit self) -> List<Estimate> {
  estimates = @answer(0)
  @run = []
  @answered = 0
  estimates
}

// Ends the run if no sample at this time or later could belong to it.
fn Model.end_run_before(edit self, time: F64, max_step: F64?) -> List<Estimate> {
  is_over = max_step is some(longest) and @run.last() is some(last) and time - last.time > longest
  if is_over { @end_run() } else { [] }
}

test "a Smoother agrees with the model" (steps: List<Step>, choices: Choices, has_max_step: Bool) {
  max_step = if has_max_step { some(3.0) } else { none }
  (options, delay) = (choices.counted(max_step), choices.ahead)
  var smoother = Smoother.new(options)
  var model = Model { window: options.window, delay, degree: choices.degree }, time = 0.0
  for i, step in steps {
    match step {
      :sample(later, _) => {
        time += F64(later)
        sample = Sample { time, value: F64(i * i % 17) }
        released = model.end_run_before(time, max_step)
        model.run.push(sample)
        expect smoother.push(sample.time, sample.value) == released + model.answer(delay)
      }
      :tell(later) => {
        time += F64(later)
        expect smoother.advance_to(time) == model.end_run_before(time, max_step)
        expect smoother.push(time - 0.5, 0.0) fails :out_of_order
      }
      :tell_past => if not model.run.is_empty() {
        expect smoother.advance_to(time - 0.5).is_empty()
      }
      :late_sample(_) => if not model.run.is_empty() {
        expect smoother.push(time - 0.5, 0.0) fails :out_of_order
      }
      :bad_value => expect smoother.push(time + 9.0, F64.nan()) fails :value_not_finite
      :flush => expect smoother.flush() == model.answer(0)
      :gap => expect smoother.declare_gap() == model.end_run()
    }

    expect smoother.pending == model.run.size - model.answered
  }

  expect smoother.flush() == model.answer(0)
}

test "a series is smoothed as if its parts between gaps had been smoothed apart" (
  before: List<(Small, i16)>,
  after: List<(Small, i16)>,
  delay: Small,
) {
  options = Options { window: max(5, delay + 1), delay: :samples(delay), max_step: 4.0 }
  first = samples_by_steps(0.0, before)
  second = samples_by_steps(F64(before.sum(point => point.0)) + 4.5, after)
  expect slopes.smooth(first + second, options)
    == slopes.smooth(first, options) + slopes.smooth(second, options)
}

// Each point is a step on from the time before, and a reading.
fn samples_by_steps(start: F64, points: [(Small, i16)]) -> List<Sample> {
  var time = start
  points.map(((step, value)) => {
    time += F64(step)
    Sample { time, value: F64(value) }
  })
}

const noise = 0.01

// A sine wave, read about 50 times a second.
fn noisy_wave() -> List<Sample> {
  var rng = random.new(7), time = 0.0
  List.filled_by(2000, _ => {
    time += 0.01 + 0.02 * rng.float()
    Sample { time, value: time.sin() + noise * rng.normal() }
  })
}

fn root_mean_square(numbers: [F64]) -> F64 { (numbers.sum(x => x * x) / F64(numbers.size)).sqrt() }

fn slope_error(window: Int, degree: Int, delay: Delay) -> F64 {
  estimates = slopes.smooth(noisy_wave(), Options { window, degree, delay })
  root_mean_square(estimates[window..].map(found => {
    (found.slope else panic("the window is full")) - found.time.cos()
  }))
}

test "a fit beats subtracting neighbors, and waiting beats answering at once" {
  subtracted = slope_error(2, 1, :immediate)
  immediate = slope_error(21, 2, :immediate)
  expect immediate < subtracted / 5.0
  expect slope_error(21, 2, :centered) < immediate / 2.0
}

test "the scatter measures the noise" {
  estimates = slopes.smooth(noisy_wave(), Options { window: 9, delay: :centered })
  expect root_mean_square(estimates.filter_map(found => found.scatter)).is_near(noise, noise / 20.0)
}
