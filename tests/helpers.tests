// What the tests share: ways to make samples and to read estimates, and the calls and options that
// are generated.
import ../slopes { Estimate, Options, Sample, Smoother, TimeOptions }

pub fn samples_at(points: [(F64, F64)]) -> List<Sample> {
  points.map(((time, value)) => Sample { time, value })
}

// A sample for each reading, a second apart.
pub fn each_second(readings: [F64]) -> List<Sample> {
  List.filled_by(readings.size, i => Sample { time: F64(i), value: readings[i] })
}

// Pushes a reading of the parabola t * t at each time.
pub fn feed(edit smoother: Smoother, times: [F64]) -> List<Estimate> {
  var estimates = List<Estimate>()
  for time in times { estimates.append(smoother.push(time, time * time)) }
  estimates
}

pub fn times_of(estimates: [Estimate]) -> List<F64> { estimates.map(estimate => estimate.time) }

pub fn windows_of(estimates: [Estimate]) -> List<(F64, F64)> {
  estimates.map(estimate => (estimate.window_start, estimate.window_end))
}

pub fn slopes_of(estimates: [Estimate]) -> List<F64?> {
  estimates.map(estimate => estimate.slope.map(slope => slope.round_to(9)))
}

pub type Small = Int where 0 <= it <= 5

// One call on a Smoother. A sample comes, or the time is told, so many ticks after the time before.
// A test may make its reading from the i8.
pub type Step =
  | sample(Small, i8)
  | tell(Small)
  | tell_past
  | late_sample(i8)
  | bad_value
  | flush
  | gap

// The sizes for either kind of window.
pub data Choices { back: Small, ahead: Small, least: Small, degree: Small }

// The window has `back` samples more than its degree and its delay need.
pub fn Choices.counted(self, max_step: F64?) -> Options {
  window = max(@degree, @ahead) + 1 + @back
  Options { window, delay: :samples(@ahead), degree: @degree, max_step }
}

// A `least` of 0 is left out.
pub fn Choices.timed(self, max_step: F64?, tick: F64 = 1.0) -> TimeOptions {
  TimeOptions {
    back: F64(@back) * tick,
    ahead: F64(@ahead) * tick,
    least: if @least > 0 { @least } else { none },
    degree: @degree,
    max_step,
  }
}
