// What the tests share: ways to make samples, and the calls and options that are generated.
import ../slopes { Options, Sample, TimeOptions }

pub fn samples_at(points: [(F64, F64)]) -> List<Sample> {
  points.map(((time, value)) => Sample { time, value })
}

// A sample for each reading, a second apart.
pub fn each_second(readings: [F64]) -> List<Sample> {
  List.filled_by(readings.size, i => Sample { time: F64(i), value: readings[i] })
}

pub type Small = Int where 0 <= it <= 5

// One call on a Smoother. A sample comes, or the time is told, so many ticks after the time before.
// A test may make its reading from the i8.
pub type Step =
  | sample(Small, i8)
  | tell(Small)
  | tell_past
  | late_sample(i8)
  | bad_value
  | flush
  | gap

// The sizes for either kind of window.
pub data Choices { back: Small, ahead: Small, least: Small, degree: Small }

// The window has `back` samples more than its degree and its delay need.
pub fn Choices.counted(self, max_step: F64?) -> Options {
  window = max(@degree, @ahead) + 1 + @back
  Options { window, delay: :samples(@ahead), degree: @degree, max_step }
}

// A `least` of 0 is left out.
pub fn Choices.timed(self, max_step: F64?, tick: F64 = 1.0) -> TimeOptions {
  TimeOptions {
    back: F64(@back) * tick,
    ahead: F64(@ahead) * tick,
    least: if @least > 0 { @least } else { none },
    degree: @degree,
    max_step,
  }
}
