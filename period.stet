// Follows readings that wrap around, such as a compass's, and fits them as if they didn't.
//
// A reading is split into its phase and a number of whole periods, and only the phase is kept.
// Whole turns are counted apart from it, and added to the smoothed value last. Adding them to the
// readings instead would cost the fit more digits the longer that the stream ran.
import ./fit { Estimate, Fit, Offset, Sample, distinct_times, is_in_order }

pub type Period { length: F64 }

// The latest reading, once it's moved, is its phase plus this whole number of periods.
pub data Winding { turns: F64 = 0.0 }

pub fn Period.new(length: F64) -> Period {
  require 0.0 < length < F64.infinity()

  Period { length }
}

// What's left of a reading without the nearest whole number of periods. That doesn't round, so even
// a wild reading can't upset the count for those after it.
fn Period.phase(self, reading: F64) -> F64 {
  size = reading.abs()
  rest = if size < @length { size } else { size.floor_mod(@length) }
  nearest = if 2.0 * rest > @length { rest - @length } else { rest }
  if reading < 0.0 { -nearest } else { nearest }
}

// The turn that's made by going the short way from one phase to the next: 1, 0 or -1.
fn Period.turn(self, from: F64, to: F64) -> F64 {
  twice_step = 2.0 * (to - from)
  if twice_step > @length { -1.0 } else if twice_step <= -@length { 1.0 } else { 0.0 }
}

// A first reading that's further from 0 would leave the later values too few digits for their
// phase.
const most_first_turns = 1e12

// Starts counting from a reading. It's taken as it is, or if that's too far out, as if it
// followed 0.
pub fn Period.first_winding(self, reading: F64) -> Winding {
  if reading.abs() > most_first_turns * @length { return @next_winding(Winding {}, 0.0, reading) }
  Winding { turns: (reading / @length - @phase(reading) / @length).round() }
}

// Counts on from one reading to the next.
pub fn Period.next_winding(self, winding: Winding, from: F64, to: F64) -> Winding {
  Winding { turns: winding.turns + @turn(@phase(from), @phase(to)) }
}

// Does what `fit.estimate_alone` does, with the readings moved, and like that is only for claims
// and tests. `latest` is for the window's last sample.
pub fn Period.estimate_alone(
  self,
  window: [Sample],
  at: Int,
  degree: Int,
  latest: Winding,
) -> Estimate {
  require 0 <= at < window.size, degree >= 0

  claim result.is_for(window[at]) and result.describes(window)
  claim if is_in_order(window) and distinct_times(window) <= degree {
    result.slope is none and result.curvature is none
  }

  claim if result.slope is some(slope) { degree >= 1 and slope.is_finite() }
  claim if result.curvature is some(curvature) { degree >= 2 and curvature.is_finite() }
  claim if window.size > degree + 1 { result.scatter is not none }

  @fit(window, degree, latest).estimate(window, at)
}

// The fit through a window's moved readings.
pub fn Period.fit(self, window: [Sample], degree: Int, latest: Winding) -> Fit {
  require not window.is_empty(), degree >= 0

  claim result.size() == window.size

  phases = window.map(sample => @phase(sample.value))
  var turns = List.filled(window.size, latest.turns), so_far = latest.turns
  for i in reverse 1..window.size {
    so_far -= @turn(phases[i - 1], phases[i])
    turns[i - 1] = so_far
  }

  // The fit leaves out the turns that all of the readings have made, so that it loses no digits as
  // they add up. That never makes a reading larger, which could drown or overflow it.
  base = turns.min_by(count => count.abs()) else panic("a window has samples")
  var unit = 1.0, moved = @move(window, phases, turns, base)

  // A few turns of an enormous period overflow, and the fit needs finite readings. A larger unit
  // would cost tiny numbers their digits, so it's only used then.
  if @length > 1e270 and not moved.all(sample => sample.value.is_finite()) {
    unit = F64(1).ldexp(64)
    shrunk = Period { length: @length / unit }
    moved = shrunk.move(window, phases.map(phase => phase / unit), turns, base)
  }

  proof same_times_count_alike(window, moved)
  var found = Fit.new(moved, degree)
  found.offset = Offset { turns: base, period: @length, unit }
  found
}

// Gives each sample its moved reading, less `base` periods. The sum is fused, so that it only
// overflows if the result does.
fn Period.move(self, window: [Sample], phases: [F64], turns: [F64], base: F64) -> List<Sample> {
  require phases.size == window.size, turns.size == window.size

  List.filled_by(window.size, i => Sample {
    time: window[i].time,
    value: (turns[i] - base).mul_add(@length, phases[i]),
  })
}

proof fn same_times_count_alike(a: [Sample], b: [Sample]) {
  require a.size == b.size, every i, sample in a { identical(sample.time, b[i].time) }

  claim distinct_times(a) == distinct_times(b)

  if a.size > 0 { same_times_count_alike(a[..a.size - 1], b[..b.size - 1]) }
}

// The rest of this file defines the words that claims use.

// The count at the last of these samples, which started at the first.
pub spec fn winding_of(run: [Sample], period: Period?) -> Winding {
  known = period else return Winding {}
  if run.is_empty() { return Winding {} }
  if run.size == 1 { return known.first_winding(run[0].value) }

  earlier = run[..run.size - 1]
  known.next_winding(
    winding_of(earlier, period),
    earlier[earlier.size - 1].value,
    run[run.size - 1].value,
  )
}
