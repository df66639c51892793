// Follows readings that wrap around, such as a compass's, and fits them as if they didn't.
//
// A moved reading is its phase plus a whole number of turns. The window keeps the readings as they
// were given, and the smoother keeps the turns of the latest one. Each fit works out the rest from
// those. Turns that the whole window has made are left out of the fit, and added to the smoothed
// value last, or the fit would lose more digits the longer that the stream ran.
import ./fit { Estimate, Fit, Offset, Sample, distinct_times, is_in_order }

pub type Period { length: F64 }

// The latest reading, once it's moved, is its phase plus this whole number of periods.
pub data Winding { turns: F64 = 0.0 }

pub fn Period.new(length: F64) -> Period {
  require 0.0 < length < F64.infinity()

  Period { length }
}

// What's left of a reading without the nearest whole number of periods. That doesn't round, so even
// a wild reading can't upset the count for those after it.
fn Period.phase(self, reading: F64) -> F64 {
  size = reading.abs()
  rest = if size < @length { size } else { size.floor_mod(@length) }
  nearest = if 2.0 * rest > @length { rest - @length } else { rest }
  if reading < 0.0 { -nearest } else { nearest }
}

// The turn that's made by going the short way from one phase to the next: 1, 0 or -1.
fn Period.turn(self, from: F64, to: F64) -> F64 {
  twice_step = 2.0 * (to - from)
  if twice_step > @length { -1.0 } else if twice_step <= -@length { 1.0 } else { 0.0 }
}

// A first reading that's further from 0 would leave the later values too few digits for their
// phase.
const most_first_turns = 1e12

// Starts counting from a reading. It's taken as it is, or if that's too far out, as if it
// followed 0.
pub fn Period.first_winding(self, reading: F64) -> Winding {
  if reading.abs() > most_first_turns * @length { return @next_winding(Winding {}, 0.0, reading) }
  Winding { turns: (reading / @length - @phase(reading) / @length).round() }
}

// Counts on from one reading to the next.
pub fn Period.next_winding(self, winding: Winding, from: F64, to: F64) -> Winding {
  Winding { turns: winding.turns + @turn(@phase(from), @phase(to)) }
}

// Does what `fit.estimate_alone` does, with the readings moved, and like that is only for claims
// and tests. `latest` is for the window's last sample.
pub fn Period.estimate_alone(
  self,
  window: [Sample],
  at: Int,
  degree: Int,
  latest: Winding,
) -> Estimate {
  require 0 <= at < window.size, degree >= 0

  claim result.is_for(window[at]) and result.describes(window)
  claim if is_in_order(window) and distinct_times(window) <= degree {
    result.slope is none and result.curvature is none
  }

  claim if result.slope is some(slope) { degree >= 1 and slope.is_finite() }
  claim if result.curvature is some(curvature) { degree >= 2 and curvature.is_finite() }
  claim if window.size > degree + 1 { result.scatter is not none }

  @fit(window, degree, latest).estimate(window, at)
}

// The fit through a window's moved readings. `latest` is for its last sample.
pub fn Period.fit(self, window: [Sample], degree: Int, latest: Winding) -> Fit {
  require not window.is_empty(), degree >= 0

  claim result.size() == window.size

  phases = window.map(sample => @phase(sample.value))
  turns = @count_turns(phases, latest)
  base = shared_turns(turns)
  offset = Offset { turns: base, period: @length, unit: @unit_for(phases, turns, base) }
  Fit.through(window, move(phases, turns, offset), degree, offset)
}

// The turns that each reading has made, counted backward from the last one's.
fn Period.count_turns(self, phases: [F64], latest: Winding) -> List<F64> {
  claim result.size == phases.size

  var turns = List.filled(phases.size, latest.turns), so_far = latest.turns
  for i in reverse 1..phases.size {
    so_far -= @turn(phases[i - 1], phases[i])
    turns[i - 1] = so_far
  }

  turns
}

// The turns that all of the readings have made, which is the count that's nearest to 0. Leaving out
// any more could make a reading larger, and so drown or overflow it.
fn shared_turns(turns: [F64]) -> F64 {
  require not turns.is_empty()

  turns.min_by(count => count.abs()) else panic("a window has samples")
}

// Makes the phases into the readings to fit, in the same list.
fn move(take phases: List<F64>, turns: [F64], offset: Offset) -> List<F64> {
  require phases.size == turns.size

  claim result.size == turns.size

  for i, edit phase in phases { phase = offset.apply(phase, turns[i]) }
  phases
}

// Each sample adds one turn at most, and no list has 2^64 samples. So in this unit, a window's
// moved readings are finite whatever the period. It's a power of two, so that dividing by it is
// exact.
const large_unit = F64(1).ldexp(64)

// For the same reason, a period up to this never needs that unit.
const largest_safe_period = F64.max_value() / large_unit

// The fit needs finite readings, and a few turns of an enormous period overflow. The large unit
// would cost tiny numbers their digits, so it's only for a window in which that happens.
fn Period.unit_for(self, phases: [F64], turns: [F64], base: F64) -> F64 {
  require phases.size == turns.size

  if @length <= largest_safe_period { return 1.0 }
  unscaled = Offset { turns: base, period: @length, unit: 1.0 }
  for i, phase in phases {
    if not unscaled.apply(phase, turns[i]).is_finite() { return large_unit }
  }

  1.0
}

// The rest of this file defines the words that claims use.

// The count at the last of these samples, which started at the first.
pub spec fn winding_of(run: [Sample], period: Period?) -> Winding {
  known = period else return Winding {}
  if run.is_empty() { return Winding {} }
  if run.size == 1 { return known.first_winding(run[0].value) }

  earlier = run[..run.size - 1]
  known.next_winding(
    winding_of(earlier, period),
    earlier[earlier.size - 1].value,
    run[run.size - 1].value,
  )
}
