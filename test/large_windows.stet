// Smooths 600,000 samples whose windows are large but few, and checks the answers and the time.
import slopes { Estimate, Sample, Smoother, TimeOptions }
import ../tests/near { is_near }

const count = 600_000
const quarter_second = TimeOptions { back: 0.25, ahead: 0.25 }

// Each of these takes a small part of this, and minutes if work is repeated for each sample.
const limit = 10s

fn check_time(name: Str, began: MonotonicTime) {
  if Clock.monotonic() - began > limit { panic("{name} took over {limit}") }
}

fn check_each(name: Str, estimates: [Estimate], is_right: fn(Int, Estimate) -> Bool) {
  if estimates.size != count { panic("{name} had {estimates.size} estimates") }
  for i, found in estimates {
    if not is_right(i, found) { panic("{name} had the wrong estimate at {i}: {found}") }
  }
}

fn stuck_clock() {
  began = Clock.monotonic()
  var smoother = Smoother.timed(quarter_second)
  for i in 0..count {
    if not smoother.push(5.0, [1.0, 3.0][i % 2]).is_empty() { panic("sample {i} was answered") }
    check_time("a stuck clock", began)
  }

  estimates = smoother.push(6.0, 0.0)
  check_time("a stuck clock", began)
  check_each("a stuck clock", estimates, (_, found) => {
    is_near(found.value, 2.0, 1e-6) and found.slope is none and found.window_size == count
  })
}

fn whole_seconds() {
  samples = List.filled_by(count, i => {
    time = F64(i / 1000)
    Sample { time, value: 3.0 * time + [1.0, -1.0][i % 2] }
  })

  began = Clock.monotonic()
  estimates = slopes.smooth_timed(samples, TimeOptions { back: 5.0, ahead: 5.0 })
  check_time("whole seconds", began)
  check_each("whole seconds", estimates, (i, found) => {
    (first, last) = (max(i / 1000 - 5, 0), min(i / 1000 + 5, 599))
    is_near(found.value, 3.0 * F64(i / 1000), 1e-6)
      and is_near(found.slope, 3.0, 1e-6)
      and is_near(found.curvature, 0.0, 1e-6)
      and (found.window_start, found.window_end) == (F64(first), F64(last))
      and found.window_size == 1000 * (last - first + 1)
  })
}

// There's a burst of 10,000 samples at 100 kHz every 10 seconds.
fn time_in_burst(i: Int) -> F64 { F64(i % 10_000) * 1e-5 }
fn burst_time(i: Int) -> F64 { 10.0 * F64(i / 10_000) + time_in_burst(i) }

fn bursts() {
  samples =
    List.filled_by(count, i => Sample { time: burst_time(i), value: time_in_burst(i).powi(2) })

  began = Clock.monotonic()
  estimates = slopes.smooth_timed(samples, quarter_second)
  check_time("bursts", began)
  check_each("bursts", estimates, (i, found) => {
    found.value.is_near(time_in_burst(i).powi(2), 1e-12)
      and is_near(found.slope, 2.0 * time_in_burst(i), 1e-6)
      and is_near(found.curvature, 2.0, 1e-6)
      and found.window_size == 10_000
  })
}

fn wrapping_bursts() {
  began = Clock.monotonic()
  var smoother = Smoother.timed(TimeOptions { ..quarter_second, period: 360.0 })
  var estimates = List<Estimate>()
  for i in 0..count {
    estimates.append(smoother.push(burst_time(i), (36_000.0 * time_in_burst(i)).floor_mod(360.0)))
    check_time("bursts that wrap", began)
  }

  estimates.append(smoother.flush())
  check_time("bursts that wrap", began)
  check_each("bursts that wrap", estimates, (i, found) => {
    is_near(found.value, 0.36 * F64(i), 1e-6) and is_near(found.slope, 36_000.0, 1e-6)
  })
}

fn main() {
  wrapping_bursts()
  bursts()
  whole_seconds()
  stuck_clock()
}
