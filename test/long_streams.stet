// Streams a million samples through each kind of window, and checks that accuracy doesn't drift.
import random
import slopes { Estimate, Options, Sample, Smoother, TimeOptions }
import ../tests/near { is_near }

const count = 1_000_000

// Pushes each sample and then flushes. `is_right` is given each estimate, with its sample's index.
fn stream(
  name: Str,
  take smoother: Smoother,
  most_pending: Int,
  sample_at: fn(Int) -> Sample,
  is_right: fn(Int, Estimate) -> Bool,
) {
  began = Clock.monotonic()
  var answered = 0
  for i in 0..=count {
    due = if i < count {
      sample = sample_at(i)
      smoother.push(sample.time, sample.value)
    } else {
      smoother.flush()
    }

    if smoother.pending > most_pending { panic("{name} had {smoother.pending} pending at {i}") }
    for found in due {
      if not is_right(answered, found) { panic("{name} was wrong at {answered}: {found}") }
      answered += 1
    }
  }

  if answered != count { panic("{name} had {answered} estimates") }
  Console.print("{name}: {count} samples in {Clock.monotonic() - began}")
}

// A parabola at uneven times, in seconds since 1970.
fn counted_window() {
  start = 1.8e9
  var rng = random.new(1), time = start
  smoother = Smoother.new(Options { window: 9, delay: :centered })
  stream(
    "a counted window",
    smoother,
    most_pending: 4,
    sample_at: _ => {
      time += 0.005 + 0.01 * rng.float()
      Sample { time, value: (time - start) * (time - start) }
    },
    is_right: (_, found) => is_near(found.slope, 2.0 * (found.time - start), 1e-4),
  )
}

// A parabola at 128 samples a second, so that a window has 32 on each side.
fn time_window() {
  smoother = Smoother.timed(TimeOptions { back: 0.25, ahead: 0.25 })
  stream(
    "a time window",
    smoother,
    most_pending: 33,
    sample_at: i => {
      time = F64(i) / 128.0
      Sample { time, value: time * time }
    },
    is_right: (i, found) => {
      found.time == F64(i) / 128.0
        and found.window_size == min(i, 32) + 1 + min(count - 1 - i, 32)
        and is_near(found.slope, 2.0 * found.time, 1e-6)
    },
  )
}

// A sensor that turns 100 degrees a second, from `start`. No turn may be lost.
fn wrapping(name: Str, take smoother: Smoother, most_pending: Int, start: F64) {
  stream(
    name,
    smoother,
    most_pending,
    i => { Sample { time: F64(i), value: F64(100 * i % 360) + start } },
    is_right: (i, found) => {
      // The rates are held to the readings' own digits, which is more than the value has by the
      // end.
      is_near(found.value, F64(100 * i) + start, 1e-7)
        and is_near(found.slope, 100.0, 1e-12)
        and is_near(found.curvature, 0.0, 1e-12)
    },
  )
}

fn main() {
  counted_window()
  time_window()
  counted = Smoother.new(Options { window: 9, delay: :centered, period: 360.0 })
  wrapping("a counted window with a period", counted, most_pending: 4, start: 0.0)
  timed = Smoother.timed(TimeOptions { back: 4.0, ahead: 4.0, period: 360.0 })
  wrapping("a time window with a period", timed, most_pending: 5, start: -179.9)
}
