// Streams a million readings that wrap, and checks that no turn is lost and accuracy doesn't drift.
import slopes { Estimate, Options, Smoother, TimeOptions }

const count = 1_000_000

// The sensor turns 100 degrees a second, from `start`.
fn stream(take smoother: Smoother, start: F64) {
  began = Clock.monotonic()
  var answered = 0
  for i in 0..count {
    due = smoother.push(F64(i), F64(100 * i % 360) + start)
    answered = check(due, answered, start)
  }

  answered = check(smoother.flush(), answered, start)
  if answered != count { panic("{count} samples had {answered} estimates") }
  Console.print("{count} samples in {Clock.monotonic() - began}")
}

// Checks the estimates that follow the first `answered`, and returns how many there have now been.
fn check(estimates: [Estimate], answered: Int, start: F64) -> Int {
  for offset, found in estimates {
    i = answered + offset
    if not found.value.is_near(F64(100 * i) + start, 1e-7) { panic("wrong value at {i}") }

    // The rates are held to the readings' own digits, which is more than the value has by the end.
    slope = found.slope else panic("no slope at {i}")
    curvature = found.curvature else panic("no curvature at {i}")
    if not slope.is_near(100.0, 1e-12) { panic("wrong slope at {i}") }
    if not curvature.is_near(0.0, 1e-12) { panic("wrong curvature at {i}") }
  }

  answered + estimates.size
}

fn main() {
  stream(Smoother.new(Options { window: 9, delay: :centered, period: 360.0 }), 0.0)
  stream(Smoother.timed(TimeOptions { back: 4.0, ahead: 4.0, period: 360.0 }), -179.9)
}
