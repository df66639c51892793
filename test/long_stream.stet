// Streams a million samples, timed in seconds since 1970, and checks that accuracy doesn't drift.
import random
import slopes { Estimate, Options, Smoother }

const count = 1_000_000
const start = 1.8e9

fn check(estimates: [Estimate]) -> Int {
  for found in estimates {
    slope = found.slope else panic("no slope at {found.time}")
    if not slope.is_near(2.0 * (found.time - start), 1e-4) { panic("wrong slope at {found.time}") }
  }

  estimates.size
}

fn main() {
  began = Clock.monotonic()
  var smoother = Smoother.new(Options { window: 9, delay: :centered })
  var rng = random.new(1), time = start, answered = 0
  for _ in 0..count {
    time += 0.005 + 0.01 * rng.float()
    answered += check(smoother.push(time, (time - start) * (time - start)))
  }

  answered += check(smoother.flush())
  if answered != count { panic("{count} samples had {answered} estimates") }
  Console.print("{count} samples in {Clock.monotonic() - began}")
}
