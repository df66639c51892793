// Streams a million samples through a time window, and checks each window and what's pending.
import slopes { Estimate, Smoother, TimeOptions }

const count = 1_000_000

// Checks the estimates that follow the first `answered`, and returns how many there have now been.
fn check(estimates: [Estimate], answered: Int) -> Int {
  for offset, found in estimates {
    i = answered + offset
    if found.time != F64(i) / 128.0 { panic("estimate {i} is for time {found.time}") }
    if found.window_size != min(i, 32) + 1 + min(count - 1 - i, 32) {
      panic("estimate {i} is from {found.window_size} samples")
    }

    slope = found.slope else panic("no slope at {found.time}")
    if not slope.is_near(2.0 * found.time, 1e-6) { panic("wrong slope at {found.time}") }
  }

  answered + estimates.size
}

fn main() {
  began = Clock.monotonic()
  var smoother = Smoother.timed(TimeOptions { back: 0.25, ahead: 0.25 }), answered = 0
  for i in 0..count {
    time = F64(i) / 128.0
    answered = check(smoother.push(time, time * time), answered)
    if smoother.pending > 33 { panic("{smoother.pending} are pending at {time}") }
  }

  answered = check(smoother.flush(), answered)
  if answered != count { panic("{count} samples had {answered} estimates") }
  Console.print("{count} samples in {Clock.monotonic() - began}")
}
