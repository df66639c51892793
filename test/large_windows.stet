// Smooths 600,000 samples whose windows are large but few, and checks the answers and the time.
import slopes { Smoother, TimeOptions }

const count = 600_000
const quarter_second = TimeOptions { back: 0.25, ahead: 0.25 }

// Each of these takes a small part of this, and minutes if work is repeated for each sample.
const limit = 10s

fn check_time(name: Str, began: MonotonicTime) {
  if Clock.monotonic() - began > limit { panic("{name} took over {limit}") }
}

fn stuck_clock() {
  began = Clock.monotonic()
  var smoother = Smoother.timed(quarter_second)
  for i in 0..count {
    if not smoother.push(5.0, [1.0, 3.0][i % 2]).is_empty() { panic("sample {i} was answered") }
    check_time("a stuck clock", began)
  }
}

fn main() { stuck_clock() }
