// Checks that a call that brings no estimate is quick, whatever the window holds.
import slopes { Options, Smoother, TimeOptions }

const many = 200_000

// That many calls take a few milliseconds, or many seconds if each one visits the whole window.
const limit = 2s

// In each of these, `many` samples can wait.
type Window = counted | timed | with_large_least | with_large_back

fn Window.smoother(self, period: F64?) -> Smoother {
  options = TimeOptions { back: 0.25, ahead: 0.25, period }
  match self {
    :counted => Smoother.new(Options { window: many + 1, delay: :samples(many), period })
    :timed => Smoother.timed(options)
    :with_large_least => Smoother.timed(TimeOptions { ..options, least: many })
    :with_large_back => Smoother.timed(TimeOptions { ..options, back: 1e6 })
  }
}

// How many samples share each time. The times are a microsecond apart.
table Clocking | ties: Int {
  running      | 1
  coarse       | 1000
  stuck        | many
}

fn Clocking.time(self, start: F64, i: Int) -> F64 { start + F64(i / @ties) * 1e-6 }

// Adds `many` samples from `start` on.
fn add_quietly(name: Str, take smoother: Smoother, clocking: Clocking, start: F64, is_told: Bool) {
  began = Clock.monotonic()
  for i in 0..many {
    time = clocking.time(start, i)
    if is_told and not smoother.advance_to(time).is_empty() { panic("time {i} brought estimates") }
    if not smoother.push(time, F64(i % 360)).is_empty() { panic("sample {i} brought estimates") }
    if i % 1000 == 0 and Clock.monotonic() - began > limit {
      panic("{name}, then {clocking} from {start}, took over {limit}")
    }
  }
}

// Tries each way of going on from the samples that a smoother has already answered.
fn go_on_from(name: Str, smoother: Smoother) {
  for clocking in Clocking.all {
    // The earlier samples leave the window one at a time, or are all too old at once.
    for start in [0.25, 5.0] {
      for is_told in [false, true] { add_quietly(name, copy smoother, clocking, start, is_told) }
    }
  }
}

fn main() {
  for window in Window.all {
    for period in [none, some(360.0)] {
      for clocking in Clocking.all {
        var smoother = window.smoother(period)
        for i in 0..3 { _ = smoother.push(clocking.time(0.0, i), 0.0) }
        _ = smoother.flush()
        go_on_from("{window}, period {period else 0.0}, {clocking}", smoother)
      }
    }
  }
}
