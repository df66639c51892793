// Checks that calls are quick if they bring no estimate, or many from one window, whatever it
// holds.
import slopes { Estimate, Options, Smoother, TimeOptions }

const many = 200_000

// That many samples take a small part of this, or far more if each one visits the whole window.
const limit = 4s

// In each of these, `many` samples can wait.
type Setup = counted | timed | with_large_least | with_large_back

fn Setup.smoother(self, period: F64?) -> Smoother {
  max_step = 100.0
  options = TimeOptions { back: 0.25, ahead: 0.25, max_step, period }
  match self {
    :counted => Smoother.new(Options { window: many + 1, delay: :samples(many), max_step, period })
    :timed => Smoother.timed(options)
    :with_large_least => Smoother.timed(TimeOptions { ..options, back: 0.0, least: many })
    :with_large_back => Smoother.timed(TimeOptions { ..options, back: 1e6 })
  }
}

// How many samples share each time. The times are a microsecond apart.
table Clocking | ties: Int {
  running      | 1
  coarse       | 1000
  stuck        | many
}

fn Clocking.time(self, start: F64, i: Int) -> F64 { start + F64(i / @ties) * 1e-6 }

// Adds `many` samples from `start` on.
fn add_quietly(name: Str, take smoother: Smoother, clocking: Clocking, start: F64, is_told: Bool) {
  began = Clock.monotonic()
  for i in 0..many {
    time = clocking.time(start, i)
    if is_told and not smoother.advance_to(time).is_empty() { panic("time {i} brought estimates") }
    if not smoother.push(time, F64(i % 360)).is_empty() { panic("sample {i} brought estimates") }
    if i % 1000 == 0 and Clock.monotonic() - began > limit {
      panic("{name}, then {clocking} from {start}, took over {limit}")
    }
  }
}

// Tries each way of going on from the samples that a smoother has already answered.
fn go_on_from(name: Str, smoother: Smoother) {
  for clocking in Clocking.all {
    // The earlier samples leave the window one at a time, or are all too old at once.
    for start in [0.25, 5.0] {
      for is_told in [false, true] { add_quietly(name, copy smoother, clocking, start, is_told) }
    }
  }
}

// The calls that answer all the pending samples. The last two only do so in a time window.
type Release = flush | declare_gap | sample_after_gap | time_after_gap | later_sample | later_time

fn Release.call(self, edit smoother: Smoother) -> List<Estimate> {
  match self {
    :flush => smoother.flush()
    :declare_gap => smoother.declare_gap()
    :sample_after_gap => smoother.push(999.0, 0.0)
    :time_after_gap => smoother.advance_to(999.0)
    :later_sample => smoother.push(9.0, 0.0)
    :later_time => smoother.advance_to(9.0)
  }
}

fn release_each_way(name: Str, smoother: Smoother, is_counted: Bool) {
  for release in Release.all {
    if is_counted and release is :later_sample | :later_time { continue }
    var waiting = copy smoother
    began = Clock.monotonic()
    count = release.call(edit waiting).size
    if count != smoother.pending { panic("{name}, then {release}, brought {count} estimates") }
    if Clock.monotonic() - began > limit { panic("{name}, then {release}, took over {limit}") }
  }
}

fn main() {
  for setup in Setup.all {
    for period in [none, some(360.0)] {
      for clocking in Clocking.all {
        name = "{setup}, period {period else 0.0}, {clocking}"

        // The smaller windows come first, so that a stall is reported soon.
        for count in [3, many / 20, many] {
          var smoother = setup.smoother(period)
          for i in 0..count { _ = smoother.push(clocking.time(0.0, i), F64(100 * i % 360)) }
          release_each_way(name, smoother, setup is :counted)
          _ = smoother.flush()
          if count != many / 20 { go_on_from(name, smoother) }
        }
      }
    }
  }
}
