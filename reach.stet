// Decides which samples a fit takes and when it's due, for both kinds of window.
//
// Times are only ever subtracted and then compared with a length. Adding the length to a time
// instead would round differently.
import ./fit { Sample }

pub type Reach = counted(Count) | timed(Span)

// The most samples in a fit, and how many later ones an estimate waits for.
pub data Count { size: Int, delay: Int } where 0 <= delay < size

// `least_steps` is one less than the least number of distinct times, which may not fit in an Int.
pub data Span { back: F64, ahead: F64, least_steps: Int }
  where back >= 0.0 and ahead >= 0.0 and least_steps >= 0

// Where the window for a sample at `time` starts, if it ends where `samples` do.
pub fn Reach.start(self, samples: [Sample], time: F64) -> Int {
  match self {
    :counted(count) => max(samples.size - count.size, 0)
    :timed(span) => {
      too_old = samples.find_where(sample => not (time - sample.time > span.back)) else samples.size
      min(too_old, start_of_last_steps(samples, span.least_steps))
    }
  }
}

// Where the last `steps + 1` distinct times start, or 0 if there aren't so many.
fn start_of_last_steps(samples: [Sample], steps: Int) -> Int {
  var taken = 0
  for i in reverse 1..samples.size {
    if samples[i - 1].time < samples[i].time {
      if taken == steps { return i }
      taken += 1
    }
  }

  0
}

// How many of the waiting samples are due, once no sample can come before `time`.
pub fn Span.count_due(self, waiting: [Sample], time: F64) -> Int {
  waiting.find_where(sample => not (time - sample.time > @ahead)) else waiting.size
}

// Whether a new sample may join those that are pending, without any of them being answered.
pub fn Reach.can_wait(self, pending: Int) -> Bool {
  match self {
    :counted(count) => pending < count.delay
    :timed(span) => span.ahead > 0.0
  }
}
