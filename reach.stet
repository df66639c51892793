// The rules for which samples a fit takes and when it's due, in both kinds of window.
//
// Times are only ever subtracted and then compared with a length. Adding the length to a time
// instead would round differently.
import ./fit { Sample, distinct_times, is_in_order }

part proofs/later_times

pub type Reach = counted(Count) | timed(Span)

// The most samples in a fit, and how many later ones an estimate waits for.
pub data Count { size: Int, delay: Int } where 0 <= delay < size

// `least_steps` is one less than the least number of distinct times, which may not fit in an Int.
pub data Span { back: F64, ahead: F64, least_steps: Int }
  where back >= 0.0 and ahead >= 0.0 and least_steps >= 0

// How many of the waiting samples are due, once no sample can come before `time`.
pub fn Span.count_due(self, waiting: [Sample], time: F64) -> Int {
  claim 0 <= result <= waiting.size
  claim if is_in_order(waiting) {
    every i, sample in waiting { (i < result) == (time - sample.time > @ahead) }
  }

  waiting.find_where(sample => not (time - sample.time > @ahead)) else waiting.size
}

// Whether a new sample may join those that are pending, without any of them being answered.
pub fn Reach.can_wait(self, pending: Int) -> Bool {
  match self {
    :counted(count) => pending < count.delay
    :timed(span) => span.ahead > 0.0
  }
}

// The rest of this file defines the words that claims use.

// Whether `samples[i]` is in the window for a sample at `time`, which ends where `samples` do.
pub spec fn Reach.takes(self, samples: [Sample], time: F64, i: Int) -> Bool {
  require 0 <= i < samples.size

  match self {
    :counted(count) => samples.size - i <= count.size
    :timed(span) => not (time - samples[i].time > span.back)
      or distinct_times(samples[i..]) <= span.least_steps + 1
  }
}

// Whether that window is exactly `samples[start..]`.
pub spec fn Reach.starts_at(self, samples: [Sample], time: F64, start: Int) -> Bool {
  0 <= start <= samples.size
    and every i in 0..samples.size { (i >= start) == @takes(samples, time, i) }
}

// Whether `kept` is exactly that window.
pub spec fn Reach.keeps(self, kept: [Sample], samples: [Sample], time: F64) -> Bool {
  start = samples.size - kept.size
  @starts_at(samples, time, start) and identical(kept, samples[start..])
}

// Whether `samples[later]` comes too late to be in the window for `samples[i]`.
pub spec fn Reach.is_beyond(self, samples: [Sample], i: Int, later: Int) -> Bool {
  require 0 <= i < later < samples.size

  match self {
    :counted(count) => later - i > count.delay
    :timed(span) => span.ahead == 0.0 or samples[later].time - samples[i].time > span.ahead
  }
}
