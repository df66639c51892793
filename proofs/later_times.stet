// How the count of distinct times grows toward the front of a list, and why a sample that has left
// one window is in no later one.
part of reach

pub proof fn times_from_each(samples: [Sample]) {
  claim if samples.size > 0 { distinct_times(samples[samples.size - 1..]) == 1 }
  claim if is_in_order(samples) {
    every i in 1..samples.size {
      distinct_times(samples[i - 1..])
        == distinct_times(samples[i..]) + if samples[i - 1].time < samples[i].time { 1 } else { 0 }
    }
  }

  claim if is_in_order(samples) {
    every j in 0..samples.size {
      every i in 0..=j { distinct_times(samples[i..]) >= distinct_times(samples[j..]) }
    }
  }
}

// Whether the window for a sample at `time` takes none of the first `dropped` samples.
pub spec fn Reach.skips(self, samples: [Sample], time: F64, dropped: Int) -> Bool {
  0 <= dropped <= samples.size and every i in 0..dropped { not @takes(samples, time, i) }
}

pub proof fn later_time_skips_too(
  reach: Reach,
  run: [Sample],
  dropped: Int,
  time: F64,
  later: F64,
) {
  require reach.skips(run, time, dropped), time <= later

  claim reach.skips(run, later, dropped)
}

pub proof fn longer_run_skips_too(
  reach: Reach,
  run: [Sample],
  dropped: Int,
  time: F64,
  next: Sample,
) {
  require reach.skips(run, time, dropped)

  claim reach.skips(run + [next], time, dropped)
}
