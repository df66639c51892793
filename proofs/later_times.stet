// How the count of distinct times grows toward the front of a list, and why a sample that has left
// one window is in no later one.
part of reach

proof fn first_time_counts(samples: [Sample]) {
  require is_in_order(samples), samples.size >= 2

  claim distinct_times(samples)
    == distinct_times(samples[1..]) + if samples[0].time < samples[1].time { 1 } else { 0 }
  decreases samples.size

  last = samples.size - 1
  last_time_counts(samples)
  if samples.size > 2 {
    first_time_counts(samples[..last])
    last_time_counts(samples[1..])
    prove identical(samples[..last][1..], samples[1..][..last - 1])
  } else {
    prove distinct_times(samples[1..]) == 1
    prove distinct_times(samples[..1]) == 1
  }
}

proof fn last_time_counts(samples: [Sample]) {
  require is_in_order(samples), samples.size >= 2

  spec last = samples.size - 1

  claim distinct_times(samples)
    == distinct_times(samples[..last])
      + if samples[last - 1].time < samples[last].time { 1 } else { 0 }
}

proof fn times_between(samples: [Sample], i: Int, j: Int) {
  require is_in_order(samples), 0 <= i <= j < samples.size

  claim distinct_times(samples[i..]) >= distinct_times(samples[j..])
  decreases j - i

  if i < j {
    first_time_counts(samples[i..])
    prove identical(samples[i..][1..], samples[i + 1..])
    times_between(samples, i + 1, j)
  }
}

proof fn times_from_each(samples: [Sample]) {
  claim if samples.size > 0 { distinct_times(samples[samples.size - 1..]) == 1 }
  claim if is_in_order(samples) {
    every i in 1..samples.size {
      distinct_times(samples[i - 1..])
        == distinct_times(samples[i..]) + if samples[i - 1].time < samples[i].time { 1 } else { 0 }
    }
  } by {
    prove every i in 1..samples.size {
      distinct_times(samples[i - 1..])
        == distinct_times(samples[i..]) + if samples[i - 1].time < samples[i].time { 1 } else { 0 }
    } by {
      first_time_counts(samples[i - 1..])
      prove identical(samples[i - 1..][1..], samples[i..])
    }
  }

  claim if is_in_order(samples) {
    every j in 0..samples.size {
      every i in 0..=j { distinct_times(samples[i..]) >= distinct_times(samples[j..]) }
    }
  } by {
    prove every j in 0..samples.size {
      every i in 0..=j { distinct_times(samples[i..]) >= distinct_times(samples[j..]) }
    } by {
      times_between(samples, i, j)
    }
  }
}

// Whether the window for a sample at `time` takes none of the first `dropped` samples.
pub spec fn Reach.skips(self, samples: [Sample], time: F64, dropped: Int) -> Bool {
  0 <= dropped <= samples.size and every i in 0..dropped { not @takes(samples, time, i) }
}

pub proof fn later_time_skips_too(
  reach: Reach,
  run: [Sample],
  dropped: Int,
  time: F64,
  later: F64,
) {
  require reach.skips(run, time, dropped), time <= later

  claim reach.skips(run, later, dropped)
}

pub proof fn longer_run_skips_too(
  reach: Reach,
  run: [Sample],
  dropped: Int,
  time: F64,
  next: Sample,
) {
  require reach.skips(run, time, dropped)

  claim reach.skips(run + [next], time, dropped)

  prove every i in 0..dropped { not reach.takes(run + [next], time, i) } by {
    prove not reach.takes(run, time, i)
    prove identical((run + [next])[i..][..run.size - i], run[i..])
    prove distinct_times((run + [next])[i..]) >= distinct_times(run[i..])
  }
}

pub proof fn skipped_are_not_missed(
  reach: Reach,
  run: [Sample],
  dropped: Int,
  time: F64,
  start: Int,
) {
  require reach.skips(run, time, dropped), reach.starts_at(run[dropped..], time, start)

  claim reach.starts_at(run, time, dropped + start)

  prove every i in dropped..run.size { (i >= dropped + start) == reach.takes(run, time, i) } by {
    prove identical(run[dropped..][i - dropped..], run[i..])
    prove reach.takes(run[dropped..], time, i - dropped) == reach.takes(run, time, i)
  }
}
