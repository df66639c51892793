// Runs a whole series through a Smoother.
part of slopes

fn smooth_with(samples: [Sample], settings: Settings) -> List<Estimate> fails BadSample {
  claim succeeds == is_good_series(samples)
  claim if fails BadSample { index, reason } { is_first_bad(samples, index, reason) }
  claim if succeeds { identical(answered(result), samples) }
  claim if succeeds {
    every i, estimate in result { settings.gives_in_series(estimate, samples, i) }
  }

  var smoother = Smoother { settings }, estimates = List<Estimate>()
  for index, sample in samples {
    invariant identical(smoother.now, latest_time(samples[..index]))
    invariant identical(answered(estimates) + smoother.waiting(), samples[..index])

    // This ties the smoother's samples since the last gap to their places in the series.
    invariant smoother.has_read(samples, index)
    invariant every i, estimate in estimates { settings.gives_in_series(estimate, samples, i) }

    spec before = smoother
    due = smoother.push(sample.time, sample.value) catch reason { fail BadSample { index, reason } }
    prove every i, estimate in due {
      settings.gives_in_series(estimate, samples, estimates.size + i)
    } by {
      if before.is_due(i, sample.time) {
        answered_when_past(before, samples, index, estimate, i)
      } else {
        answered_at_once(smoother, samples, index + 1, estimate)
      }
    }

    estimates.append(due)
  }

  estimates + smoother.flush()
}

// The rest of this file defines the words that claims use.

spec fn spans_no_gap(estimate: Estimate, samples: [Sample], max_step: F64?) -> Bool {
  longest = max_step else return true
  every i in 1..samples.size {
    (before, after) = (samples[i - 1].time, samples[i].time)
    if after - before > longest {
      estimate.window_end <= before or after <= estimate.window_start
    }
  }
}

spec fn is_first_bad(samples: [Sample], index: Int, reason: SampleError) -> Bool {
  0 <= index < samples.size
    and is_good_series(samples[..index])
    and has_fault(samples[index], latest_time(samples[..index]), reason)
}

spec fn is_good_series(samples: [Sample]) -> Bool {
  is_in_order(samples)
    and every sample in samples { sample.time.is_finite() and sample.value.is_finite() }
}

spec fn latest_time(samples: [Sample]) -> F64 { samples.last()?.time else -F64.infinity() }

// Whether this is the estimate for `samples[i]`, in either kind of window: what a stream gives once
// it has had the samples from the last gap to the end of that window.
spec fn Settings.gives_in_series(self, estimate: Estimate, samples: [Sample], i: Int) -> Bool {
  require 0 <= i < samples.size

  start = run_start(samples, @max_step, i)
  @gives(estimate, samples[start..@window_end(samples, i, i + 1)], i - start)
}

// The first index from `end` on that's too late for the window of `samples[i]`, or is past a gap.
spec fn Settings.window_end(self, samples: [Sample], i: Int, end: Int) -> Int {
  require 0 <= i < end <= samples.size

  claim end <= result <= samples.size and @is_past(samples, i, result)
  claim every j in end..result { not @is_past(samples, i, j) }
  decreases samples.size - end

  if @is_past(samples, i, end) { end } else { @window_end(samples, i, end + 1) }
}

spec fn Settings.is_past(self, samples: [Sample], i: Int, later: Int) -> Bool {
  require 0 <= i < later

  is_boundary(samples, @max_step, later) or @reach.is_beyond(samples, i, later)
}

// The same for a counted window, whose ends can be worked out straight from the user's options. It
// doesn't use Settings or Reach, so that `smooth`'s claim would catch a slip in those.
spec fn Options.is_counted_fit(self, estimate: Estimate, samples: [Sample], i: Int) -> Bool {
  require @are_usable(), 0 <= i < samples.size <= 1 << 48

  (start, end) = @window_for(samples, i)
  period = period_of(@period)
  winding = winding_of(samples[run_start(samples, @max_step, i)..end], period)
  is_fit(estimate, samples[start..end], i - start, @degree, period, winding)
}

// The range of samples that are fitted for `samples[i]`. It reaches forward by the delay, and then
// back until the window is full, and it stops short at a gap or at either end of the series.
spec fn Options.window_for(self, samples: [Sample], i: Int) -> (Int, Int) {
  require 0 <= i < samples.size

  end = min(i + 1 + @delay_in_samples(), run_end(samples, @max_step, i))
  (max(end - @window, run_start(samples, @max_step, i)), end)
}

spec fn Options.delay_in_samples(self) -> Int {
  match @delay {
    :immediate => 0
    :centered => (@window - 1) / 2
    :samples(count) => count
  }
}

// Gaps divide a series into runs. `samples[i]` is in the one from run_start up to run_end.
spec fn run_start(samples: [Sample], max_step: F64?, i: Int) -> Int {
  require 0 <= i < samples.size

  claim 0 <= result <= i and is_boundary(samples, max_step, result)
  claim every j in result + 1..=i { not is_boundary(samples, max_step, j) }

  if is_boundary(samples, max_step, i) { i } else { run_start(samples, max_step, i - 1) }
}

spec fn run_end(samples: [Sample], max_step: F64?, i: Int) -> Int {
  require 0 <= i < samples.size

  claim i < result <= samples.size and is_boundary(samples, max_step, result)
  claim every j in i + 1..result { not is_boundary(samples, max_step, j) }
  decreases samples.size - i

  if is_boundary(samples, max_step, i + 1) { i + 1 } else { run_end(samples, max_step, i + 1) }
}

// Whether there's a gap, or an end of the series, just before index i.
spec fn is_boundary(samples: [Sample], max_step: F64?, i: Int) -> Bool {
  not (0 < i < samples.size)
    or (max_step is some(longest) and samples[i].time - samples[i - 1].time > longest)
}
