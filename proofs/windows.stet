// Why the samples that are kept give the same fits as all of those since the last gap.
part of slopes

// The samples that a smoother keeps will do for every estimate that it has yet to give.
proof fn kept_are_enough(smoother: Smoother) {
  spec window = smoother.window.samples()
  spec earliest = earliest_time(window, smoother.pending, smoother.now)

  claim smoother.settings.stands_for(window, smoother.run, earliest)

  skipped_are_not_needed(smoother.settings, window, smoother.run, earliest)
}

// The same, once `next` has been added.
proof fn kept_and_next_are_enough(smoother: Smoother, next: Sample) {
  spec (settings, window, run) = (smoother.settings, smoother.window.samples(), smoother.run[..])
  spec earliest = earliest_time(window, smoother.pending, smoother.now)

  claim settings.stands_for(window + [next], run + [next], earliest)

  // A new sample can only add to the distinct times, so none that was dropped is needed again.
  reach.longer_run_skips_too(settings.reach, run, run.size - window.size, earliest, next)
  skipped_are_not_needed(settings, window + [next], run + [next], earliest)
}

// Whether `window`, which is the end of `run`, gives the same windows and the same estimates as all
// of it does, from the time `earliest` on.
spec fn Settings.stands_for(self, window: [Sample], run: [Sample], earliest: F64) -> Bool {
  dropped = run.size - window.size
  winding = winding_of(run, @period)
  (every time: F64 {
    every start in 0..=window.size {
      if earliest <= time and @reach.starts_at(window, time, start) {
        @reach.starts_at(run, time, dropped + start)
      }
    }
  })
    and every estimate: Estimate {
      every at in 0..window.size {
        if earliest <= window[at].time and @gives_with(estimate, window, at, winding) {
          @gives(estimate, run, dropped + at)
        }
      }
    }
}

proof fn skipped_are_not_needed(
  settings: Settings,
  window: [Sample],
  run: [Sample],
  earliest: F64,
) {
  spec dropped = run.size - window.size

  require settings.reach.skips(run, earliest, run.size - window.size)
  require identical(window, run[run.size - window.size..])

  claim settings.stands_for(window, run, earliest)

  prove every time: F64 {
    every start in 0..=window.size {
      if earliest <= time and settings.reach.starts_at(window, time, start) {
        settings.reach.starts_at(run, time, dropped + start)
      }
    }
  } by {
    reach.later_time_skips_too(settings.reach, run, dropped, earliest, time)
  }
}

// Whether this smoother has been given `samples[..count]`, and has answered none too soon or too
// late.
spec fn Smoother.has_read(self, samples: [Sample], count: Int) -> Bool {
  if not (0 < count <= samples.size) { return count == 0 and @run.is_empty() }
  identical(@run[..], samples[run_start(samples, @settings.max_step, count - 1)..count])
    and (if @settings.reach is :counted(counted) { @pending == min(counted.delay, @run.size) })
}

proof fn answered_when_past(
  smoother: Smoother,
  samples: [Sample],
  count: Int,
  estimate: Estimate,
  i: Int,
) {
  require 0 < count <= samples.size, 0 <= i < smoother.pending, smoother.has_read(samples, count)
  require smoother.gives(estimate, i),
    count == samples.size or smoother.is_due(i, samples[count].time)

  spec at = count - smoother.pending + i

  claim smoother.settings.gives_in_series(estimate, samples, at)

  settings = smoother.settings
  prove identical(smoother.waiting()[i], samples[at])
  prove every j in at + 1..count { not settings.is_past(samples, at, j) } by {
    if settings.reach is :timed(span) {
      later_is_further(samples[at].time, samples[j].time, smoother.now, span.ahead)
    }
  }
}

proof fn answered_at_once(smoother: Smoother, samples: [Sample], count: Int, estimate: Estimate) {
  require 0 < count <= samples.size, smoother.has_read(samples, count)
  require smoother.gives(estimate, -1), not smoother.settings.reach.can_wait(smoother.pending)

  spec at = count - smoother.pending - 1

  claim at >= 0 and smoother.settings.gives_in_series(estimate, samples, at)
}

spec fn Settings.bound(self, estimate: Estimate, samples: [Sample]) -> Bool {
  estimate.window_start <= estimate.time <= estimate.window_end
    and spans_no_gap(estimate, samples, @max_step)
    and match @reach {
      :counted(count) => 1 <= estimate.window_size <= count.size
      :timed(span) => estimate.window_end - estimate.time <= span.ahead
    }
}

proof fn windows_are_bounded(settings: Settings, estimate: Estimate, samples: [Sample], i: Int) {
  require 0 <= i < samples.size,
    is_good_series(samples),
    settings.gives_in_series(estimate, samples, i)

  claim settings.bound(estimate, samples)

  first = run_start(samples, settings.max_step, i)
  end = settings.window_end(samples, i, i + 1)
  start = end - estimate.window_size
  run = samples[first..end]
  prove first <= start <= i
  prove identical(estimate.time, samples[i].time)
  prove identical(estimate.window_start, samples[start].time)
  prove identical(estimate.window_end, samples[end - 1].time)
  prove every j in start + 1..end { not is_boundary(samples, settings.max_step, j) }
  prove settings.reach.takes(run, samples[i].time, start - first)
  prove if end - 1 > i { not settings.is_past(samples, i, end - 1) }
}

proof fn counted_windows_agree(
  settings: Settings,
  options: Options,
  estimate: Estimate,
  samples: [Sample],
  i: Int,
) {
  require options.are_usable(), settings.are_from_counted(options)
  require 0 <= i < samples.size <= 1 << 48, settings.gives_in_series(estimate, samples, i)

  claim options.is_counted_fit(estimate, samples, i)
}

// Rounding can't bring a later time nearer.
proof fn later_is_further(from: F64, time: F64, later: F64, length: F64) {
  claim if time <= later and length >= 0.0 and time - from > length { later - from > length }
}
