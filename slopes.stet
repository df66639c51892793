// Smoothed values, slopes and curvatures of unevenly timed samples.
//
// A Smoother keeps a moving window of samples and fits a small polynomial through it, as a
// Savitzky-Golay filter does, but using each sample's real time. This file has every public call.

pub module

must not panic

import ./fit { Fit, is_in_order }
import ./period { Period, Winding, winding_of }
import ./reach { Count, Reach, Span }
import ./window { Window }

part options, errors, settings, stream, series
part proofs/windows, proofs/telling, proofs/periods

pub type Sample = fit.Sample
pub type Estimate = fit.Estimate

pub type Smoother {
  settings: Settings,
  // The latest samples since the last gap, oldest first, as far back as an estimate may need them.
  internal readonly window: Window = Window.new(),
  // How many of the latest samples are still waiting for their estimates.
  pub readonly pending: Size = 0,
  // The latest time that a sample has had or that has been told. No sample may be earlier.
  now: F64 = -F64.infinity(),
  // With a period, how far the readings have turned from the last gap to the latest sample.
  winding: Winding = Winding {},
  // Every sample since the last gap. Only claims have this, so it takes no memory.
  run: ProofOnly<List<Sample>> = proof_only([]),
} where pending <= window.size()
  claim is_in_order(@run) and has_no_gap(@run, @settings.max_step)
  claim not @now.is_nan() and every sample in @run { sample.time <= @now }

  // The turns are counted from these samples alone, so none from before a gap is carried over.
  claim identical(@winding, winding_of(@run, @settings.period))

  // Just one window is kept, which is that of the next estimate.
  claim @settings.reach.keeps(
    @window.samples(),
    @run,
    earliest_time(@window.samples(), @pending, @now),
  )
  claim (@window.size() == 0) == @run.is_empty()
  claim if @settings.reach is :counted(count) { @window.size() <= count.size }

  // No estimate is overdue.
  claim match @settings.reach {
    :counted(count) => @pending <= count.delay
    :timed(span) => every sample in @waiting() {
      span.ahead > 0.0 and not (@now - sample.time > span.ahead)
    }
  }

pub fn Smoother.new(options: Options) -> Smoother fails OptionsError {
  claim succeeds == options.are_usable()
  claim if fails OptionsError(error) { options.has_fault(error) }
  claim if succeeds { identical(result, Smoother { settings: result.settings }) }
  claim if succeeds { result.settings.are_from_counted(options) }

  Smoother { settings: Settings.new(options) }
}

// Makes a smoother whose window and delay are measured in time.
pub fn Smoother.timed(options: TimeOptions) -> Smoother fails TimeOptionsError {
  claim succeeds == options.are_usable()
  claim if fails TimeOptionsError(error) { options.has_fault(error) }
  claim if succeeds { identical(result, Smoother { settings: result.settings }) }
  claim if succeeds { result.settings.are_from_timed(options) }

  Smoother { settings: Settings.timed(options) }
}

// Adds a sample, and returns the estimates that are now due, oldest first. If it follows a gap, all
// those that were pending are due. Otherwise a counted window gives one at most, and a time window
// gives those of the samples that are more than `ahead` before this one.
//
// Samples may share a time. One that's refused changes nothing, so you can carry on with the next.
pub fn Smoother.push(edit self, time: F64, value: F64) -> List<Estimate> fails SampleError {
  claim fails == (not time.is_finite() or not value.is_finite() or time < old @now)
  claim if fails SampleError(reason) { has_fault(Sample { time, value }, old @now, reason) }
  claim if fails { identical(self, old self) } else { identical(@now, time) }
  claim identical(@settings, old @settings)

  // Each sample that was waiting, and this one, is now either answered or waiting, and not both.
  claim if succeeds {
    identical(answered(result) + @waiting(), (old self).waiting() + [Sample { time, value }])
  }

  // The sample joins those since the last gap, or is the first after a new one.
  spec is_joined = not (old self).is_gap_before(time)

  claim if succeeds {
    identical(@run, (if is_joined { old @run } else { [] }) + [Sample { time, value }])
  }

  // An estimate comes as soon as the delay has passed, and no sooner.
  claim if succeeds {
    match @settings.reach {
      :counted(count) => @pending == min(if is_joined { old @pending + 1 } else { 1 }, count.delay)
      :timed(span) => (@pending == 0) == (span.ahead == 0.0)
        and every i in 0..old @pending { (i < result.size) == (old self).is_due(i, time) }
    }
  }

  // Those that this time made due are fitted without this sample, and any other is fitted with it.
  claim if succeeds {
    every i, estimate in result {
      if (old self).is_due(i, time) { (old self).gives(estimate, i) } else { @gives(estimate, -1) }
    }
  }

  if not time.is_finite() { fail :time_not_finite }
  if not value.is_finite() { fail :value_not_finite }
  if time < @now { fail :out_of_order }

  var estimates = @advance_to(time)
  if @add(Sample { time, value }) is some(due) { estimates.push(due) }
  estimates
}

// Tells the time without a sample, and returns the estimates that are now due, oldest first. Call
// it while a sensor is quiet. If a gap is now certain, all those that were pending are due.
//
// It's your promise that no earlier sample will come, and `push` refuses one until you call
// `declare_gap`. A time that has already passed does nothing.
pub fn Smoother.advance_to(edit self, time: F64) -> List<Estimate> fails SampleError {
  claim fails == not time.is_finite()
  claim if fails SampleError(reason) { reason is :time_not_finite }
  claim if fails or time < old @now { identical(self, old self) } else { identical(@now, time) }
  claim identical(@settings, old @settings)
  claim if succeeds {
    identical(answered(result) + @waiting(), (old self).waiting())
  }

  claim if succeeds {
    every i, estimate in result { (old self).gives(estimate, i) }
  }

  claim if succeeds and time >= old @now {
    identical(@run, if (old self).is_gap_before(time) { [] } else { old @run })
      and every i in 0..old @pending { (i < result.size) == (old self).is_due(i, time) }
  }

  if not time.is_finite() { fail :time_not_finite }
  if time < @now { return [] }

  estimates = if @window.samples().last() is some(last) and @settings.is_gap(last.time, time) {
    @end_run()
  } else if @settings.reach is :timed(span) {
    @answer_oldest(span.count_due(@window.samples()[@oldest_pending()..], time))
  } else {
    []
  }

  @set_time(time)
  estimates
}

// Returns the estimates of all the pending samples, without waiting for later ones. Call it at the
// end of the data. If more samples follow, their fits still use the earlier ones.
pub fn Smoother.flush(edit self) -> List<Estimate> {
  claim identical(answered(result), (old self).waiting())
  claim every i, estimate in result { (old self).gives(estimate, i) }
  claim identical(self, Smoother { ..old self, window: @window, pending: 0 })

  @answer_oldest(@pending)
}

// Flushes, and then starts afresh, so that no fit has samples from both sides of this call. Use it
// when a sensor is reconnected or its clock is reset. The next sample may have any time, even one
// before a time that was told.
pub fn Smoother.declare_gap(edit self) -> List<Estimate> {
  claim identical(answered(result), (old self).waiting())
  claim every i, estimate in result { (old self).gives(estimate, i) }

  // Nothing is remembered, so nothing can reach a later fit.
  claim identical(self, Smoother { settings: old @settings })

  estimates = @end_run()
  @now = -F64.infinity()
  estimates
}

// Smooths a whole series, and returns an estimate for each sample, in the same order.
pub fn smooth(samples: [Sample], options: Options) -> List<Estimate>
    fails OptionsError | BadSample {
  claim succeeds == (options.are_usable() and is_good_series(samples))
  claim if fails OptionsError(error) { options.has_fault(error) }
  claim if fails BadSample { index, reason } { is_first_bad(samples, index, reason) }

  claim if succeeds { identical(answered(result), samples) }

  // Each estimate is the fit of the chosen degree, through the window that the options call for.
  claim if succeeds {
    every i, estimate in result { options.is_counted_fit(estimate, samples, i) }
  }

  // Whatever those windows are, none is too large, and each lies on one side of every gap.
  claim if succeeds {
    every estimate in result {
      1 <= estimate.window_size <= options.window
        and estimate.window_start <= estimate.time <= estimate.window_end
    }
  }

  claim if succeeds {
    every estimate in result { spans_no_gap(estimate, samples, options.max_step) }
  }

  settings = Settings.new(options)
  estimates = smooth_with(samples, settings)
  prove every i, estimate in estimates { options.is_counted_fit(estimate, samples, i) } by {
    counted_windows_agree(settings, options, estimate, samples, i)
  }

  estimates
}

// Does what `smooth` does, with a window and a delay that are measured in time.
pub fn smooth_timed(samples: [Sample], options: TimeOptions) -> List<Estimate>
    fails TimeOptionsError | BadSample {
  claim succeeds == (options.are_usable() and is_good_series(samples))
  claim if fails TimeOptionsError(error) { options.has_fault(error) }
  claim if fails BadSample { index, reason } { is_first_bad(samples, index, reason) }
  claim if succeeds { identical(answered(result), samples) }

  // Each estimate is the fit of the chosen degree, through the window that the options call for.
  claim if succeeds { Settings.timed(options).are_from_timed(options) }
  claim if succeeds {
    every i, estimate in result {
      Settings.timed(options).gives_in_series(estimate, samples, i)
    }
  }

  // Whatever those windows are, none looks too far ahead, and each lies on one side of every gap.
  claim if succeeds {
    every estimate in result {
      estimate.window_start <= estimate.time <= estimate.window_end
        and estimate.window_end - estimate.time <= options.ahead
        and spans_no_gap(estimate, samples, options.max_step)
    }
  }

  settings = Settings.timed(options)
  estimates = smooth_with(samples, settings)
  prove every i, estimate in estimates { settings.bound(estimate, samples) } by {
    windows_are_bounded(settings, estimate, samples, i)
  }

  estimates
}
