// Smoothed values, slopes and curvatures of unevenly timed samples.
//
// A Smoother keeps a moving window of samples and fits a small polynomial through it, as a
// Savitzky-Golay filter does, but using each sample's real time.

pub module

must not panic

import ./fit { Fit, is_in_order }
import ./period { Period, Winding, winding_of }
import ./reach { Count, Reach, Span }
import ./window { Window }

part proofs/windows, proofs/telling, proofs/periods

pub type Sample = fit.Sample
pub type Estimate = fit.Estimate

// How many later samples an estimate waits for. Estimates are most accurate at the middle of the
// window, and `centered` waits for (window - 1) / 2 samples, rounded down.
pub type Delay = immediate | centered | samples(Int)

// A window and a delay that are counted in samples.
pub data Options {
  // The most samples that one fit uses. More remove more noise, and blur quick changes more.
  window: Int,
  delay: Delay,
  // 0 is a moving average, 1 also gives a slope, and 2 or more also give a curvature.
  degree: Int = 2,
  // A step between two samples that's longer than this is a gap, which no fit spans. Leave some
  // room above the usual step, since times are rounded: 0.8 - 0.7 is a little over 0.1.
  max_step: F64? = none,
  // For readings that wrap around, such as 360 for a compass. Each is taken to have gone the short
  // way round from the one before, and the smoothed value keeps counting until a gap. Something
  // that really moves half a period or more between samples may be misread.
  period: F64? = none,
}

pub type OptionsError =
  | negative_degree
  | window_too_small
  | delay_outside_window
  | max_step_not_positive
  | invalid_period

OptionsError is Shown {
  fn text(self) -> Text {
    match self {
      :negative_degree => "the degree can't be negative"
      :window_too_small => "the window must be larger than the degree"
      :delay_outside_window => "the delay must be at least 0 and less than the window"
      :max_step_not_positive => "max_step must be a number greater than 0"
      :invalid_period => "the period must be a finite number greater than 0"
    }
  }
}

// A window and a delay that are measured in time. A sample is fitted to those no more than `back`
// before it and no more than `ahead` after it, however many they are.
pub data TimeOptions {
  back: F64,
  // This is also the delay. With 0, each sample is answered as it's added.
  ahead: F64,
  // A window with fewer distinct times than this takes in earlier ones, as far as a gap. It's the
  // degree plus one unless you say.
  least: Int? = none,
  // These three mean what they do in Options.
  degree: Int = 2,
  max_step: F64? = none,
  period: F64? = none,
}

// This is apart from OptionsError, so that a caller's `match` on that needs no cases for a time
// window.
pub type TimeOptionsError =
  | negative_degree
  | invalid_back
  | invalid_ahead
  | least_too_small
  | max_step_not_positive
  | invalid_period

TimeOptionsError is Shown {
  fn text(self) -> Text {
    match self {
      :negative_degree => "{OptionsError.negative_degree}"
      :invalid_back => "back must be a finite number that's at least 0"
      :invalid_ahead => "ahead must be a finite number that's at least 0"
      :least_too_small => "least must be at least 1"
      :max_step_not_positive => "{OptionsError.max_step_not_positive}"
      :invalid_period => "{OptionsError.invalid_period}"
    }
  }
}

// A sample is also `out_of_order` if it's earlier than a time that was given to `advance_to`.
pub type SampleError = time_not_finite | value_not_finite | out_of_order

SampleError is Shown {
  fn text(self) -> Text {
    match self {
      :time_not_finite => "the time isn't a finite number"
      :value_not_finite => "the value isn't a finite number"
      :out_of_order =>
        "the time is earlier than the previous sample's, or than a time that was told"
    }
  }
}

// Options of either kind that have been checked.
type Settings { reach: Reach, degree: Int, max_step: F64?, period: Period? } where degree >= 0

fn Settings.new(options: Options) -> Settings fails OptionsError {
  if options.degree < 0 { fail :negative_degree }
  if options.window <= options.degree { fail :window_too_small }
  if not is_usable_step(options.max_step) { fail :max_step_not_positive }
  if not is_usable_period(options.period) { fail :invalid_period }

  delay = match options.delay {
    :immediate => 0
    :centered => (options.window - 1) / 2
    :samples(count) => count
  }

  if delay < 0 or delay >= options.window { fail :delay_outside_window }
  count = Count { size: options.window, delay }
  period = options.period.map(length => Period.new(length))
  Settings { reach: :counted(count), degree: options.degree, max_step: options.max_step, period }
}

fn Settings.timed(options: TimeOptions) -> Settings fails TimeOptionsError {
  if options.degree < 0 { fail :negative_degree }
  if not (0.0 <= options.back < F64.infinity()) { fail :invalid_back }
  if not (0.0 <= options.ahead < F64.infinity()) { fail :invalid_ahead }
  if options.least is some(least) and least < 1 { fail :least_too_small }
  if not is_usable_step(options.max_step) { fail :max_step_not_positive }
  if not is_usable_period(options.period) { fail :invalid_period }

  least_steps = if options.least is some(least) { least - 1 } else { options.degree }
  span = Span { back: options.back, ahead: options.ahead, least_steps }
  period = options.period.map(length => Period.new(length))
  Settings { reach: :timed(span), degree: options.degree, max_step: options.max_step, period }
}

fn is_usable_step(max_step: F64?) -> Bool {
  if max_step is some(step) { step > 0.0 } else { true }
}

fn is_usable_period(period: F64?) -> Bool {
  if period is some(length) { 0.0 < length < F64.infinity() } else { true }
}

fn Settings.is_gap(self, from: F64, to: F64) -> Bool {
  @max_step is some(longest) and to - from > longest
}

// The estimate for `window[at]`, from the whole window. `winding` is for its last sample.
fn Settings.estimate(self, window: [Sample], at: Int, winding: Winding) -> Estimate {
  require 0 <= at < window.size

  claim is_fit(result, window, at, @degree, @period, winding)

  if @period is some(period) {
    period.estimate(window, at, @degree, winding)
  } else {
    fit.estimate(window, at, @degree)
  }
}

// The estimates for `window[first..end]`, which all have the whole window, and so share one fit.
fn Settings.estimates(
  self,
  window: [Sample],
  first: Int,
  end: Int,
  winding: Winding,
) -> List<Estimate> {
  require 0 <= first < end <= window.size

  claim result.size == end - first
  claim every i, estimate in result {
    is_fit(estimate, window, first + i, @degree, @period, winding)
  }

  if @period is some(period) {
    shared = period.fit(window, @degree, winding)
    List.filled_by(end - first, i => shared.estimate(window, first + i))
  } else {
    shared = Fit.new(window, @degree)
    List.filled_by(end - first, i => shared.estimate(window, first + i))
  }
}

// Drops the samples that are before the window of the oldest pending one, or else of any that may
// come at `now`. No later window starts any earlier.
fn Settings.trim(self, edit window: Window, pending: Size, now: F64) {
  require pending <= window.size()
  proved require if @reach is :counted(count) { pending <= count.size }

  spec before = (old window).samples()

  claim pending <= window.size() and (window.size() == 0) == before.is_empty()
  claim @reach.keeps(window.samples(), before, earliest_time(before, pending, now))

  window.trim(
    @reach,
    if pending > 0 { window.samples()[window.size() - pending].time } else { now },
  )
}

pub type Smoother {
  settings: Settings,
  // The latest samples since the last gap, oldest first, as far back as an estimate may need them.
  window: Window = Window.new(),
  // How many of the latest samples are still waiting for their estimates.
  pub readonly pending: Size = 0,
  // The latest time that a sample has had or that has been told. No sample may be earlier.
  now: F64 = -F64.infinity(),
  // With a period, how far the readings have turned from the last gap to the latest sample.
  winding: Winding = Winding {},
  // Every sample since the last gap. Only claims have this, so it takes no memory.
  run: ProofOnly<List<Sample>> = proof_only([]),
} where pending <= window.size()
  claim is_in_order(@run) and has_no_gap(@run, @settings.max_step)
  claim not @now.is_nan() and every sample in @run { sample.time <= @now }

  // The turns are counted from these samples alone, so none from before a gap is carried over.
  claim identical(@winding, winding_of(@run, @settings.period))

  // Just one window is kept, which is that of the next estimate.
  claim @settings.reach.keeps(
    @window.samples(),
    @run,
    earliest_time(@window.samples(), @pending, @now),
  )
  claim (@window.size() == 0) == @run.is_empty()
  claim if @settings.reach is :counted(count) { @window.size() <= count.size }

  // No estimate is overdue.
  claim match @settings.reach {
    :counted(count) => @pending <= count.delay
    :timed(span) => every sample in @waiting() {
      span.ahead > 0.0 and not (@now - sample.time > span.ahead)
    }
  }

pub fn Smoother.new(options: Options) -> Smoother fails OptionsError {
  claim succeeds == options.are_usable()
  claim if fails OptionsError(error) { options.has_fault(error) }
  claim if succeeds { identical(result, Smoother { settings: result.settings }) }
  claim if succeeds { result.settings.follow(options) }

  Smoother { settings: Settings.new(options) }
}

// Makes a smoother whose window and delay are measured in time.
pub fn Smoother.timed(options: TimeOptions) -> Smoother fails TimeOptionsError {
  claim succeeds == options.are_usable()
  claim if fails TimeOptionsError(error) { options.has_fault(error) }
  claim if succeeds { identical(result, Smoother { settings: result.settings }) }
  claim if succeeds { result.settings.follow_timed(options) }

  Smoother { settings: Settings.timed(options) }
}

// Adds a sample, and returns the estimates that are now due, oldest first. If it follows a gap, all
// those that were pending are due. Otherwise a counted window gives one at most, and a time window
// gives those of the samples that are more than `ahead` before this one.
//
// Samples may share a time. One that's refused changes nothing, so you can carry on with the next.
pub fn Smoother.push(edit self, time: F64, value: F64) -> List<Estimate> fails SampleError {
  claim fails == (not time.is_finite() or not value.is_finite() or time < old @now)
  claim if fails SampleError(reason) { has_fault(Sample { time, value }, old @now, reason) }
  claim if fails { identical(self, old self) } else { identical(@now, time) }
  claim identical(@settings, old @settings)

  // Each sample that was waiting, and this one, is now either answered or waiting, and not both.
  claim if succeeds {
    identical(answered(result) + @waiting(), (old self).waiting() + [Sample { time, value }])
  }

  // The sample joins those since the last gap, or is the first after a new one.
  spec is_joined = not (old self).is_gap_before(time)

  claim if succeeds {
    identical(@run, (if is_joined { old @run } else { [] }) + [Sample { time, value }])
  }

  // An estimate comes as soon as the delay has passed, and no sooner.
  claim if succeeds {
    match @settings.reach {
      :counted(count) => @pending == min(if is_joined { old @pending + 1 } else { 1 }, count.delay)
      :timed(span) => (@pending == 0) == (span.ahead == 0.0)
        and every i in 0..old @pending { (i < result.size) == (old self).is_due(i, time) }
    }
  }

  // Those that this time made due are fitted without this sample, and any other is fitted with it.
  claim if succeeds {
    every i, estimate in result {
      if (old self).is_due(i, time) { (old self).gives(estimate, i) } else { @gives(estimate, -1) }
    }
  }

  if not time.is_finite() { fail :time_not_finite }
  if not value.is_finite() { fail :value_not_finite }
  if time < @now { fail :out_of_order }

  var estimates = @advance_to(time)
  if @add(Sample { time, value }) is some(due) { estimates.push(due) }
  estimates
}

// Tells the time without a sample, and returns the estimates that are now due, oldest first. Call
// it while a sensor is quiet. If a gap is now certain, all those that were pending are due.
//
// It's your promise that no earlier sample will come, and `push` refuses one until you call
// `declare_gap`. A time that has already passed does nothing.
pub fn Smoother.advance_to(edit self, time: F64) -> List<Estimate> fails SampleError {
  claim fails == not time.is_finite()
  claim if fails SampleError(reason) { reason is :time_not_finite }
  claim if fails or time < old @now { identical(self, old self) } else { identical(@now, time) }
  claim identical(@settings, old @settings)
  claim if succeeds {
    identical(answered(result) + @waiting(), (old self).waiting())
  }

  claim if succeeds {
    every i, estimate in result { (old self).gives(estimate, i) }
  }

  claim if succeeds and time >= old @now {
    identical(@run, if (old self).is_gap_before(time) { [] } else { old @run })
      and every i in 0..old @pending { (i < result.size) == (old self).is_due(i, time) }
  }

  if not time.is_finite() { fail :time_not_finite }
  if time < @now { return [] }

  var estimates = List<Estimate>()
  if @window.samples().last() is some(last) and @settings.is_gap(last.time, time) {
    estimates = @declare_gap()
  } else if @settings.reach is :timed(span) {
    return @release(span.count_due(@window.samples()[@window.size() - @pending..], time), time)
  }

  @now = time
  estimates
}

// Moves the window on by one sample, and returns the estimate that can't wait for any more.
fn Smoother.add(edit self, sample: Sample) -> Estimate? {
  proved require identical(sample.time, @now) and not @is_gap_before(@now)

  claim identical(@settings, old @settings) and identical(@now, old @now)
  claim identical(@run, old @run + [sample])
  claim (result is none) == @settings.reach.can_wait(old @pending)
  claim @pending == old @pending + if result is none { 1 } else { 0 }
  claim if result is some(estimate) { @gives(estimate, -1) }

  spec dropped = @run.size - @window.size()
  spec earliest = earliest_time(@window.samples(), @pending, @now)

  // A new sample can only add to the distinct times, so none that was dropped is needed again.
  proof reach.longer_run_skips_too(@settings.reach, @run, dropped, earliest, sample)
  if @settings.period is some(period) {
    @winding = if @window.samples().last() is some(last) {
      period.follow(@winding, last.value, sample.value)
    } else {
      period.start(sample.value)
    }
  }

  @window.push(sample)
  @run = proof_only(@run + [sample])
  proof kept_are_enough(@settings, @window.samples(), @run, earliest)
  can_wait = @settings.reach.can_wait(@pending)
  if can_wait { @pending += 1 }
  @settings.trim(edit @window, @pending, @now)
  if can_wait { return none }
  @settings.estimate(@window.samples(), @window.size() - 1 - @pending, @winding)
}

// Answers the oldest `count` of the pending samples, and moves the time on to `now`.
fn Smoother.release(edit self, count: Int, now: F64) -> List<Estimate> {
  require 0 <= count <= @pending
  proved require @now <= now
  proved require if @settings.reach is :timed(span) {
    every sample in @waiting()[count..] { not (now - sample.time > span.ahead) }
  }

  claim identical(self, Smoother {
    ..old self,
    window: @window,
    pending: old @pending - count,
    now,
  })

  claim result.size == count and every i, estimate in result { (old self).gives(estimate, i) }

  var estimates = List<Estimate>()
  while estimates.size < count {
    estimates.append(@answer_from_window(count - estimates.size))
  }

  proof kept_are_enough(
    @settings,
    @window.samples(),
    @run,
    earliest_time(@window.samples(), @pending, @now),
  )
  @now = now
  @settings.trim(edit @window, @pending, @now)
  estimates
}

// Answers the oldest pending sample, and those after it that have the same window, up to `most`.
fn Smoother.answer_from_window(edit self, most: Int) -> List<Estimate> {
  require 1 <= most <= @pending

  claim 1 <= result.size <= most and every i, estimate in result { (old self).gives(estimate, i) }
  claim identical(self, Smoother {
    ..old self,
    window: @window,
    pending: old @pending - result.size,
  })

  proof kept_are_enough(
    @settings,
    @window.samples(),
    @run,
    earliest_time(@window.samples(), @pending, @now),
  )
  (samples, first) = (@window.samples(), @window.size() - @pending)
  var end = first + 1
  while end < first + most and @window.is_all_taken(@settings.reach, samples[end].time) {
    invariant every i in first..end { @settings.reach.starts_at(samples, samples[i].time, 0) }

    end += 1
  }

  estimates = @settings.estimates(samples, first, end, @winding)
  @pending -= estimates.size
  @settings.trim(edit @window, @pending, @now)
  estimates
}

// Returns the estimates of all the pending samples, without waiting for later ones. Call it at the
// end of the data. If more samples follow, their fits still use the earlier ones.
pub fn Smoother.flush(edit self) -> List<Estimate> {
  claim identical(answered(result), (old self).waiting())
  claim every i, estimate in result { (old self).gives(estimate, i) }
  claim identical(self, Smoother { ..old self, window: @window, pending: 0 })

  @release(@pending, @now)
}

// Flushes, and then starts afresh, so that no fit has samples from both sides of this call. Use it
// when a sensor is reconnected or its clock is reset. The next sample may have any time, even one
// before a time that was told.
pub fn Smoother.declare_gap(edit self) -> List<Estimate> {
  claim identical(answered(result), (old self).waiting())
  claim every i, estimate in result { (old self).gives(estimate, i) }

  // Nothing is remembered, so nothing can reach a later fit.
  claim identical(self, Smoother { settings: old @settings })

  estimates = @flush()
  @window = Window.new()
  @winding = Winding {}
  @run = proof_only([])
  @now = -F64.infinity()
  estimates
}

// Says which sample of a series was refused, and why.
pub data BadSample { index: Int, reason: SampleError }

BadSample is Shown {
  fn text(self) -> Text { "sample at index {@index}: {@reason}" }
}

// Smooths a whole series, and returns an estimate for each sample, in the same order.
pub fn smooth(samples: [Sample], options: Options) -> List<Estimate>
    fails OptionsError | BadSample {
  claim succeeds == (options.are_usable() and is_good_series(samples))
  claim if fails OptionsError(error) { options.has_fault(error) }
  claim if fails BadSample { index, reason } { is_first_bad(samples, index, reason) }

  claim if succeeds { identical(answered(result), samples) }

  // Each estimate is the fit of the chosen degree, through the window that the options call for.
  claim if succeeds {
    every i, estimate in result { options.calls_for(estimate, samples, i) }
  }

  // Whatever those windows are, none is too large, and each lies on one side of every gap.
  claim if succeeds {
    every estimate in result {
      1 <= estimate.window_size <= options.window
        and estimate.window_start <= estimate.time <= estimate.window_end
    }
  }

  claim if succeeds {
    every estimate in result { spans_no_gap(estimate, samples, options.max_step) }
  }

  settings = Settings.new(options)
  estimates = smooth_with(samples, settings)
  prove every i, estimate in estimates { options.calls_for(estimate, samples, i) } by {
    counted_windows_agree(settings, options, estimate, samples, i)
  }

  estimates
}

// Does what `smooth` does, with a window and a delay that are measured in time.
pub fn smooth_timed(samples: [Sample], options: TimeOptions) -> List<Estimate>
    fails TimeOptionsError | BadSample {
  claim succeeds == (options.are_usable() and is_good_series(samples))
  claim if fails TimeOptionsError(error) { options.has_fault(error) }
  claim if fails BadSample { index, reason } { is_first_bad(samples, index, reason) }
  claim if succeeds { identical(answered(result), samples) }

  // Each estimate is the fit of the chosen degree, through the window that the options call for.
  claim if succeeds { Settings.timed(options).follow_timed(options) }
  claim if succeeds {
    every i, estimate in result { Settings.timed(options).call_for(estimate, samples, i) }
  }

  // Whatever those windows are, none looks too far ahead, and each lies on one side of every gap.
  claim if succeeds {
    every estimate in result {
      estimate.window_start <= estimate.time <= estimate.window_end
        and estimate.window_end - estimate.time <= options.ahead
        and spans_no_gap(estimate, samples, options.max_step)
    }
  }

  settings = Settings.timed(options)
  estimates = smooth_with(samples, settings)
  prove every i, estimate in estimates { settings.bound(estimate, samples) } by {
    windows_are_bounded(settings, estimate, samples, i)
  }

  estimates
}

fn smooth_with(samples: [Sample], settings: Settings) -> List<Estimate> fails BadSample {
  claim succeeds == is_good_series(samples)
  claim if fails BadSample { index, reason } { is_first_bad(samples, index, reason) }
  claim if succeeds { identical(answered(result), samples) }
  claim if succeeds {
    every i, estimate in result { settings.call_for(estimate, samples, i) }
  }

  var smoother = Smoother { settings }, estimates = List<Estimate>()
  for index, sample in samples {
    invariant identical(smoother.now, latest_time(samples[..index]))
    invariant identical(answered(estimates) + smoother.waiting(), samples[..index])
    invariant smoother.has_read(samples, index)
    invariant every i, estimate in estimates { settings.call_for(estimate, samples, i) }

    spec before = smoother
    due = smoother.push(sample.time, sample.value) catch reason { fail BadSample { index, reason } }
    prove every i, estimate in due { settings.call_for(estimate, samples, estimates.size + i) } by {
      if before.is_due(i, sample.time) {
        answered_when_past(before, samples, index, estimate, i)
      } else {
        answered_at_once(smoother, samples, index + 1, estimate)
      }
    }

    estimates.append(due)
  }

  estimates + smoother.flush()
}

// The rest of this file defines the words that claims use.

// The samples that have been accepted, and have no estimate yet.
pub spec fn Smoother.waiting(self) -> [Sample] { @window.samples()[@window.size() - @pending..] }

// The samples that these are the estimates of.
pub spec fn answered(estimates: [Estimate]) -> [Sample] {
  estimates.map(estimate => Sample { time: estimate.time, value: estimate.raw })
}

// Whether this is the estimate of `@waiting()[i]`, from all the samples since the last gap. The
// sample that was answered last is at -1.
spec fn Smoother.gives(self, estimate: Estimate, i: Int) -> Bool {
  @settings.gives(estimate, @run, @run.size - @pending + i)
}

// Whether this is the fit for `run[at]`, through exactly the samples of `run` that its window
// takes, with any turns counted from the start of `run`.
spec fn Settings.gives(self, estimate: Estimate, run: [Sample], at: Int) -> Bool {
  @gives_with(estimate, run, at, winding_of(run, @period))
}

spec fn Settings.gives_with(
  self,
  estimate: Estimate,
  run: [Sample],
  at: Int,
  winding: Winding,
) -> Bool {
  start = run.size - estimate.window_size
  0 <= start <= at < run.size
    and @reach.starts_at(run, run[at].time, start)
    and is_fit(estimate, run[start..], at - start, @degree, @period, winding)
}

spec fn is_fit(
  estimate: Estimate,
  window: [Sample],
  at: Int,
  degree: Int,
  period: Period?,
  winding: Winding,
) -> Bool {
  require 0 <= at < window.size, 0 <= degree <= Int.max_value()

  window.size <= Size.max_items()
    and (if period is none { identical(estimate, fit.estimate(window, at, degree)) })
    and (if period is some(known) {
      identical(estimate, known.estimate(window, at, degree, winding))
    })
    and estimate.is_for(window[at])
    and estimate.describes(window)
}

// Whether `@waiting()[i]` has to be answered, once no sample can come before `time`.
spec fn Smoother.is_due(self, i: Int, time: F64) -> Bool {
  if not (0 <= i < @pending) { return false }
  @is_gap_before(time)
    or (@settings.reach is :timed(span) and time - @waiting()[i].time > span.ahead)
}

spec fn Smoother.is_gap_before(self, time: F64) -> Bool {
  @run.last() is some(last) and @settings.max_step is some(longest) and time - last.time > longest
}

// The earliest time that a sample without an estimate has, or may come to have.
spec fn earliest_time(window: [Sample], pending: Int, now: F64) -> F64 {
  if 0 < pending <= window.size { window[window.size - pending].time } else { now }
}

spec fn spans_no_gap(estimate: Estimate, samples: [Sample], max_step: F64?) -> Bool {
  longest = max_step else return true
  every i in 1..samples.size {
    (before, after) = (samples[i - 1].time, samples[i].time)
    if after - before > longest {
      estimate.window_end <= before or after <= estimate.window_start
    }
  }
}

spec fn has_no_gap(samples: [Sample], max_step: F64?) -> Bool {
  longest = max_step else return true
  every i in 1..samples.size { not (samples[i].time - samples[i - 1].time > longest) }
}

pub spec fn Options.are_usable(self) -> Bool {
  0 <= @degree < @window
    and (if @delay is :samples(count) { 0 <= count < @window })
    and (if @max_step is some(step) { step > 0.0 })
    and (if @period is some(length) { length.is_finite() and length > 0.0 })
}

spec fn Options.has_fault(self, error: OptionsError) -> Bool {
  match error {
    :negative_degree => @degree < 0
    :window_too_small => @window <= @degree
    :delay_outside_window => @delay is :samples(count) and not (0 <= count < @window)
    :max_step_not_positive => @max_step is some(step) and not (step > 0.0)
    :invalid_period => @period is some(length) and (not length.is_finite() or length <= 0.0)
  }
}

pub spec fn TimeOptions.are_usable(self) -> Bool {
  @degree >= 0
    and (@back.is_finite() and @back >= 0.0)
    and (@ahead.is_finite() and @ahead >= 0.0)
    and (if @least is some(least) { least >= 1 })
    and (if @max_step is some(step) { step > 0.0 })
    and (if @period is some(length) { length.is_finite() and length > 0.0 })
}

spec fn TimeOptions.has_fault(self, error: TimeOptionsError) -> Bool {
  match error {
    :negative_degree => @degree < 0
    :invalid_back => not @back.is_finite() or @back < 0.0
    :invalid_ahead => not @ahead.is_finite() or @ahead < 0.0
    :least_too_small => @least is some(least) and least < 1
    :max_step_not_positive => @max_step is some(step) and not (step > 0.0)
    :invalid_period => @period is some(length) and (not length.is_finite() or length <= 0.0)
  }
}

spec fn is_first_bad(samples: [Sample], index: Int, reason: SampleError) -> Bool {
  0 <= index < samples.size
    and is_good_series(samples[..index])
    and has_fault(samples[index], latest_time(samples[..index]), reason)
}

spec fn is_good_series(samples: [Sample]) -> Bool {
  is_in_order(samples)
    and every sample in samples { sample.time.is_finite() and sample.value.is_finite() }
}

spec fn latest_time(samples: [Sample]) -> F64 { samples.last()?.time else -F64.infinity() }

spec fn has_fault(sample: Sample, now: F64, reason: SampleError) -> Bool {
  match reason {
    :time_not_finite => not sample.time.is_finite()
    :value_not_finite => not sample.value.is_finite()
    :out_of_order => sample.time < now
  }
}

spec fn Settings.follow(self, options: Options) -> Bool {
  :counted(count) = @reach else return false
  is_delay_right = match options.delay {
    :immediate => count.delay == 0
    :centered => count.size - 2 <= 2 * count.delay < count.size
    :samples(delay) => count.delay == delay
  }

  is_delay_right
    and count.size == options.window
    and @degree == options.degree
    and identical(@max_step, options.max_step)
    and identical(@period, period_of(options.period))
}

spec fn Settings.follow_timed(self, options: TimeOptions) -> Bool {
  @reach is :timed(span)
    and identical(span.back, options.back)
    and identical(span.ahead, options.ahead)
    and span.least_steps + 1 == (options.least else options.degree + 1)
    and @degree == options.degree
    and identical(@max_step, options.max_step)
    and identical(@period, period_of(options.period))
}

spec fn period_of(length: F64?) -> Period? {
  if length is some(known) and 0.0 < known < F64.infinity() { Period.new(known) } else { none }
}

// Whether this is the estimate that these settings call for at `samples[i]`.
spec fn Settings.call_for(self, estimate: Estimate, samples: [Sample], i: Int) -> Bool {
  require 0 <= i < samples.size

  start = run_start(samples, @max_step, i)
  @gives(estimate, samples[start..@window_end(samples, i, i + 1)], i - start)
}

// The first index from `end` on that's too late for the window of `samples[i]`, or is past a gap.
spec fn Settings.window_end(self, samples: [Sample], i: Int, end: Int) -> Int {
  require 0 <= i < end <= samples.size

  claim end <= result <= samples.size and @is_past(samples, i, result)
  claim every j in end..result { not @is_past(samples, i, j) }
  decreases samples.size - end

  if @is_past(samples, i, end) { end } else { @window_end(samples, i, end + 1) }
}

spec fn Settings.is_past(self, samples: [Sample], i: Int, later: Int) -> Bool {
  require 0 <= i < later

  is_boundary(samples, @max_step, later) or @reach.is_beyond(samples, i, later)
}

// Whether this is the estimate that these options call for at `samples[i]`.
spec fn Options.calls_for(self, estimate: Estimate, samples: [Sample], i: Int) -> Bool {
  require @are_usable(), 0 <= i < samples.size <= 1 << 48

  (start, end) = @window_for(samples, i)
  period = period_of(@period)
  winding = winding_of(samples[run_start(samples, @max_step, i)..end], period)
  is_fit(estimate, samples[start..end], i - start, @degree, period, winding)
}

// The range of samples that are fitted for `samples[i]`. It reaches forward by the delay, and then
// back until the window is full, and it stops short at a gap or at either end of the series.
spec fn Options.window_for(self, samples: [Sample], i: Int) -> (Int, Int) {
  require 0 <= i < samples.size

  end = min(i + 1 + @delay_in_samples(), run_end(samples, @max_step, i))
  (max(end - @window, run_start(samples, @max_step, i)), end)
}

spec fn Options.delay_in_samples(self) -> Int {
  match @delay {
    :immediate => 0
    :centered => (@window - 1) / 2
    :samples(count) => count
  }
}

// Gaps divide a series into runs. `samples[i]` is in the one from run_start up to run_end.
spec fn run_start(samples: [Sample], max_step: F64?, i: Int) -> Int {
  require 0 <= i < samples.size

  claim 0 <= result <= i and is_boundary(samples, max_step, result)
  claim every j in result + 1..=i { not is_boundary(samples, max_step, j) }

  if is_boundary(samples, max_step, i) { i } else { run_start(samples, max_step, i - 1) }
}

spec fn run_end(samples: [Sample], max_step: F64?, i: Int) -> Int {
  require 0 <= i < samples.size

  claim i < result <= samples.size and is_boundary(samples, max_step, result)
  claim every j in i + 1..result { not is_boundary(samples, max_step, j) }
  decreases samples.size - i

  if is_boundary(samples, max_step, i + 1) { i + 1 } else { run_end(samples, max_step, i + 1) }
}

// Whether there's a gap, or an end of the series, just before index i.
spec fn is_boundary(samples: [Sample], max_step: F64?, i: Int) -> Bool {
  not (0 < i < samples.size)
    or (max_step is some(longest) and samples[i].time - samples[i - 1].time > longest)
}
