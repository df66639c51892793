// Checks a user's options, and applies them to a window of samples.
part of slopes

// Options of either kind that have been checked.
type Settings { reach: Reach, degree: Int, max_step: F64?, period: Period? } where degree >= 0

fn Settings.new(options: Options) -> Settings fails OptionsError {
  if options.degree < 0 { fail :negative_degree }
  if options.window <= options.degree { fail :window_too_small }
  shared = Shared.new(options.max_step, options.period) catch fault { fail fault.counted }

  delay = match options.delay {
    :immediate => 0
    :centered => (options.window - 1) / 2
    :samples(count) => count
  }

  if delay < 0 or delay >= options.window { fail :delay_outside_window }
  shared.settings(:counted(Count { size: options.window, delay }), options.degree)
}

fn Settings.timed(options: TimeOptions) -> Settings fails TimeOptionsError {
  if options.degree < 0 { fail :negative_degree }
  if not (0.0 <= options.back < F64.infinity()) { fail :invalid_back }
  if not (0.0 <= options.ahead < F64.infinity()) { fail :invalid_ahead }
  if options.least is some(least) and least < 1 { fail :least_too_small }
  shared = Shared.new(options.max_step, options.period) catch fault { fail fault.timed }

  least_steps = if options.least is some(least) { least - 1 } else { options.degree }
  span = Span { back: options.back, ahead: options.ahead, least_steps }
  shared.settings(:timed(span), options.degree)
}

// The `max_step` and the `period` of either kind of options, once they've been checked.
type Shared { max_step: F64?, period: Period? }

// What can be wrong with those two, and how each kind of options reports it.
table SharedFault | counted: OptionsError  | timed: TimeOptionsError {
  bad_max_step    | :max_step_not_positive | :max_step_not_positive
  bad_period      | :invalid_period        | :invalid_period
}

fn Shared.new(max_step: F64?, period: F64?) -> Shared fails SharedFault {
  if max_step is some(step) and not (step > 0.0) { fail :bad_max_step }
  if period is some(length) and not (0.0 < length < F64.infinity()) { fail :bad_period }

  Shared { max_step, period: period.map(length => Period.new(length)) }
}

fn Shared.settings(self, reach: Reach, degree: Int) -> Settings {
  require degree >= 0

  Settings { reach, degree, max_step: @max_step, period: @period }
}

fn Settings.is_gap(self, from: F64, to: F64) -> Bool {
  @max_step is some(longest) and to - from > longest
}

// Every estimate is read from one of these fits, which is shared by the samples that one call
// answers from the same window. `winding` is for the window's last sample.
fn Settings.fit(self, window: [Sample], winding: Winding) -> Fit {
  require not window.is_empty()

  claim result.size() == window.size
  claim every at in 0..window.size {
    is_fit(result.estimate(window, at), window, at, @degree, @period, winding)
  }

  if @period is some(period) {
    period.fit(window, @degree, winding)
  } else {
    Fit.new(window, @degree)
  }
}

// Drops the samples that are before the window of the oldest pending one, or else of any that may
// come at `now`. No later window starts any earlier.
fn Settings.trim(self, edit window: Window, pending: Size, now: F64) {
  require pending <= window.size()
  proved require if @reach is :counted(count) { pending <= count.size }

  spec before = (old window).samples()

  claim pending <= window.size() and (window.size() == 0) == before.is_empty()
  claim @reach.keeps(window.samples(), before, earliest_time(before, pending, now))

  window.trim(
    @reach,
    if pending > 0 { window.samples()[window.size() - pending].time } else { now },
  )
}

// The rest of this file defines the words that claims use.

// Whether these settings say just what the options do.
spec fn Settings.are_from_counted(self, options: Options) -> Bool {
  :counted(count) = @reach else return false
  is_delay_right = match options.delay {
    :immediate => count.delay == 0
    :centered => count.size - 2 <= 2 * count.delay < count.size
    :samples(delay) => count.delay == delay
  }

  is_delay_right
    and count.size == options.window
    and @degree == options.degree
    and identical(@max_step, options.max_step)
    and identical(@period, period_of(options.period))
}

spec fn Settings.are_from_timed(self, options: TimeOptions) -> Bool {
  @reach is :timed(span)
    and identical(span.back, options.back)
    and identical(span.ahead, options.ahead)
    and span.least_steps + 1 == (options.least else options.degree + 1)
    and @degree == options.degree
    and identical(@max_step, options.max_step)
    and identical(@period, period_of(options.period))
}

spec fn period_of(length: F64?) -> Period? {
  if length is some(known) and 0.0 < known < F64.infinity() { Period.new(known) } else { none }
}

// Whether this is the fit for `run[at]`, through exactly the samples of `run` that its window
// takes, with any turns counted from the start of `run`.
spec fn Settings.gives(self, estimate: Estimate, run: [Sample], at: Int) -> Bool {
  @gives_with(estimate, run, at, winding_of(run, @period))
}

spec fn Settings.gives_with(
  self,
  estimate: Estimate,
  run: [Sample],
  at: Int,
  winding: Winding,
) -> Bool {
  start = run.size - estimate.window_size
  0 <= start <= at < run.size
    and @reach.starts_at(run, run[at].time, start)
    and is_fit(estimate, run[start..], at - start, @degree, @period, winding)
}

// Whether this is what `window[at]` gets from a fit of its own. So sharing a fit changes no answer.
spec fn is_fit(
  estimate: Estimate,
  window: [Sample],
  at: Int,
  degree: Int,
  period: Period?,
  winding: Winding,
) -> Bool {
  require 0 <= at < window.size, 0 <= degree <= Int.max_value()

  window.size <= Size.max_items()
    and (if period is none { identical(estimate, fit.estimate_alone(window, at, degree)) })
    and (if period is some(known) {
      identical(estimate, known.estimate_alone(window, at, degree, winding))
    })
    and estimate.is_for(window[at])
    and estimate.describes(window)
}
