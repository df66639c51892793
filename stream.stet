// The steps that a Smoother's public calls are made of.
part of slopes

// Where the oldest pending sample is in the window. With none, that's just past its end.
fn Smoother.oldest_pending(self) -> Size { @window.size() - @pending }

// Moves the time on, once the estimates that it makes due have been given.
fn Smoother.set_time(edit self, now: F64) {
  proved require @now <= now
  proved require if @settings.reach is :timed(span) {
    every sample in @waiting() { not (now - sample.time > span.ahead) }
  }

  claim identical(self, Smoother { ..old self, window: @window, now })

  proof kept_are_enough(self)
  @now = now

  // The time only moves a time window, and not while that's held by a pending sample.
  if @settings.reach is :timed(_) and @pending == 0 { @settings.trim(edit @window, @pending, @now) }
}

// Answers all the pending samples, and forgets every sample. The time stays as it is.
fn Smoother.end_run(edit self) -> List<Estimate> {
  claim identical(answered(result), (old self).waiting())
  claim every i, estimate in result { (old self).gives(estimate, i) }
  claim identical(self, Smoother { settings: old @settings, now: old @now })

  estimates = @flush()
  @window = Window.new()
  @winding = Winding {}
  @run = proof_only([])
  estimates
}

// Moves the window on by one sample, and returns the estimate that can't wait for any more.
fn Smoother.add(edit self, sample: Sample) -> Estimate? {
  proved require identical(sample.time, @now) and not @is_gap_before(@now)

  claim identical(@settings, old @settings) and identical(@now, old @now)
  claim identical(@run, old @run + [sample])
  claim (result is none) == @settings.reach.can_wait(old @pending)
  claim @pending == old @pending + if result is none { 1 } else { 0 }
  claim if result is some(estimate) { @gives(estimate, -1) }

  proof kept_and_next_are_enough(self, sample)
  if @settings.period is some(period) {
    @winding = if @window.samples().last() is some(last) {
      period.next_winding(@winding, last.value, sample.value)
    } else {
      period.first_winding(sample.value)
    }
  }

  @window.push(sample)
  @run = proof_only(@run + [sample])
  can_wait = @settings.reach.can_wait(@pending)
  if can_wait { @pending += 1 }
  @settings.trim(edit @window, @pending, @now)
  if can_wait { return none }
  samples = @window.samples()
  @settings.fit(samples, @winding).estimate(samples, @oldest_pending() - 1)
}

// Answers the oldest `count` of the pending samples.
fn Smoother.answer_oldest(edit self, count: Int) -> List<Estimate> {
  require 0 <= count <= @pending

  claim identical(self, Smoother { ..old self, window: @window, pending: old @pending - count })
  claim result.size == count and every i, estimate in result { (old self).gives(estimate, i) }

  var estimates = List<Estimate>()
  while estimates.size < count {
    estimates.append(@answer_from_window(count - estimates.size))
  }

  estimates
}

// Answers the oldest pending sample, and those after it that have the same window, up to `most`.
fn Smoother.answer_from_window(edit self, most: Int) -> List<Estimate> {
  require 1 <= most <= @pending

  claim 1 <= result.size <= most and every i, estimate in result { (old self).gives(estimate, i) }
  claim identical(self, Smoother {
    ..old self,
    window: @window,
    pending: old @pending - result.size,
  })

  proof kept_are_enough(self)
  (samples, first) = (@window.samples(), @oldest_pending())
  var end = first + 1
  while end < first + most and @window.is_all_taken(@settings.reach, samples[end].time) {
    invariant every i in first..end { @settings.reach.starts_at(samples, samples[i].time, 0) }

    end += 1
  }

  shared = @settings.fit(samples, @winding)
  estimates = List.filled_by(end - first, i => shared.estimate(samples, first + i))
  @pending -= estimates.size
  @settings.trim(edit @window, @pending, @now)
  estimates
}

// The rest of this file defines the words that claims use.

// The samples that have been accepted, and have no estimate yet.
pub spec fn Smoother.waiting(self) -> [Sample] { @window.samples()[@window.size() - @pending..] }

// The samples that these are the estimates of.
pub spec fn answered(estimates: [Estimate]) -> [Sample] {
  estimates.map(estimate => Sample { time: estimate.time, value: estimate.raw })
}

// Whether this is the estimate of `@waiting()[i]`, from all the samples since the last gap. The
// sample that was answered last is at -1.
spec fn Smoother.gives(self, estimate: Estimate, i: Int) -> Bool {
  @settings.gives(estimate, @run, @run.size - @pending + i)
}

// Whether `@waiting()[i]` has to be answered, once no sample can come before `time`.
spec fn Smoother.is_due(self, i: Int, time: F64) -> Bool {
  if not (0 <= i < @pending) { return false }
  @is_gap_before(time)
    or (@settings.reach is :timed(span) and time - @waiting()[i].time > span.ahead)
}

spec fn Smoother.is_gap_before(self, time: F64) -> Bool {
  @run.last() is some(last) and @settings.max_step is some(longest) and time - last.time > longest
}

// The earliest time that a sample without an estimate has, or may come to have.
spec fn earliest_time(window: [Sample], pending: Int, now: F64) -> F64 {
  if 0 < pending <= window.size { window[window.size - pending].time } else { now }
}

spec fn has_no_gap(samples: [Sample], max_step: F64?) -> Bool {
  longest = max_step else return true
  every i in 1..samples.size { not (samples[i].time - samples[i - 1].time > longest) }
}
