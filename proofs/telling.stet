// Why telling the time changes no estimate. The law itself is in proved.stet.
part of slopes

// Whether this smoother has had the same calls as `other`, but has also been told the time. That
// has got it the `early` estimates, which `other` will give next whatever follows.
internal spec fn Smoother.is_ahead_of(self, other: Smoother, early: [Estimate]) -> Bool {
  identical(@settings, other.settings)
    and other.now <= @now
    and (identical(@run, other.run) or (@run.is_empty() and other.is_gap_before(@now)))
    and early.size == other.pending - @pending
    and every i, estimate in early { other.is_due(i, @now) and other.gives(estimate, i) }
}

internal proof fn telling_keeps_ahead(
  before: Smoother,
  after: Smoother,
  due: [Estimate],
  other: Smoother,
  early: [Estimate],
) {
  require before.is_ahead_of(other, early)
  require identical(after.settings, before.settings), before.now <= after.now
  require due.size == before.pending - after.pending
  require identical(after.run, before.run)
    or (after.run.is_empty() and before.is_gap_before(after.now))
  require every i, estimate in due { before.is_due(i, after.now) and before.gives(estimate, i) }

  claim after.is_ahead_of(other, early + due)

  same_are_due(before, other, early, after.now)
}

// At any later time, the untold smoother owes the early estimates, and then what the other does.
proof fn same_are_due(told: Smoother, untold: Smoother, early: [Estimate], time: F64) {
  require told.is_ahead_of(untold, early), told.now <= time

  claim if untold.is_gap_before(told.now) { untold.is_gap_before(time) }
  claim every i in 0..early.size { untold.is_due(i, time) } by {
    if told.settings.reach is :timed(span) {
      later_is_further(untold.waiting()[i].time, told.now, time, span.ahead)
    }
  }

  claim every i in 0..told.pending {
    told.is_due(i, time) == untold.is_due(early.size + i, time)
  } by {
    prove identical(told.run, untold.run)
    prove identical(told.waiting()[i], told.run[told.run.size - told.pending + i])
    prove identical(untold.waiting()[early.size + i], told.run[told.run.size - told.pending + i])
  }

  if untold.run.last() is some(last) and untold.settings.max_step is some(longest) {
    later_is_further(last.time, told.now, time, longest)
  }
}

// What `push` claims, of a sample that it accepts.
internal spec fn Smoother.is_after_push(
  self,
  before: Smoother,
  sample: Sample,
  due: [Estimate],
) -> Bool {
  is_joined = not before.is_gap_before(sample.time)
  identical(@settings, before.settings)
    and before.now <= sample.time
    and identical(@now, sample.time)
    and identical(@run, (if is_joined { before.run } else { [] }) + [sample])
    and due.size + @pending == before.pending + 1
    and match @settings.reach {
      :counted(count) =>
        @pending == min(if is_joined { before.pending + 1 } else { 1 }, count.delay)
      :timed(span) => (@pending == 0) == (span.ahead == 0.0)
        and every i in 0..before.pending { (i < due.size) == before.is_due(i, sample.time) }
    }
    and every i, estimate in due {
      if before.is_due(i, sample.time) { before.gives(estimate, i) } else { @gives(estimate, -1) }
    }
}

internal proof fn pushing_catches_up(
  told: Smoother,
  untold: Smoother,
  early: [Estimate],
  sample: Sample,
  told_after: Smoother,
  told_due: [Estimate],
  untold_after: Smoother,
  untold_due: [Estimate],
) {
  require told.is_ahead_of(untold, early)
  require told_after.is_after_push(told, sample, told_due),
    untold_after.is_after_push(untold, sample, untold_due)

  claim identical(early + told_due, untold_due) and told_after.is_ahead_of(untold_after, [])

  same_are_due(told, untold, early, sample.time)
  prove identical(told_after.run, untold_after.run)
  prove if early.size > 0 {
    untold.is_due(0, sample.time) and untold.is_due(early.size - 1, sample.time)
  }

  if told.settings.reach is :timed(span) {
    if span.ahead == 0.0 {
      prove told_after.pending == untold_after.pending
    } else {
      prove early.size <= untold_due.size <= untold.pending and told_due.size <= told.pending
      prove not untold.is_due(untold_due.size, sample.time)
    }
  }

  prove every i, estimate in early + told_due { identical(estimate, untold_due[i]) } by {
    if i < early.size {
      one_fit(untold, i, estimate, untold_due[i])
    } else {
      if untold.is_due(i, sample.time) { one_fit(untold, i, estimate, untold_due[i]) }
    }
  }
}

internal proof fn flushing_catches_up(
  told: Smoother,
  untold: Smoother,
  early: [Estimate],
  told_due: [Estimate],
  untold_due: [Estimate],
) {
  require told.is_ahead_of(untold, early)
  require told_due.size == told.pending, every i, estimate in told_due { told.gives(estimate, i) }
  require untold_due.size == untold.pending,
    every i, estimate in untold_due { untold.gives(estimate, i) }

  claim identical(early + told_due, untold_due)

  prove every i, estimate in early + told_due { identical(estimate, untold_due[i]) }
}

// The samples since the last gap settle each window, and so each estimate.
proof fn one_fit(smoother: Smoother, i: Int, a: Estimate, b: Estimate) {
  require smoother.gives(a, i), smoother.gives(b, i)

  claim identical(a, b)
}
