// Why a period changes no window and no delay. The law itself is in proved.stet.
part of slopes

// Whether these smoothers differ in nothing but their periods and their counts of turns.
internal spec fn Smoother.keeps_pace_with(self, other: Smoother) -> Bool {
  identical(@settings, Settings { ..other.settings, period: @settings.period })
    and identical(@run, other.run)
    and identical(@now, other.now)
    and @pending == other.pending
}

// Whether these are the estimates of the same samples, from the same windows.
internal spec fn have_same_windows(a: [Estimate], b: [Estimate]) -> Bool {
  a.size == b.size and every i, estimate in a { has_same_window(estimate, b[i]) }
}

spec fn has_same_window(a: Estimate, b: Estimate) -> Bool {
  identical(a.time, b.time)
    and identical(a.raw, b.raw)
    and identical(a.window_start, b.window_start)
    and identical(a.window_end, b.window_end)
    and a.window_size == b.window_size
}

internal proof fn pushing_keeps_pace(
  a: Smoother,
  b: Smoother,
  sample: Sample,
  a_after: Smoother,
  a_due: [Estimate],
  b_after: Smoother,
  b_due: [Estimate],
) {
  require a.keeps_pace_with(b)
  require a_after.is_after_push(a, sample, a_due), b_after.is_after_push(b, sample, b_due)

  claim a_after.keeps_pace_with(b_after) and have_same_windows(a_due, b_due)

  prove identical(a.waiting(), b.waiting())
  prove a_due.size == b_due.size
  prove a_after.keeps_pace_with(b_after)
  prove every i, estimate in a_due { has_same_window(estimate, b_due[i]) } by {
    if a.is_due(i, sample.time) {
      one_window(a, b, i, estimate, b_due[i])
    } else {
      // This estimate couldn't wait, so it was fitted with the new sample.
      one_window(a_after, b_after, -1, estimate, b_due[i])
    }
  }
}

// The samples since the last gap settle each window, whatever the period.
proof fn one_window(a: Smoother, b: Smoother, i: Int, of_a: Estimate, of_b: Estimate) {
  require a.keeps_pace_with(b), a.gives(of_a, i), b.gives(of_b, i)

  claim has_same_window(of_a, of_b)
}
