// Why a period changes no window and no delay. The law itself is in proved.stet.
part of slopes

// Whether these smoothers differ in nothing but their periods and their counts of turns.
internal spec fn Smoother.keeps_pace_with(self, other: Smoother) -> Bool {
  identical(@settings, Settings { ..other.settings, period: @settings.period })
    and identical(@run, other.run)
    and identical(@now, other.now)
    and @pending == other.pending
}

// Whether these are the estimates of the same samples, from the same windows.
internal spec fn have_same_windows(a: [Estimate], b: [Estimate]) -> Bool {
  a.size == b.size and every i, estimate in a {
    identical(estimate.time, b[i].time)
      and identical(estimate.raw, b[i].raw)
      and identical(estimate.window_start, b[i].window_start)
      and identical(estimate.window_end, b[i].window_end)
      and estimate.window_size == b[i].window_size
  }
}
