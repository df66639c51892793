// The options for each kind of window, as a user gives them.
part of slopes

// How many later samples an estimate waits for. Estimates are most accurate at the middle of the
// window, and `centered` waits for (window - 1) / 2 samples, rounded down.
pub type Delay = immediate | centered | samples(Int)

// A window and a delay that are counted in samples.
pub data Options {
  // The most samples that one fit uses. More remove more noise, and blur quick changes more.
  window: Int,
  delay: Delay,
  // 0 is a moving average, 1 also gives a slope, and 2 or more also give a curvature.
  degree: Int = 2,
  // A step between two samples that's longer than this is a gap, which no fit spans. Leave some
  // room above the usual step, since times are rounded: 0.8 - 0.7 is a little over 0.1.
  max_step: F64? = none,
  // For readings that wrap around, such as 360 for a compass. Each is taken to have gone the short
  // way round from the one before, and the smoothed value keeps counting until a gap. Something
  // that really moves half a period or more between samples may be misread.
  period: F64? = none,
}

// A window and a delay that are measured in time. A sample is fitted to those no more than `back`
// before it and no more than `ahead` after it, however many they are.
pub data TimeOptions {
  back: F64,
  // This is also the delay. With 0, each sample is answered as it's added.
  ahead: F64,
  // A window with fewer distinct times than this takes in earlier ones, as far as a gap. It's the
  // degree plus one unless you say.
  least: Int? = none,
  // These three mean what they do in Options.
  degree: Int = 2,
  max_step: F64? = none,
  period: F64? = none,
}

// The rest of this file defines the words that claims use.

pub spec fn Options.are_usable(self) -> Bool {
  0 <= @degree < @window
    and (if @delay is :samples(count) { 0 <= count < @window })
    and (if @max_step is some(step) { step > 0.0 })
    and (if @period is some(length) { length.is_finite() and length > 0.0 })
}

pub spec fn TimeOptions.are_usable(self) -> Bool {
  @degree >= 0
    and (@back.is_finite() and @back >= 0.0)
    and (@ahead.is_finite() and @ahead >= 0.0)
    and (if @least is some(least) { least >= 1 })
    and (if @max_step is some(step) { step > 0.0 })
    and (if @period is some(length) { length.is_finite() and length > 0.0 })
}
