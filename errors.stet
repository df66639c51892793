// The ways in which options or a sample can be refused.
part of slopes

pub type OptionsError =
  | negative_degree
  | window_too_small
  | delay_outside_window
  | max_step_not_positive
  | invalid_period

OptionsError is Shown {
  fn text(self) -> Text {
    match self {
      :negative_degree => "the degree can't be negative"
      :window_too_small => "the window must be larger than the degree"
      :delay_outside_window => "the delay must be at least 0 and less than the window"
      :max_step_not_positive => "max_step must be a number greater than 0"
      :invalid_period => "the period must be a finite number greater than 0"
    }
  }
}

// This is apart from OptionsError, so that a caller's `match` on that needs no cases for a time
// window.
pub type TimeOptionsError =
  | negative_degree
  | invalid_back
  | invalid_ahead
  | least_too_small
  | max_step_not_positive
  | invalid_period

TimeOptionsError is Shown {
  fn text(self) -> Text {
    match self {
      :negative_degree => "{OptionsError.negative_degree}"
      :invalid_back => "back must be a finite number that's at least 0"
      :invalid_ahead => "ahead must be a finite number that's at least 0"
      :least_too_small => "least must be at least 1"
      :max_step_not_positive => "{OptionsError.max_step_not_positive}"
      :invalid_period => "{OptionsError.invalid_period}"
    }
  }
}

// A sample is also `out_of_order` if it's earlier than a time that was given to `advance_to`.
pub type SampleError = time_not_finite | value_not_finite | out_of_order

SampleError is Shown {
  fn text(self) -> Text {
    match self {
      :time_not_finite => "the time isn't a finite number"
      :value_not_finite => "the value isn't a finite number"
      :out_of_order =>
        "the time is earlier than the previous sample's, or than a time that was told"
    }
  }
}

// Says which sample of a series was refused, and why.
pub data BadSample { index: Int, reason: SampleError }

BadSample is Shown {
  fn text(self) -> Text { "sample at index {@index}: {@reason}" }
}

// The rest of this file defines the words that claims use.

spec fn Options.has_fault(self, error: OptionsError) -> Bool {
  match error {
    :negative_degree => @degree < 0
    :window_too_small => @window <= @degree
    :delay_outside_window => @delay is :samples(count) and not (0 <= count < @window)
    :max_step_not_positive => @max_step is some(step) and not (step > 0.0)
    :invalid_period => @period is some(length) and (not length.is_finite() or length <= 0.0)
  }
}

spec fn TimeOptions.has_fault(self, error: TimeOptionsError) -> Bool {
  match error {
    :negative_degree => @degree < 0
    :invalid_back => not @back.is_finite() or @back < 0.0
    :invalid_ahead => not @ahead.is_finite() or @ahead < 0.0
    :least_too_small => @least is some(least) and least < 1
    :max_step_not_positive => @max_step is some(step) and not (step > 0.0)
    :invalid_period => @period is some(length) and (not length.is_finite() or length <= 0.0)
  }
}

spec fn has_fault(sample: Sample, now: F64, reason: SampleError) -> Bool {
  match reason {
    :time_not_finite => not sample.time.is_finite()
    :value_not_finite => not sample.value.is_finite()
    :out_of_order => sample.time < now
  }
}
