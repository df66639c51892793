// Laws about several calls. This file is only here for its proofs, and users can't import it.
import ./slopes { Estimate, Options, Sample, Smoother, TimeOptions, answered }

pub type Window = counted(Options) | timed(TimeOptions)
pub type Call = push(Sample) | advance_to(F64) | flush | declare_gap

fn Window.smoother(self) -> Smoother {
  match self {
    :counted(options) => Smoother.new(options)
    :timed(options) => Smoother.timed(options)
  }
}

spec fn Window.is_usable(self) -> Bool {
  match self {
    :counted(options) => options.are_usable()
    :timed(options) => options.are_usable()
  }
}

// After any calls and a flush, each accepted sample has exactly one estimate, in order, with its
// own time and reading.
pub fn accept_then_flush(window: Window, calls: [Call]) -> (List<Sample>, List<Estimate>) {
  claim succeeds == window.is_usable()
  claim if succeeds { identical(result.0[..], answered(result.1)) }

  var smoother = window.smoother(), accepted = List<Sample>(), estimates = List<Estimate>()
  for call in calls {
    invariant identical(answered(estimates) + smoother.waiting(), accepted[..])

    match call {
      :push(sample) => {
        due = smoother.push(sample.time, sample.value) catch _ { continue }
        estimates.append(due)
        accepted.push(sample)
      }
      :advance_to(time) => estimates.append(smoother.advance_to(time) catch _ { continue })
      :flush => estimates.append(smoother.flush())
      :declare_gap => estimates.append(smoother.declare_gap())
    }
  }

  (accepted, estimates + smoother.flush())
}
