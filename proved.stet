// Laws about several calls. This file is only here for its proofs, and users can't import it.
import ./slopes { Estimate, Options, Sample, Smoother, answered }

pub type Call = push(Sample) | flush | declare_gap

// After any calls and a flush, each accepted sample has exactly one estimate, in order, with its
// own time and reading.
pub fn accept_then_flush(options: Options, calls: [Call]) -> (List<Sample>, List<Estimate>) {
  claim succeeds == options.are_usable()
  claim if succeeds { identical(result.0[..], answered(result.1)) }

  var smoother = Smoother.new(options), accepted = List<Sample>(), estimates = List<Estimate>()
  for call in calls {
    invariant identical(answered(estimates) + smoother.waiting(), accepted[..])

    match call {
      :push(sample) => {
        due = smoother.push(sample.time, sample.value) catch _ { continue }
        estimates.append(due)
        accepted.push(sample)
      }
      :flush => estimates.append(smoother.flush())
      :declare_gap => estimates.append(smoother.declare_gap())
    }
  }

  (accepted, estimates + smoother.flush())
}
