// Laws about several calls. This file is only here for its proofs, and users can't import it.
import ./slopes { Estimate, Options, Sample, Smoother, TimeOptions, answered, have_same_windows }

// The options for either kind of window.
pub type AnyOptions = counted(Options) | timed(TimeOptions)

pub type Call = push(Sample) | advance_to(F64) | flush | declare_gap

fn AnyOptions.smoother(self) -> Smoother {
  match self {
    :counted(options) => Smoother.new(options)
    :timed(options) => Smoother.timed(options)
  }
}

spec fn AnyOptions.is_usable(self) -> Bool {
  match self {
    :counted(options) => options.are_usable()
    :timed(options) => options.are_usable()
  }
}

// After any calls and a flush, each accepted sample has exactly one estimate, in order, with its
// own time and reading.
pub fn accept_then_flush(options: AnyOptions, calls: [Call]) -> (List<Sample>, List<Estimate>) {
  claim succeeds == options.is_usable()
  claim if succeeds { identical(result.0[..], answered(result.1)) }

  var smoother = options.smoother(), accepted = List<Sample>(), estimates = List<Estimate>()
  for call in calls {
    invariant identical(answered(estimates) + smoother.waiting(), accepted[..])

    match call {
      :push(sample) => {
        due = smoother.push(sample.time, sample.value) catch _ { continue }
        estimates.append(due)
        accepted.push(sample)
      }
      :advance_to(time) => estimates.append(smoother.advance_to(time) catch _ { continue })
      :flush => estimates.append(smoother.flush())
      :declare_gap => estimates.append(smoother.declare_gap())
    }
  }

  (accepted, estimates + smoother.flush())
}

// Two smoothers get the same calls, except that only one is told the time. They give the same
// estimates. Neither gets a sample that's bad or that breaks the promise.
pub fn told_and_untold(options: AnyOptions, calls: [Call]) -> (List<Estimate>, List<Estimate>) {
  claim succeeds == options.is_usable()
  claim if succeeds { identical(result.0, result.1) }

  var told = options.smoother(), untold = copy told
  var of_told = List<Estimate>(), of_untold = List<Estimate>()
  spec var early = List<Estimate>()
  for call in calls {
    invariant identical(of_told[..], of_untold + early) and told.is_ahead_of(untold, early)

    spec (was_told, was_untold) = (told, untold)
    match call {
      :push(sample) => {
        told_due = told.push(sample.time, sample.value) catch _ { continue }
        untold_due = untold.push(sample.time, sample.value)
        proof slopes.pushing_catches_up(
          was_told, was_untold, early, sample, told, told_due, untold, untold_due,
        )
        spec early = []
        of_told.append(told_due)
        of_untold.append(untold_due)
      }
      :advance_to(time) => {
        due = told.advance_to(time) catch _ { continue }
        proof slopes.telling_keeps_ahead(was_told, told, due, untold, early)
        spec early += due
        of_told.append(due)
      }
      :flush | :declare_gap => {
        told_due = if call is :flush { told.flush() } else { told.declare_gap() }
        untold_due = if call is :flush { untold.flush() } else { untold.declare_gap() }
        proof slopes.flushing_catches_up(was_told, was_untold, early, told_due, untold_due)
        spec early = []
        of_told.append(told_due)
        of_untold.append(untold_due)
      }
    }
  }

  spec (was_told, was_untold) = (told, untold)
  (told_due, untold_due) = (told.flush(), untold.flush())
  proof slopes.flushing_catches_up(was_told, was_untold, early, told_due, untold_due)
  (of_told + told_due, of_untold + untold_due)
}

// Two smoothers get the same calls, and only one has the period. Each call is refused by both, or
// else gets from both the estimates of the same samples, from the same windows.
pub fn with_and_without_period(options: AnyOptions, calls: [Call]) -> List<(Answer, Answer)> {
  claim succeeds == options.is_usable()
  claim if succeeds {
    result.size == calls.size and every answers in result { are_alike(answers.0, answers.1) }
  }

  var wrapping = options.smoother(), plain = options.without_period().smoother()
  var answers = List<(Answer, Answer)>()
  for call in calls {
    invariant wrapping.keeps_pace_with(plain)  // This is why the next call gets the same windows.

    answers.push(call_both(edit wrapping, edit plain, call))
  }

  answers
}

// What a call returned, or none if it was refused.
pub type Answer = List<Estimate>?

spec fn are_alike(a: Answer, b: Answer) -> Bool {
  first = a else return b is none
  b is some(second) and have_same_windows(first, second)
}

fn AnyOptions.without_period(self) -> AnyOptions {
  match self {
    :counted(options) => :counted(Options { ..options, period: none })
    :timed(options) => :timed(TimeOptions { ..options, period: none })
  }
}

fn call_both(edit a: Smoother, edit b: Smoother, call: Call) -> (Answer, Answer) {
  proved require a.keeps_pace_with(b)

  claim a.keeps_pace_with(b) and are_alike(result.0, result.1)

  match call {
    :push(sample) => {
      spec (was_a, was_b) = (a, b)
      of_a = some(a.push(sample.time, sample.value)) catch _ { none }
      of_b = some(b.push(sample.time, sample.value)) catch _ { none }
      proof if of_a is some(a_due) and of_b is some(b_due) {
        slopes.pushing_keeps_pace(was_a, was_b, sample, a, a_due, b, b_due)
      }

      (of_a, of_b)
    }
    :advance_to(time) =>
      (some(a.advance_to(time)) catch _ { none }, some(b.advance_to(time)) catch _ { none })
    :flush => (a.flush(), b.flush())
    :declare_gap => (a.declare_gap(), b.declare_gap())
  }
}
