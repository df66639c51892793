# slopes
Smoothed values, speeds and accelerations from noisy samples that are unevenly timed. It fits a
small polynomial over a moving window, as a Savitzky-Golay filter does, but uses each sample's real
time.

Add it to your project with `stet add PATH_TO_THIS_FOLDER local/slopes`, and then:

```stet
import local/slopes { Estimate, Options, Smoother }

fn show(estimates: [Estimate]) {
  for found in estimates {
    speed = found.slope.map(slope => slope.to_fixed(1)) else "unknown"
    Console.print("at {found.time} s: position {found.value.to_fixed(1)}, speed {speed}")
  }
}

fn main() {
  var smoother = Smoother.new(Options { window: 5, delay: :centered, max_step: 2.0 })
  for (time, position) in [(0.0, 0.1), (0.9, 0.8), (2.1, 4.5), (3.0, 8.9), (4.2, 17.7), (9.0, 3.0)] {
    show(smoother.push(time, position))
  }

  show(smoother.flush())  // The last samples are still waiting for later ones.
}
```
```text
at 0 s: position 0.1, speed -0.2
at 0.9 s: position 0.9, speed 1.8
at 2.1 s: position 4.4, speed 4.2
at 3 s: position 9.0, speed 6.0
at 4.2 s: position 17.7, speed 8.5
at 9 s: position 3.0, speed unknown
```
The last sample is alone after a gap, so it has no speed. demo/main.stet is a longer example.

## A window in time
That window counts samples, which suits a steady rate, and puts a limit on the work and the memory.
Choose a time window if the rate varies: on a log that goes from 100 to 2 samples a second, a count
that's right for one part is noisy or blurred in the other. Choose one too if you need each estimate
within a set time. This takes a quarter of a second each way:

```stet
import local/slopes { Estimate, Smoother, TimeOptions }

fn show(estimates: [Estimate]) {
  for found in estimates {
    speed = found.slope.map(slope => slope.to_fixed(1)) else "unknown"
    Console.print("at {found.time} s: speed {speed}, from {found.window_size} samples")
  }
}

fn main() {
  var smoother = Smoother.timed(TimeOptions { back: 0.25, ahead: 0.25 })
  for (time, position) in [(0.0, 0.0), (0.1, 0.11), (0.2, 0.24), (0.3, 0.39), (1.0, 2.0), (1.5, 3.75)] {
    show(smoother.push(time, position))
  }

  show(smoother.advance_to(2.0))  // The sensor has gone quiet, but the clock hasn't.
}
```
```text
at 0 s: speed 1.0, from 3 samples
at 0.1 s: speed 1.2, from 4 samples
at 0.2 s: speed 1.4, from 4 samples
at 0.3 s: speed 1.6, from 3 samples
at 1 s: speed 3.0, from 3 samples
at 1.5 s: speed 4.0, from 3 samples
```
The last two samples have no others within a quarter of a second, so each takes in earlier times
until it has the three that a parabola needs.

## Readings that wrap around
Give either kind of window a `period` for a heading, a shaft angle or a phase:

```stet
import local/slopes { Options, Sample }

fn main() {
  samples = [(0.0, 340.0), (1.0, 350.0), (2.0, 0.0), (3.0, 10.0)]
    .map(((time, value)) => Sample { time, value })

  for found in slopes.smooth(samples, Options { window: 5, delay: :centered, period: 360.0 }) {
    rate = found.slope.map(slope => slope.to_fixed(1)) else "unknown"
    Console.print("read {found.raw}: heading {found.value.to_fixed(1)}, turning at {rate}")
  }
}
```
```text
read 340: heading 340.0, turning at 10.0
read 350: heading 350.0, turning at 10.0
read 0: heading 360.0, turning at 10.0
read 10: heading 370.0, turning at 10.0
```
Each reading is taken to have gone the short way round. Before it's fitted, it's moved by the whole
number of periods that brings it nearest to the reading before it, as that one was moved. A step of
exactly half a period counts as upward, but one in decimals, as from 76.1 to 256.1, is rounded and
may go either way. Readings needn't lie between 0 and the period.

**Something that really moves half a period or more between samples may be misread.** With a period
of 360, a step of 200 looks like one of -160, so sample often enough to stay under that limit.

The smoothed value keeps counting through the wrap, and `value.floor_mod(360.0)` brings it back to
the dial. Counting goes on after a flush, and starts again after a gap.

A first reading, at the start or after a gap, that's more than 10¹² periods from 0 is moved as if
the reading before it had been 0. Any other first reading is taken as it is. So a "no data" code
such as 9.97e36 doesn't drown the later headings, though like any wild reading it may shift them by
a turn. Its sample is still accepted, and `raw` is as you gave it.

## Options
A counted window takes `Options`.

| Option | Meaning |
|-|-|
| `window` | The most samples in one fit, which must be more than the degree. More remove more noise, and blur quick changes more. |
| `delay` | How many later samples an estimate waits for: `:immediate` (none), `:centered` (`(window - 1) / 2`, the most accurate) or `:samples(n)`, with n less than the window. |
| `degree` | 2 unless you say. 0 is a moving average, 1 adds a slope, and 2 or more add a curvature. |
| `max_step` | Optional. A longer step between two samples is a gap, and one of exactly this length isn't. Leave some room above your usual step, since times are rounded. |
| `period` | Optional, for readings that wrap around. It must be finite and greater than 0, or the options fail with `:invalid_period`. |

A time window takes `TimeOptions`, which has `degree`, `max_step` and `period` too.

| Option | Meaning |
|-|-|
| `back`, `ahead` | A sample is fitted to those no more than `back` before it and no more than `ahead` after it, however many they are, and never across a gap. Each must be finite and at least 0. Leave some room here too, since differences of times are compared with no slack. |
| `least` | The least number of distinct times in a fit: the degree plus one unless you say, and at least 1. A window with fewer takes in earlier times, nearest first and each with all of its samples, until it has that many or meets a gap or the start. |

`ahead` is also the delay. An estimate comes from the first call that brings a time more than `ahead`
after its sample, or at a gap or a flush. With an `ahead` of 0, each sample is answered as it's
added, so later samples of the same time aren't in its fit.

## Calls
| Call | What it does |
|-|-|
| `Smoother.new(options)` | Makes a smoother with a counted window, or fails with an `OptionsError`. |
| `Smoother.timed(options)` | Makes one with a time window, or fails with a `TimeOptionsError`. |
| `push(time, value)` | Adds a sample, and returns the estimates that are due, oldest first. Times may repeat. It fails with a `SampleError` if the time goes back or a number isn't finite, and you can carry on. |
| `advance_to(time)` | Tells the time without a sample, and returns the estimates that are now due. That's all of them if it's more than `max_step` after the latest sample, and short of that a counted window goes on waiting. You promise that no earlier sample will come, and `push` refuses one as `:out_of_order` until you call `declare_gap`. A time that has already passed does nothing, and one that isn't finite fails with a `SampleError`. |
| `flush()` | Returns the estimates that are still pending. More samples may follow, and their fits still use the earlier ones. |
| `declare_gap()` | Flushes and starts afresh. The next sample may have any time. |
| `pending` | How many samples are waiting for their estimates. |
| `slopes.smooth(samples, options)` | Smooths a whole list of `Sample { time, value }`. It fails with an `OptionsError`, or a `BadSample` that has the index. |
| `slopes.smooth_timed(samples, options)` | The same with a time window, and a `TimeOptionsError`. Both give what pushing each sample and then flushing gives. |

## An estimate
| Field | Meaning |
|-|-|
| `time`, `raw` | The sample, as you gave it. |
| `value` | The smoothed value. With a period, it and the next three are those of the moved readings. |
| `slope`, `curvature` | The first and second derivatives, per unit of your time. They're none unless the window has more distinct times than the degree. |
| `scatter` | The standard deviation of the readings around the fit: √(squared errors / (samples − coefficients)). It's none if no sample is spare. |
| `window_start`, `window_end`, `window_size` | The samples that were fitted. |

At the start, and after a gap, the window is still filling, so the first estimates are noisier and
may have no slope.

## Time and memory
The time depends on how many different windows are fitted, and how large they are.
- A fit takes time in proportion to its window's size × (degree + 1)²: about 0.5 µs for a quadratic
  through 9 samples, and 20 µs through 1,001.
- Estimates that come from one call and have the same window share one fit, and each then takes time
  in proportion to the degree. So samples that share a time, or a burst that fits inside the window,
  cost one fit in all. Estimates that come from different calls are fitted apart, as they all are
  with an `ahead` of 0.
- A call that brings no estimate is quick on average, however many samples are waiting or share a
  time.

Only one window is kept in memory, with some room to spare. A time window has no limit on its size,
so it grows for as long as the samples' clock is stuck.

## What's proved
The proofs say which samples are fitted, and when an estimate comes. That a value, slope, curvature
or scatter is the right number is only tested. So is how a period moves the readings, including
the first. Each line is for both kinds of window, with or without a period,
unless it says otherwise.
- After any calls and then a flush, each accepted sample has exactly one estimate, in order, with
  its own time and reading. The same holds for `smooth` and `smooth_timed`, when they succeed.
- No fit spans a gap, whether it's declared or is a step longer than `max_step`. Nothing from before
  a gap affects an estimate after it, not even the count of turns.
- Each sample is fitted with the degree that you chose, in a stream and in a whole series.
  - A counted window reaches forward by the delay, and then back until it's full. It stops short
    only at a gap or an end of the series, or when a flush ends the wait for later samples.
  - A time window holds exactly the samples so far that `back`, `ahead` and `least` call for.
- `window_start`, `window_end` and `window_size` are the first time, the last time and the size of
  the window that an estimate was made from.
- Only one window of samples is kept, and no sample that has been dropped is ever needed. Dropped
  samples never take up more room than those that are kept. That puts no limit on the size of a time
  window.
- In a counted window, a sample is answered as soon as the chosen number of later ones have come. In
  a time window, it's as soon as a sample or a told time is more than `ahead` after it, or at once if
  `ahead` is 0. Only a flush or a gap brings it sooner, and a gap counts once a told time shows it.
- Telling the time changes when estimates come, and never what they are, so long as you keep your
  promise that no earlier sample will come.
- A period never changes which samples are accepted, which are fitted, or when an estimate comes.
- A window with no more distinct times than the degree gives no slope and no curvature.
- A slope or a curvature is never infinite or a NaN. That's checked on every call, and one that
  fails the check is withheld.
- With enough distinct times, you do get the slope and curvature that your degree has. That's proved
  only without a period, and within the limits below. The fit doesn't need those limits, but outside
  them this is only tested. A window's "largest time" is the one furthest from 0.
  - The degree is 1 or 2, and the window has at most 10,000 samples.
  - It has at least as many clear steps between its times as the degree. A clear step is 10⁻¹³ of
    the largest time or more, which is about 0.2 ms for seconds since 1970.
  - The largest time is from 1 to 10³⁰ in size, and each reading is 0, or from 10⁻³⁰ up to that
    size. So readings of a billion are covered with seconds since 1970, but a reading of 100 isn't
    while the clock is at 10.
- Up to degree 4, without a period, a window with those clear steps loses a rate only by failing the
  check above. That holds for any readings, if the largest time is from 10⁻³⁰ to 10³⁰ in size.
- Options are refused for these faults, and no others:
  - in either kind, a negative degree, a `max_step` that isn't positive, or a period that isn't
    finite and positive
  - in `Options`, a negative delay, or a degree or a delay that isn't less than the window
  - in `TimeOptions`, a `back` or an `ahead` that's negative or isn't finite, or a `least` under 1
- A sample is refused exactly when a number isn't finite, or its time is before one that was accepted
  or told since the last `declare_gap`. A told time is refused exactly when it isn't finite. A
  refused call changes nothing.
- An error names a fault that's really there, and a `BadSample` has the index of the first bad sample.
- No call panics, whatever you pass it. That doesn't cover running out of memory.

## What's only tested
- The numbers themselves. A polynomial of the chosen degree is reproduced, and noisy readings get
  the least-squares fit. That's compared with exact arithmetic, on even, repeated and bursty times:
  the error is no more than moving each reading by 10⁻¹⁴ of the window's largest, and each step by
  10⁻¹⁴ of itself, could cause. Rounding adds up in a long window, to about 10⁻¹³ at 10,000 samples.
  One exception is known. Readings of 0, 4, 5, 3 and 9 at times -2e83, -7e59, -8, 0 and 2e83, with
  degree 3, give a curvature of 7.5e-167 at time 0, where 2.5e-167 is exact.
- Small readings keep about 12 digits beside far larger ones, as in a burst before a long pause,
  down to the scatter or to 10⁻²⁸ of the largest reading.
- Polynomials of degree 0 to 5 are also fed through `push`, `flush`, `declare_gap` and `smooth`, at
  fractional and repeated times, with a new polynomial after each gap. For time windows they're fed
  through `smooth_timed`, and a stream's estimates are compared with a model that keeps every sample.
- How far a period moves each reading. That's compared with exact arithmetic, on readings of up to
  10²⁵⁰ periods, and a stream's estimates are compared with those of readings that were moved by hand.
- If no reading has to be moved, a period of any size changes no answer, up to rounding.
- With a period, polynomials of degree 0 to 5 get their rates, as accurately as without one. Turns
  are counted apart from the fit, so the rates lose no digits as the turns add up.
- The time that calls take, on windows of up to 600,000 samples.
- That every sample of the window counts in those numbers, and that there's no scatter when no
  sample is spare.
- That a slope is given outside the limits above, up to degree 100 and for times one bit apart, and
  that no value or scatter is a NaN.
