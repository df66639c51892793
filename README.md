# slopes
This Stet package finds smoothed values, speeds and accelerations from noisy samples that are
unevenly timed. Subtracting neighboring readings mostly magnifies their noise, so it fits a small
polynomial over a moving window instead. A Savitzky-Golay filter does the same, but this one uses
each sample's real time.

## Getting started
Add the package to your project with `stet add PATH_TO_THIS_FOLDER local/slopes`. Then save this as
src/main.stet, and run it with `stet run src/main.stet`. It gives a `Smoother` one sample at a time,
and prints each estimate when it's ready.

```stet
import local/slopes { Estimate, Options, Smoother }

fn show(estimates: [Estimate]) {
  for found in estimates {
    speed = found.slope.map(slope => slope.to_fixed(1)) else "unknown"
    Console.print("at {found.time} s: position {found.value.to_fixed(1)}, speed {speed}")
  }
}

fn main() {
  var smoother = Smoother.new(Options { window: 5, delay: :centered, max_step: 2.0 })
  for (time, position) in [(0.0, 0.1), (0.9, 0.8), (2.1, 4.5), (3.0, 8.9), (4.2, 17.7), (9.0, 3.0)] {
    show(smoother.push(time, position))
  }

  show(smoother.flush())  // The last samples are still waiting for later ones.
}
```
```text
at 0 s: position 0.1, speed -0.2
at 0.9 s: position 0.9, speed 1.8
at 2.1 s: position 4.4, speed 4.2
at 3 s: position 9.0, speed 6.0
at 4.2 s: position 17.7, speed 8.5
at 9 s: position 3.0, speed unknown
```
The last sample is alone after a gap, so it has no speed. For a longer example, run
`stet run demo/main.stet` in this folder.

Two things can spoil a window like this one, which counts samples.
- **With coarse timestamps, it must be wide enough to hold degree + 1 times.** With ten samples to
  each whole second, a window of 9 never has the three times that a parabola needs, and so never
  gives a slope.
- **A very high degree magnifies rounding at the ends of a series,** in either kind of window. On a
  straight line, degree 20 is within 10⁻¹⁰, but degree 60 can put the slope out by 88.

## A window in time
Counting samples suits a steady rate, and puts a limit on the work and the memory.
Choose a time window if the rate varies: on a log that goes from 100 to 2 samples a second, a count
that's right for one part is noisy or blurred in the other. Choose one too if you need each estimate
within a set time. This takes a quarter of a second each way:

```stet
import local/slopes { Estimate, Smoother, TimeOptions }

fn show(estimates: [Estimate]) {
  for found in estimates {
    speed = found.slope.map(slope => slope.to_fixed(1)) else "unknown"
    Console.print("at {found.time} s: speed {speed}, from {found.window_size} samples")
  }
}

fn main() {
  var smoother = Smoother.timed(TimeOptions { back: 0.25, ahead: 0.25, max_step: 2.0 })
  for (time, position) in [(0.0, 0.0), (0.1, 0.11), (0.2, 0.24), (0.3, 0.39), (1.0, 2.0), (1.5, 3.75)] {
    show(smoother.push(time, position))
  }

  show(smoother.advance_to(2.0))  // The sensor has gone quiet, but the clock hasn't.
}
```
```text
at 0 s: speed 1.0, from 3 samples
at 0.1 s: speed 1.2, from 4 samples
at 0.2 s: speed 1.4, from 4 samples
at 0.3 s: speed 1.6, from 3 samples
at 1 s: speed 3.0, from 3 samples
at 1.5 s: speed 4.0, from 3 samples
```
The last two samples have no others within a quarter of a second, so each takes in earlier times
until it has the three that a parabola needs.

**Set `max_step` with a time window,** or it reaches back across any silence to find those times,
even one of an hour. A sparse window can also give a wild slope, with no scatter to warn you, and a
larger `least` steadies it.

## Readings that wrap around
Give either kind of window a `period` for a heading, a shaft angle or a phase:

```stet
import local/slopes { Options, Sample }

fn main() {
  samples = [(0.0, 340.0), (1.0, 350.0), (2.0, 0.0), (3.0, 10.0)]
    .map(((time, value)) => Sample { time, value })

  options = Options { window: 5, delay: :centered, period: 360.0, max_step: 1.5 }
  for found in slopes.smooth(samples, options) {
    rate = found.slope.map(slope => slope.to_fixed(1)) else "unknown"
    Console.print("read {found.raw}: heading {found.value.to_fixed(1)}, turning at {rate}")
  }
}
```
```text
read 340: heading 340.0, turning at 10.0
read 350: heading 350.0, turning at 10.0
read 0: heading 360.0, turning at 10.0
read 10: heading 370.0, turning at 10.0
```
Each reading is taken to have gone the short way round. Before it's fitted, it's moved by the whole
number of periods that brings it nearest to the reading before it, as that one was moved. A step of
exactly half a period counts as upward. Readings needn't lie between 0 and the period.

That rule can misread a step, so take care in these cases.
- **Sample often enough that nothing moves half a period between samples.** With a period of 360, a
  step of 200 looks like one of -160.
- **Set `max_step`, or a dropout can reverse the slope,** since the step across it is long too.
  Samples that are refused don't make a gap by themselves.
- **A stray reading or heavy noise can slip the value by whole turns,** and it stays slipped until a
  gap.
- **A decimal step of half a period may go either way,** as from 76.1 to 256.1, since it's rounded.

The smoothed value keeps counting through the wrap, and `value.floor_mod(360.0)` brings it back to
the dial. Counting goes on after a flush, and starts again after a gap.

A first reading, at the start or after a gap, that's more than 10¹² periods from 0 is moved as if
the reading before it had been 0. Any other first reading is taken as it is. So a "no data" code
such as 9.97e36 doesn't drown the later headings, though like any wild reading it may shift them by
a turn. Its sample is still accepted, and `raw` is as you gave it.

## Options
A counted window takes `Options`.

| Option | Meaning |
|-|-|
| `window` | This is the most samples in one fit, and must be more than the degree. More remove more noise, and blur quick changes more. |
| `delay` | An estimate waits for this many later samples: `:immediate` (none), `:centered` (`(window - 1) / 2`, the most accurate) or `:samples(n)`, with n at least 0 and less than the window. |
| `degree` | This is 2 unless you say, and can't be negative. 0 is a moving average, 1 adds a slope, and 2 or more add a curvature. |
| `max_step` | If you set this, it must be greater than 0. A longer step between two samples is then a gap, and one of exactly this length isn't. Leave some room above your usual step, since times are rounded. |
| `period` | Set this for readings that wrap around. It must be finite and greater than 0, or the options fail with `:invalid_period`. |

A time window takes `TimeOptions`, which has `degree`, `max_step` and `period` too.

| Option | Meaning |
|-|-|
| `back`, `ahead` | A sample is fitted to those no more than `back` before it and no more than `ahead` after it, however many they are, and never across a gap. Each must be finite and at least 0. Leave some room here too, since differences of times are compared with no slack. |
| `least` | This is the least number of distinct times in a fit. It's the degree plus one unless you say, and at least 1. A window with fewer takes in earlier times, nearest first and each with all of its samples, until it has that many or meets a gap or the start. |

`ahead` is also the delay. An estimate comes from the first call that brings a time more than `ahead`
after its sample, or at a gap or a flush. With an `ahead` of 0, each sample is answered as it's
added, so later samples of the same time aren't in its fit.

## Calls
| Call | What it does |
|-|-|
| `Smoother.new(options)` | Makes a smoother with a counted window, or fails with an `OptionsError`. |
| `Smoother.timed(options)` | Makes one with a time window, or fails with a `TimeOptionsError`. |
| `push(time, value)` | Adds a sample, and returns the estimates that are due, oldest first. Times may repeat. It fails with a `SampleError` if the time goes back or a number isn't finite, and you can carry on. |
| `advance_to(time)` | Tells the time without a sample, and returns the estimates that are now due. That's all of them if it's more than `max_step` after the latest sample, and short of that a counted window goes on waiting. You promise that no earlier sample will come, and `push` refuses one as `:out_of_order` until you call `declare_gap`. A time that has already passed does nothing, and one that isn't finite fails with a `SampleError`. |
| `flush()` | Returns the estimates that are still pending. More samples may follow, and their fits still use the earlier ones. |
| `declare_gap()` | Flushes and starts afresh. The next sample may have any time. |
| `pending` | Says how many samples are waiting for their estimates. |
| `slopes.smooth(samples, options)` | Smooths a whole list of `Sample { time, value }`. It fails with an `OptionsError`, or a `BadSample` that has the index. |
| `slopes.smooth_timed(samples, options)` | Does the same with a time window, and a `TimeOptionsError`. Both give what pushing each sample and then flushing gives. |

## An estimate
| Field | Meaning |
|-|-|
| `time`, `raw` | These are the sample, as you gave it. |
| `value` | This is the smoothed value. With a period, it and the next three are those of the moved readings. |
| `slope`, `curvature` | These are the first and second derivatives, per unit of your time. They're none unless the window has more distinct times than the degree. |
| `scatter` | This is the standard deviation of the readings around the fit: √(squared errors / (samples − coefficients)). It's none if no sample is spare. |
| `window_start`, `window_end`, `window_size` | These say which samples were fitted. |

At the start, and after a gap, the window is still filling, so the first estimates are noisier and
may have no slope.

## Time and memory
The time depends on how many different windows are fitted, and how large they are.
- A fit takes time in proportion to its window's size × (degree + 1)²: about 0.5 µs for a quadratic
  through 9 samples, and 20 µs through 1,001.
- Estimates that come from one call and have the same window share one fit, and each then takes time
  in proportion to the degree. So samples that share a time, or a burst that fits inside the window,
  cost one fit in all. Estimates that come from different calls are fitted apart, as they all are
  with an `ahead` of 0.
- A call that brings no estimate is quick on average, however many samples are waiting or share a
  time.

Only one window is kept in memory, with some room to spare. A time window has no limit on its size,
so it grows for as long as the samples' clock is stuck.

## What's proved and what's only tested
**The bookkeeping is proved.** Every accepted sample gets exactly one estimate, at the delay that you
chose, from the samples that your options call for. No fit spans a gap, a window with too few
distinct times gives no slope, and no call panics.

**The numbers are only tested.** Values, slopes, curvatures and scatters are compared with exact
arithmetic, and agree up to rounding, apart from one known window with times of ±2e83. How a period
moves the readings is only tested too, and so is speed.

The rest of this section gives the exact limits. Each line is for both kinds of window, with or
without a period, unless it says otherwise.

### Proved in full
- After any calls and then a flush, each accepted sample has exactly one estimate, in order, with
  its own time and reading. The same holds for `smooth` and `smooth_timed`, when they succeed.
- No fit spans a gap, whether it's declared or is a step longer than `max_step`. Nothing from before
  a gap affects an estimate after it, not even the count of turns.
- Each sample is fitted with the degree that you chose, and `window_start`, `window_end` and
  `window_size` describe its window truly. A time window holds exactly the samples so far that
  `back`, `ahead` and `least` call for. A counted window reaches forward by the delay, and then back
  until it's full. It stops short only at a gap, an end of the series or a flush.
- An estimate comes as soon as its delay has passed. Only a flush or a gap brings it sooner, and a
  gap counts once a sample or a told time shows it.
- Telling the time changes when estimates come, and never what they are, if you keep your promise.
- A period never changes which samples are accepted, which are fitted, or when an estimate comes.
- Only one window of samples is kept, and dropped samples never take more room than it does.
- A window with no more distinct times than the degree gives no slope and no curvature.
- Options are refused exactly when they break a limit in the tables above. A sample is refused
  exactly when a number isn't finite, or its time is before one that was accepted or told since the
  last `declare_gap`. A told time is refused exactly when it isn't finite.
- A refused call changes nothing, an error names a fault that's really there, and a `BadSample` has
  the index of the first bad sample.
- No call panics, whatever you pass it. That doesn't cover running out of memory.

### Proved within limits
A slope or a curvature is never infinite or a NaN. That's checked on every call, and one that fails
the check is withheld. That you do get the rates of your degree is proved only without a period, and
within the limits below. The fit doesn't need them, but outside them it's only tested.

A window's "largest time" is the one furthest from 0. A "clear step" between two times is 10⁻¹³ of
that or more, which is about 0.2 ms for seconds since 1970. Both cases need at least as many clear
steps as the degree.
- Degrees 1 and 2 always get their rates from up to 10,000 samples, if the largest time is from 1 to
  10³⁰ in size, and each reading is 0, or from 10⁻³⁰ up to that size. So readings of a billion are
  covered with seconds since 1970, but a reading of 100 isn't while the clock is at 10.
- Up to degree 4, a rate is only lost by failing the check above. That holds for any readings, if the
  largest time is from 10⁻³⁰ to 10³⁰ in size.

### Only tested
- Noisy readings get the least-squares fit of every sample in the window, on even, repeated and
  bursty times. The error is no more than moving each reading by 10⁻¹⁴ of the window's largest, and
  each step by 10⁻¹⁴ of itself, could cause. That grows to about 10⁻¹³ at 10,000 samples.
- One exception is known. Readings of 0, 4, 5, 3 and 9 at times -2e83, -7e59, -8, 0 and 2e83, with
  degree 3, give a curvature of 7.5e-167 at time 0, where 2.5e-167 is exact.
- Small readings keep about 12 digits beside far larger ones, as in a burst before a long pause,
  down to the scatter or to 10⁻²⁸ of the largest reading.
- Polynomials of degree 0 to 5 are reproduced through the public calls, across flushes and gaps. With
  a period they're just as accurate, and their rates lose no digits as the turns add up.
- A period moves readings of up to 10²⁵⁰ periods as exact arithmetic does. If no reading has to be
  moved, a period of any size changes no answer, up to rounding.
- A slope is given up to degree 100, and for times one bit apart. No value or scatter is a NaN, and
  there's no scatter when no sample is spare.
- Calls are quick on windows of up to 600,000 samples.

## Changing the package
Start at slopes.stet, which has every public call. NOTES.md has the rules that must always hold.

| Files | What they hold |
|-|-|
| options.stet, errors.stet, settings.stet | These say what a user may ask for, and check it. |
| stream.stet, series.stet | These are the steps behind a `Smoother`'s calls and a whole series. |
| reach.stet, window.stet | These decide which samples a fit takes, and keep them. |
| period.stet, fit.stet, least_squares.stet | These move readings that wrap, fit a window, and do the arithmetic. |
| proved.stet, proofs/ | These state the laws about several calls, and give the prover its reasons. |
| *.tests, tests/, test/ | These are the tests, and in test/ the scripts that try long and large streams. |

Before you commit, run `stet prove --thorough` and then `stet test --thorough --scripts`.
