# slopes
Smoothed values, speeds and accelerations from noisy samples that are unevenly timed. It fits a
small polynomial over a moving window, as a Savitzky-Golay filter does, but uses each sample's real
time.

Add it to your project with `stet add PATH_TO_THIS_FOLDER local/slopes`, and then:

```stet
import local/slopes { Estimate, Options, Smoother }

fn show(estimates: [Estimate]) {
  for found in estimates {
    speed = found.slope.map(slope => slope.to_fixed(1)) else "unknown"
    Console.print("at {found.time} s: position {found.value.to_fixed(1)}, speed {speed}")
  }
}

fn main() {
  var smoother = Smoother.new(Options { window: 5, delay: :centered, max_step: 2.0 })
  for (time, position) in [(0.0, 0.1), (0.9, 0.8), (2.1, 4.5), (3.0, 8.9), (4.2, 17.7), (9.0, 3.0)] {
    show(smoother.push(time, position))
  }

  show(smoother.flush())  // The last samples are still waiting for later ones.
}
```
```text
at 0 s: position 0.1, speed -0.2
at 0.9 s: position 0.9, speed 1.8
at 2.1 s: position 4.4, speed 4.2
at 3 s: position 9.0, speed 6.0
at 4.2 s: position 17.7, speed 8.5
at 9 s: position 3.0, speed unknown
```
The last sample is alone after a gap, so it has no speed. demo/main.stet is a longer example.

## Options
| Option | Meaning |
|-|-|
| `window` | The most samples in one fit, which must be more than the degree. More remove more noise, and blur quick changes more. |
| `delay` | How many later samples an estimate waits for: `:immediate` (none), `:centered` (`(window - 1) / 2`, the most accurate) or `:samples(n)`, with n less than the window. |
| `degree` | 2 unless you say. 0 is a moving average, 1 adds a slope, and 2 or more add a curvature. |
| `max_step` | Optional. A longer step between two samples is a gap. Leave some room above your usual step, since times are rounded. |

## Calls
| Call | What it does |
|-|-|
| `Smoother.new(options)` | Makes a smoother, or fails with an `OptionsError`. |
| `push(time, value)` | Adds a sample, and returns the estimates that are due. Times may repeat. It fails with a `SampleError` if the time goes back or a number isn't finite, and you can carry on. |
| `flush()` | Returns the estimates that are still pending. More samples may follow. |
| `declare_gap()` | Flushes and starts afresh. The next sample may have any time. |
| `pending` | How many samples are waiting for their estimates. |
| `slopes.smooth(samples, options)` | Smooths a whole list of `Sample { time, value }`. It fails with an `OptionsError`, or a `BadSample` that has the index. |

## An estimate
| Field | Meaning |
|-|-|
| `time`, `raw` | The sample, as you gave it. |
| `value` | The smoothed value. |
| `slope`, `curvature` | The first and second derivatives, per unit of your time. They're none unless the window has more distinct times than the degree. |
| `scatter` | The standard deviation of the readings around the fit: √(squared errors / (samples − coefficients)). It's none if no sample is spare. |
| `window_start`, `window_end`, `window_size` | The samples that were fitted. |

At the start, and after a gap, the window is still filling, so the first estimates are noisier and
may have no slope. Each estimate takes time in proportion to window × (degree + 1)²: about 0.5 µs
for a quadratic through 9 samples, and 35 µs through 1,001. Only one window is kept in memory.

## What's proved
The proofs say which samples are fitted, and when a result is given. That a value, slope, curvature
or scatter is the right number is only tested.
- After any calls and then a flush, each accepted sample has exactly one estimate, in order, with
  its own time and reading. The same holds for `smooth`, when it succeeds.
- No fit spans a gap. Each estimate is made from one window alone, a window never holds a step
  longer than `max_step`, and `declare_gap` leaves nothing behind.
- `smooth` fits each sample with the degree that you chose. Its window reaches forward by the delay
  and then back until it's full, and stops short only at a gap or an end of the series. No
  estimate's `window_start` and `window_end` are on opposite sides of a gap.
- `window_start`, `window_end` and `window_size` are the first time, the last time and the size of
  the window that an estimate was made from.
- A window with no more distinct times than the degree gives no slope and no curvature. A rate that
  is given is finite.
- A window with more clearly distinct times than the degree gets its slope and curvature, as far as
  the degree has them. Times are clearly distinct if they're the window's first, or follow a step of
  at least 10⁻¹³ of its largest time, which has to be from 10⁻³⁰ to 10³⁰ in size.
  These limits and the next are the proof's, and not the fit's.
  - For degrees 1 and 2 it's proved outright, if the window has at most 10,000 samples, its largest
    time is at least 1 in size, and each reading is 0 or from 10⁻³⁰ up to that size. With seconds
    since 1970, that covers readings of up to a billion.
  - Otherwise, up to degree 4, it's only proved that a rate is withheld just when the number that
    was worked out isn't finite. Above degree 4 it isn't proved.
- A sample is answered as soon as the chosen number of later ones have come, or at a gap or a flush.
- Options are refused exactly when the degree or the delay is negative or isn't less than the
  window, or `max_step` isn't positive. A sample is refused exactly when its time goes back or a
  number isn't finite, and a refused `push` changes nothing. The error names a fault that's really
  there, and a `BadSample` has the index of the first bad sample.
- No call panics, whatever you pass it. That doesn't cover running out of memory.

## What's only tested
- The numbers themselves. A polynomial of the chosen degree is reproduced, and noisy readings get
  the least-squares fit. That's compared with exact arithmetic, on even, repeated and bursty times:
  the error is no more than moving each reading by 10⁻¹⁴ of the window's largest, and each step by
  10⁻¹⁴ of itself, could cause. Rounding adds up in a long window, to about 10⁻¹³ at 10,000 samples.
- Small readings keep about 12 digits beside far larger ones, as in a burst before a long pause,
  down to the scatter or to 10⁻²⁸ of the largest reading.
- Polynomials of degree 0 to 5 are also fed through `push`, `flush`, `declare_gap` and `smooth`, at
  fractional and repeated times, with a new polynomial after each gap.
- That every sample of the window counts in those numbers, and that there's no scatter when no
  sample is spare.
- That a slope is given outside the limits above, up to degree 100 and for times one bit apart, and
  that no value or scatter is a NaN.
