# Reviews

## 2027-01-07, at bd3b809
No wrong answer was found. There's one bug, which is slowness.

### What was tried
All of it went through the public calls, from a separate project that added the package.
- 6,000 random streams, against a model in exact fractions that was written from the rules. They
  mixed both kinds of window, degrees 0 to 4, seven periods, repeated times, told times, refused
  samples, flushes and gaps. All 71,080 estimates came at the right call, from the right window, with
  the right numbers up to rounding.
- Noisy series up to degree 12, against exact fits: seconds and nanoseconds since 1970, bursts a day
  apart, a clock that's set midway, doubling steps, and a reading of 1e37 among ones near 20.
- 1,500 known polynomials of degree 1 to 5, with steps from 1e-5 to 1e5 in one window.
- The largest window, degree, `least` and times, and periods up to 2^64.
- The time taken as the window, the period and the number of ties change.
- README.md's three examples, which print what it shows.

### Bugs
1. **A time window takes minutes when many samples share a time.**
   - Input: ten minutes of a 1 kHz log that's stamped in whole seconds, so that sample i of 600,000
     has time floor(i / 1000) and a reading of i / 1000 plus noise. Give it to `smooth_timed` with
     `TimeOptions { back: 5.0, ahead: 5.0 }`.
   - Right: a few seconds at most. Times may repeat, and samples of one time have the same window
     and the same fit, so there are only 600 different answers. By README.md's figures each takes
     0.4 ms.
   - Seen: 188 s. The answers were right, with 600 different slopes among them.
   - A stuck clock shows it too. With `back` and `ahead` of 0.25, pushing 100,000 samples at time 5
     and then one at time 6 took 135 s, for one fit. Twice the ties take four times as long.
   - README.md does say that each estimate costs time in proportion to its window, and that the
     window grows while the clock is stuck. This is listed as a bug because the work only repeats.

### For the owner to decide
README.md, NOTES.md or a ticket allows each of these, but they could hurt a user.
1. **Decimal steps of half a period often go downward.** With a period of 360, a window of 2 and
   degree 1, (0, 76.1) and (1, 256.1) give a value of -103.9 and a slope of -180. For a compass that
   reads in tenths, 416 of the 3,600 half turns do that. The ticket says that exactly half is upward,
   and only NOTES.md says that rounding decides.
2. **One bad reading can shift every later value, until a gap.** With a period of 360, a window of 3,
   immediate, and degree 1, the readings 10, 11, 191.5, 13, 14, 15, 16 end at a value of -344. If the
   first reading is a "no data" code such as 9.97e36, every value after it is 9.97e36, even once the
   slope is right again and the scatter is 0. So the heading can't be read from the value at all.
3. **The count of turns starts again at a gap,** which is NOTES.md's open question. With a `max_step`
   of 2, (0, 350), (1, 10), (4, 20) give values of 350, 370 and 20.
4. **`back` and `ahead` have no slack.** With 100 samples at i × 0.1 and both set to 0.1, only 24
   get a window of 3 when `least` is 1, and 14 get no slope at degree 1. A `max_step` of 0.1 leaves 46
   with no slope at degree 2.
5. **A sparse time window can give a wild slope with no scatter to warn of it.** With a `back` of
   0.2, an `ahead` of 0 and the default `least`, (0, 0), (1, 1), (1.000001, 1.01), (2, 2) give a slope
   of -9,998 at time 2. A larger `least` is the user's remedy, but README.md doesn't suggest it.
6. **A very high degree gives nonsense at the ends of a series.** On the line 3t + 1 at whole times,
   a centered window of 121 and degree 60 give a slope that's out by 88. With a window of 201, degree
   100 is out by 5e13. Degree 20 is good to about 1e-10. README.md says only that a slope is given up
   to degree 100.

## 2027-01-07, at 282b75a
A second review of the same code, which looked where the first didn't. No wrong answer was found.
There are two more bugs, both slowness. Neither would go away if samples of one time shared a fit,
which is all that the first review's bug asks for. That one is still open.

### What was tried
It went through the public calls, from separate projects that added the package.
- Peak memory, with a period, told times, flushes, gaps and refused samples. For both kinds of window
  it's about 14 MB or less after 100,000 samples and after 30 million. A whole series takes 94 bytes
  a sample, with its input, and 100,000 smoothers at once take 38 MB.
- The time taken by calls that return no estimate, by whole series of up to ten million samples, and
  by windows that are wider than a burst.
- 1,500 windows of up to 600 samples and degree 15, against fits to 250 digits. The readings were
  spikes, steps, staircases, decays, constants and zigzags. The times were random arrivals, long
  pauses, clusters, close pairs and ones a bit apart. The differences were of the size of rounding.
- 6,000 series with periods from the smallest F64 to the largest, and readings out to both ends of
  the range, against exact fractions. All 31,846 estimates that were compared were right. A series
  was followed only up to a step that's half a period by rounding, which NOTES.md leaves open.
- A caller that says `must not panic` passes `stet release`. A smoother works in a Map, and flushing
  a copy leaves the original alone. An empty series, the error messages and the demo are right.
- A development build and an optimized one give the same bits on 1,000 random streams. Builds for
  a browser weren't tried.

### Bugs
1. **While the clock is stuck, `push` takes minutes in all, though no estimate is due.**
   - Input: `Smoother.timed(TimeOptions { back: 0.25, ahead: 0.25 })`, and then 600,000 pushes at
     time 5, which is ten minutes of a 1 kHz sensor. There's no flush and no later time.
   - Right: well under a second, since every push returns nothing and nothing is fitted. The same
     pushes at times 5 + i × 1e-9, which all stay pending too, take 0.02 s.
   - Seen: 378 s. 50,000 pushes take 1.6 s, 100,000 take 7 s, and 200,000 take 32 s.
   - README.md says that a stuck clock costs memory, and gives a time only for each estimate.
2. **A time window takes minutes on bursts that fit inside it, with no repeated times.**
   - Input: a logger that takes 10,000 samples at 100 kHz every 10 s, for ten minutes. Sample i of
     600,000 has time 10 × floor(i / 10,000) + (i mod 10,000) × 1e-5, and a random reading. Give it
     to `smooth_timed` with `TimeOptions { back: 0.25, ahead: 0.25 }`.
   - Right: a few seconds at most. Every sample of a burst has that whole burst as its window, so
     there are only 60 polynomials to fit. By README.md's figures each takes 0.4 ms.
   - Seen: 211 s, and the estimates named 60 different windows.
   - README.md's cost for each estimate does predict this. As with the first review's bug, it's
     listed because the work only repeats.

### For the owner to decide
README.md, NOTES.md or a ticket allows each of these, but they could hurt a user.
1. **With a period, a short dropout can reverse the slope.** Refused readings aren't a gap. Take a
   period of 360, a window of 3, immediate, degree 1, and a steady 50 degrees a second read once a
   second. If the readings at times 3, 4 and 5 are NaN, times 6 and 7 get a slope of -27, and later
   values are a turn short. `max_step` is the remedy, but README.md doesn't suggest it with a period.
2. **Noise alone can spoil a heading, even on the dial.** A vane that stays at 90, with noise whose
   standard deviation is 45, was smoothed with a centered window of 21. Of 100,000 values, 1,849 were
   more than 90 degrees out after `floor_mod(360.0)`, and the last was 5,115. README.md's limit
   speaks only of something that "really moves" half a period.
3. **Without `max_step`, a time window reaches across any silence.** With a `back` of 0.25 and an
   `ahead` of 0, the rising readings (0, 0), (0.1, 0.11), (0.2, 0.19), (3600, 5) give a slope of -0.8
   at time 3600, with no scatter. Only `window_start` shows it. README.md's example of a time window
   sets no `max_step`.
4. **A counted window may never give a slope on coarse timestamps.** With ten samples to each whole
   second, a centered window of 9 never has the three times that the default degree needs.
