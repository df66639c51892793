# Notes

## Open questions about the spec
None.

## Rules that must always hold
These are for counted windows and time windows alike.
1. If my readings lie on a polynomial of the chosen degree, I get its value, slope and curvature
   back, up to rounding, however unevenly they are timed. A large reading elsewhere in the window
   doesn't drown small ones, within the README's limit. With a period, that's of the moved readings.
2. After I flush, every sample that was accepted has had exactly one result, in order, under its own
   timestamp.
3. No result is influenced by a sample on the other side of a gap, even through the count of turns.
4. I am never given a slope from a window with too few distinct times to determine it.
5. A result never comes later than the delay that I chose. In a time window, it comes from the first
   call that brings a time more than `ahead` after its sample, or at a gap or a flush. With an
   `ahead` of 0, it comes as the sample is added.
6. A sample or a time that is refused changes nothing.
7. With enough distinct times, I do get the rates that my degree has, within an F64's limits below.
8. A result tells me truly which samples were fitted, and they are the ones that my options call for.
   A time window holds those so far that are no more than `back` before its sample and no more than
   `ahead` after it. If they have fewer than `least` distinct times, it takes in earlier times,
   nearest first and each with all of its samples, until it has that many or meets a gap or the
   start. Nothing else stretches it.
9. No call panics, whatever I pass it.
10. Telling the time changes when results come, and never what they are, so long as I keep my promise
    that no earlier sample will come. A sample that breaks it is refused, until I declare a gap.
11. Memory doesn't grow with the length of the stream.
12. With a period, if the true quantity follows a polynomial of the chosen degree, and moves less
    than half a period between samples, I get its slope and curvature back, up to rounding, however
    often the readings wrap.
13. A period never changes which samples are fitted, or when an estimate comes.
14. Adding a sample that brings no estimate is quick, however many samples are waiting or share a
    time. That's on average, since a call now and then has to grow the memory or drop old samples.
15. If no reading has to be moved, a period changes no answer, up to rounding, however large it is.
16. When one call returns many estimates from the same window, its time grows with their number plus
    the window's size, and not with the two multiplied.

## Other rules
- "Too few" distinct times is fewer than the degree plus one. There's no falling back to a lower
  degree for a slope.
- With too few distinct times, the smoothed value is the mean of the readings at the sample's own
  time, and the scatter is that of the window's readings around such means.
- Times that differ only by rounding are distinct, and count toward `least`. So readings of 1 and
  1.01 at 0.3 and 0.1 + 0.2 can give a slope of 1.8e14, if the window has no other times to spare.
- Differences of times are compared with no slack. A step of exactly `max_step` isn't a gap, and one
  that's over it only by rounding is. `back` and `ahead` are compared in the same way.
- The first samples don't wait for a full window, even when a whole series is smoothed. A centered
  window of 21 fits the first sample to 11, though the last sample gets a full window.
- A timestamp that's wrongly far in the future is accepted, whether it's a sample's or is told. The
  good samples after it are refused as out of order until the caller declares a gap.
- A gap is declared by a call, or by a step longer than `max_step`. There is no clock, so such a step
  is only seen when a sample or a told time shows it.
- Flushing doesn't end the stream. Later fits still use the earlier samples.
- The curvature is the second derivative, and not the curvature of the graph as a shape.
- A time may be told before the first sample, and is a promise like any other. Declaring a gap also
  forgets the latest sample, so any time that's told next counts.
- A refused sample doesn't tell the time, even if only its reading was bad.
- A time window takes any degree that isn't negative, and a `least` below or above the degree plus
  one.
- A time window keeps the samples that its oldest pending estimate would be fitted to. With none
  pending, it keeps those within `back` of the latest time given, and the latest `least` times.
- With a period, each reading is moved toward the accepted one before it, even if they share a time.
- A first reading is compared with 10¹² times the period, as that's rounded to an F64.
- A step between readings is compared with half a period with no slack. One that's half a period
  only up to rounding, as from 76.1 to 256.1, may be taken either way.
- A slope or a curvature is none if working it out overflows an F64. A value or a scatter that is
  itself too large for an F64, which takes readings or moved readings near 1e308, is infinite.
- Times that differ by less than about 1e-290 of the window's largest time may lose accuracy, and in
  the end count as one.
