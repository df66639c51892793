# Notes

## Open questions about the spec
- **How few distinct times are "too few"?** Taken as fewer than the degree plus one. Falling back to
  a lower degree would give a slope sooner, but a wrong one for a polynomial of the chosen degree.
- **Are times that differ only by rounding "distinct"?** Taken as yes. So readings of 1 and 1.01 at
  0.3 and 0.1 + 0.2 can give a slope of 1.8e14, if the window has no other times to spare. A least
  step, below which times count as one, would withhold it, but only the caller knows how large.
- **Should a step that's over `max_step` only by rounding be a gap?** Taken as yes. With times of
  i × 0.1 and a `max_step` of 0.1, 46 of 100 samples get no slope. Allowing a few bits of slack would
  spare a caller who misses the README's warning, but the limit would no longer be exact.
- **Should the first samples wait for a full window?** Taken as no, even in `smooth`, so that the
  delay always holds. A centered window of 21 fits the first sample to 11, and one of 3 gives it no
  slope, though the last sample gets a full window. Savitzky-Golay filters often fill both ends.
- **What if one timestamp is wrongly far in the future?** It's accepted, so the good samples after
  it are refused as out of order until the caller declares a gap. Taking a step back as a gap would
  carry on unaided, but would hide samples that really are out of order.
- **How is a gap "declared"?** Both ways are offered: by a call, and by a longest allowed step
  between two samples.
- **Does flushing end the stream?** Taken as no. More samples may follow, and their fits still use
  the earlier ones unless a gap was declared.
- **What is "curvature"?** Taken as the second derivative, which is the acceleration, and not the
  curvature of the graph as a shape, which would depend on the units.

## Rules that must always hold
1. If my readings lie on a polynomial of the chosen degree, I get its value, slope and curvature
   back, up to rounding, however unevenly they are timed. A large reading elsewhere in the window
   doesn't drown small ones, within the README's limit.
2. After I flush, every sample that was accepted has had exactly one result, in order, under its own
   timestamp.
3. No result is influenced by a sample on the other side of a gap.
4. I am never given a slope from a window with too few distinct times to determine it.
5. A result never comes later than the delay that I chose.
6. A sample that is refused changes nothing.
7. With enough distinct times, I do get the rates that my degree has, within an F64's limits below.
8. A result tells me truly which samples were fitted, and they are the ones that my options call for.
9. No call panics, whatever I pass it.

## Other rules
- With too few distinct times, the smoothed value is the mean of the readings at the sample's own
  time, and the scatter is that of the window's readings around such means.
- A step of exactly `max_step` isn't a gap.
- A gap is only seen when the sample after it arrives. There is no clock, so a caller whose sensor
  may go quiet flushes by itself.
- A slope or a curvature is none if working it out overflows an F64. A value or a scatter that is
  itself too large for an F64, which takes readings near 1e308, is infinite.
- Times that differ by less than about 1e-290 of the window's largest time may lose accuracy, and in
  the end count as one.
