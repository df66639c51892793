# Notes

## Open questions about the spec
- **How few distinct times are "too few"?** Taken as fewer than the degree plus one. Falling back to
  a lower degree would give a slope sooner, but a wrong one for a polynomial of the chosen degree.
- **How is a gap "declared"?** Both ways are offered: by a call, and by a longest allowed step
  between two samples.
- **Does flushing end the stream?** Taken as no. More samples may follow, and their fits still use
  the earlier ones unless a gap was declared.
- **What is "curvature"?** Taken as the second derivative, which is the acceleration, and not the
  curvature of the graph as a shape, which would depend on the units.

## Rules that must always hold
1. If my readings lie on a polynomial of the chosen degree, I get its value, slope and curvature
   back, up to rounding, however unevenly they are timed.
2. After I flush, every sample that was accepted has had exactly one result, in order, under its own
   timestamp.
3. No result is influenced by a sample on the other side of a gap.
4. I am never given a slope from a window with too few distinct times to determine it.
5. A result never comes later than the delay that I chose.
6. A sample that is refused changes nothing.
7. With enough distinct times, I do get the rates that my degree has, within an F64's limits below.
8. A result tells me truly which samples were fitted, and they are the ones that my options call for.
9. No call panics, whatever I pass it.

## Other rules
- With too few distinct times, the smoothed value is the mean of the readings at the sample's own
  time, and the scatter is that of the window's readings around such means.
- A step of exactly `max_step` isn't a gap.
- A gap is only seen when the sample after it arrives. There is no clock, so a caller whose sensor
  may go quiet flushes by itself.
- A slope or a curvature is none if working it out overflows an F64. A value or a scatter that is
  itself too large for an F64, which takes readings near 1e308, is infinite.
- Times that differ by less than about 1e-290 of the window's largest time may lose accuracy, and in
  the end count as one.
