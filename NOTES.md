# Notes

## Rules that must always hold
These are for counted windows and time windows alike. "I" is a user of the package.
1. If what I measure follows a polynomial of the chosen degree, I get its value, slope and curvature
   back, up to rounding, however unevenly it's timed. With a period, that's however often the
   readings wrap, so long as it moves less than half a period between samples, and the value is that
   of the moved readings. A large reading elsewhere in the window doesn't drown small ones, within
   README.md's limit.
2. After I flush, every sample that was accepted has had exactly one estimate, in order, under its
   own timestamp.
3. No estimate is influenced by a sample on the other side of a gap, even through the count of turns.
4. I get the rates that my degree has exactly when the window has more distinct times than the
   degree, within an F64's limits below. I'm never given the slope of a lower degree instead.
5. An estimate never comes later than the delay that I chose. In a time window, it comes from the
   first call that brings a time more than `ahead` after its sample, or at a gap or a flush. With an
   `ahead` of 0, it comes as the sample is added.
6. A sample or a time that is refused changes nothing. A refused sample doesn't tell the time, even
   if only its reading was bad.
7. An estimate tells me truly which samples were fitted, and they are exactly the ones that my
   options call for, as README.md describes them. Nothing else stretches a window.
8. No call panics, whatever I pass it.
9. Telling the time changes when estimates come, and never what they are, so long as I keep my
   promise that no earlier sample will come. A sample that breaks it is refused, until I declare a
   gap.
10. A period only moves readings. It never changes which samples are fitted or when an estimate
    comes, and if no reading has to be moved, it changes no answer, up to rounding, however large it
    is.
11. Memory doesn't grow with the length of the stream.
12. A large window is only slow to fit. Adding a sample that brings no estimate is quick on average,
    however many samples are waiting or share a time. When one call returns many estimates from the
    same window, its time grows with their number plus the window's size, and not with the two
    multiplied.

## Other rules
- With too few distinct times, the smoothed value is the mean of the readings at the sample's own
  time, and the scatter is that of the window's readings around such means.
- Times that differ only by rounding are distinct, and count toward `least`. So readings of 1 and
  1.01 at 0.3 and 0.1 + 0.2 can give a slope of 1.8e14, if the window has no other times to spare.
- A timestamp that's wrongly far in the future is accepted, whether it's a sample's or is told. The
  good samples after it are refused as out of order until the caller declares a gap.
- A time may be told before the first sample, and is a promise like any other. Declaring a gap also
  forgets the latest sample, so any time that's told next counts.
- Of several faults in the options, the first in this order is reported: `degree`, then `window` or
  else `back`, `ahead` and `least`, then `max_step`, `period` and `delay`. For a sample, the order is
  a time that isn't finite, a reading that isn't, and a time that goes back.
- A time window keeps the samples that its oldest pending estimate would be fitted to. With none
  pending, it keeps those within `back` of the latest time given, and the latest `least` times.
- With a period, each reading is moved toward the accepted one before it, even if they share a time.
- A first reading is compared with 10¹² times the period, as that's rounded to an F64.
- A slope or a curvature is none if working it out overflows an F64. A value or a scatter that is
  itself too large for an F64, which takes readings or moved readings near 1e308, is infinite.
- Times that differ by less than about 1e-290 of the window's largest time may lose accuracy, and in
  the end count as one.
