# Notes

## Open questions about the spec
- **What is a center offset "at an angle"?** Here a center is an x and a y offset from the crew's
  reference line, at one depth. Only diameters have an angle.
- **What makes a reading doubtful?** Here, a fault that would go away without that one reading. So
  a lone reading 1 µm over the limit is measured again, just like a wild one.
- **Which axis?** Least squares over every center, with the tolerance as a radius around it. A
  minimum-zone fit would pass a few marginal rows that this one doesn't.
- **Are centers corrected for heat?** No. Scaling offsets by each hole's own temperature would
  break rule 3, and 30 °C changes an offset of 1 mm in steel by only a third of a micrometer.
- **Which way does half a micrometer round?** Up.

## Rules that must always hold
1. A size is corrected for heat exactly, and rounded once to whole micrometers, before it's
   compared with a limit.
2. A suspicious reading is never dropped to make a hole pass.
3. Adding the same offset to every center never changes the verdict on their alignment.
4. One wrong reading never condemns a good hole.
5. A hole that hasn't been measured all over never passes.
6. The crew is never told to recut a hole that has too little metal left.
