# Notes

## Open questions about the spec
- **When has the sweep covered a speed?** A narrow sweep can find a high lobe at a speed and miss a
  lower one. So a speed counts as covered only if its lowest lobe comes from inside the sweep. The
  command also solves outside the sweep to find that out.
- **How do frequency errors combine?** Each mode is taken to have an error of its own, up to the
  tolerance, with its stiffness and damping unchanged.
- **What torque is there between two points of the curve?** A straight line overstates a motor's
  constant-power range, often by half. The command draws one straight line in torque and one in
  power, and takes the lower.
- **Is the motor's limit on the mean torque or on the peak?** The mean over a revolution, measured
  at the tool. A builder who wants a reserve, or has drive losses, enters a lower curve.

## Rules that must always hold
1. A recommended depth lies below every computed lobe by the margin that I chose.
2. It still does if the tool's frequencies are off by the tolerance that I chose.
3. A recommended cut never asks for more torque or power than the motor has, or for more depth than
   the flutes have.
4. Every speed is a whole number of revolutions per minute inside the spindle's range.
5. A speed that the sweep didn't cover is marked unknown, and is never recommended.
6. The boundary is the real one: in the averaged model, a cut under it is steady and a cut just over
   it chatters.
7. No speed removes more metal than the first one on the list.
