# Notes

## Open questions about the spec
- **When has the sweep covered a speed?** A narrow sweep can find a high lobe at a speed and miss a
  lower one. So a speed counts as covered only if its lowest lobe comes from inside the sweep. The
  command also solves outside the sweep to find that out. Where a lobe from inside and one from
  outside are within about 0.6% of each other, either may count as the lowest.
- **How do frequency errors combine?** Each mode is taken to have an error of its own, up to the
  tolerance, with its stiffness and damping unchanged. Where two modes lie close together, that
  costs much more depth than one shared error would: over 40% at some speeds of the example.
  If a frequency is 2% low because the tool is 4% less stiff, only the margin covers that 4%.
- **What torque is there between two points of the curve?** A straight line overstates a motor's
  constant-power range, often by half. The command draws one straight line in torque and one in
  power, and takes the lower. That understates a torque that really falls in a straight line, most
  of all from 0 rpm: with 11 Nm at 0 rpm and 3.2 Nm at 24,000, every speed gets 3.2 Nm.
- **Is the motor's limit on the mean torque or on the peak?** The mean over a revolution, measured
  at the tool. A builder who wants a reserve, or has drive losses, enters a lower curve. The example's
  peak is 1.9 times its mean.
- **Should a very narrow cut get a warning?** The spec asks for the averaged model, which leaves out
  some of such a cut's lobes. README.md says so, but the report and the picture don't.

## Rules that must always hold
1. A recommended depth lies below every computed lobe by the margin that I chose.
2. It still does if the tool's frequencies are off by the tolerance that I chose.
3. A recommended cut never asks for more torque or power than the motor has, or for more depth than
   the flutes have.
4. Every speed is a whole number of revolutions per minute inside the spindle's range.
5. A speed that the sweep didn't cover is marked unknown, and is never recommended.
6. The boundary is the real one: in the averaged model, a cut under it is steady and a cut just over
   it chatters.
7. No speed removes more metal than the first one on the list.

## Other rules that a user would notice
- The picks are the tops of the hills in removal rate. Two hills count as one unless the rate at a
  known speed between them is more than a tenth below both. Of equal rates, the slower speed wins.
- The margin comes off the lobes only, so a cut may take all of the motor's torque or power.
- Depths are rounded down to a micrometre. A speed whose depth rounds to zero isn't picked.
- A pick's feed is rounded down to a whole mm/min.
- The boundary errs low, by up to about 0.6%. Above a metre it may err lower, and a speed with no
  lobe under a kilometre is unknown.
- Where a lobe turns back, the boundary jumps. The low side of the jump may reach a few rpm too far.
  With no tolerance, a pick can be the last speed on the high side.
- The limit under frequency errors errs low too, typically by 1 to 2%, and by more on a steep flank.
  Its lobes count even if they lie outside the sweep.
- A direction with no mode is taken as rigid, and the report says so.
- A column of a drawing shows the worst of its speeds, and is unknown if any of them is. So a pick
  can stand above its column, or in an unknown one. The depth axis may cut off the lobes' tips.
- The picture doesn't wrap a job's name, so a very long one runs off its edge.
- The report names the first four ranges of unknown speeds, and the CSV has them all.
- A job with nothing to recommend says so, and exits with 0.
- An unknown field in a job is refused. Lengths, torques and powers have at most three decimals, and
  speeds go up to 1,000,000 rpm.
- An output never overwrites the job, and the picture never overwrites the CSV. A command that's
  refused for that changes no file that was there. If both outputs name one new file, it gets the CSV.
