# Notes

## Open questions about the spec
- **Does a word of over 90 characters start a new line?** "Break a longer word at 90" is read as at
  the word's own 90th character, so it does, and the line before it may be short.

## Rules that must always hold
1. A recommended depth lies below every computed lobe by the margin that I chose.
2. It still does if the tool's frequencies are off by the tolerance that I chose.
3. A recommended cut never asks for more torque or power than the motor has, or for more depth than
   the flutes have.
4. Every speed is a whole number of revolutions per minute inside the spindle's range.
5. A speed that the sweep didn't cover is marked unknown, and is never recommended.
6. The boundary is the real one: in the averaged model, a cut under it is steady and a cut just over
   it chatters.
7. No speed removes more metal than the first one on the list.
8. The report and the picture both carry the warning just when the cut is interrupted.
9. The picture shows the whole name, in order, in lines of at most 90 characters that overlap nothing.

## Other rules that a user would notice
- A cut is interrupted when a tooth's arc, arccos(1 − 2 × width ÷ diameter), is less than the angle
  from one tooth to the next. Where the two are exactly equal, it isn't. The warning comes just after
  "Depths stay …", even with nothing to recommend, and changes no limit, depth, pick or exit code.
- A speed is covered only if its lowest lobe comes from inside the sweep. Where a lobe from inside
  and one from outside are within about 0.6% of each other, either may count as the lowest.
- Each mode has its own frequency error, up to the tolerance, with its stiffness and damping
  unchanged.
- Between two points of the torque curve, the lower of the torque line and the power line holds,
  even from 0 rpm.
- The motor's limit is on the mean torque over a revolution, measured at the tool.
- The picks are the tops of the hills in removal rate. Two hills count as one unless the rate at a
  known speed between them is more than a tenth below both. Of equal rates, the slower speed wins.
- The margin comes off the lobes only, so a cut may take all of the motor's torque or power.
- Depths are rounded down to a micrometre. A speed whose depth rounds to zero isn't picked.
- A pick's feed is rounded down to a whole mm/min.
- The boundary errs low, by up to about 0.6%. Above a metre it may err lower, and a speed with no
  lobe under a kilometre is unknown.
- Where a lobe turns back, the boundary jumps. The low side of the jump may reach a few rpm too far.
  With no tolerance, a pick can be the last speed on the high side.
- The limit under frequency errors errs low too, typically by 1 to 2%, and by more on a steep flank.
  Its lobes count even if they lie outside the sweep.
- A direction with no mode is taken as rigid, and the report says so.
- A column of a drawing shows the worst of its speeds, and is unknown if any of them is. So a pick
  can stand above its column, or in an unknown one. The depth axis may cut off the lobes' tips.
- The picture breaks a name, like any line of its heading, at spaces into lines that are each as full
  as they can be, and grows taller to hold them. A word of over 90 characters starts a line of its
  own, and is broken at 90. Characters are Unicode code points. A run of spaces counts as one, and
  those at the ends are dropped. The terminal prints the name on one line.
- A line of characters so wide that it might run off the picture, such as capitals or Chinese, is set
  in smaller type.
- The report names the first four ranges of unknown speeds, and the CSV has them all.
- A job with nothing to recommend says so, and exits with 0.
- An unknown field in a job is refused. Lengths, torques and powers have at most three decimals, and
  speeds go up to 1,000,000 rpm.
- An output never overwrites the job, and the picture never overwrites the CSV. A command that's
  refused for that changes no file that was there. If both outputs name one new file, it gets the CSV.
