# Notes

## Open questions about the spec
None.

## Rules that must always hold
1. A recommended depth lies below every computed lobe by the margin that I chose.
2. It still does if the tool's frequencies are off by the tolerance that I chose.
3. A recommended cut never asks for more torque or power than the motor has, or for more depth than
   the flutes have.
4. Every speed is a whole number of revolutions per minute inside the spindle's range.
5. A speed that the sweep didn't cover is marked unknown, and is never recommended.
6. The boundary is the real one: in the averaged model, a cut under it is steady and a cut just over
   it chatters.
7. No speed removes more metal than the first one on the list.
8. The report and the picture both warn of an interrupted cut just when the job's own cut is one.
9. The picture shows the whole name, in order, in lines of at most 90 characters that overlap nothing.
10. Nothing over the material's cutting speed is ever recommended.
11. A plan clears the whole stock, and each pass keeps every rule for a recommended setting, at its
    own width and milling. That includes a zigzag's passes on the way back, so a zigzag may be
    shallower or slower than cutting one way, or have no plan. That needs no remark.
12. No speed, with any width and milling tried, gives a quicker plan than the first.
13. A zigzag's time counts every pass, and one return for each level.
14. A job with no `zigzag`, or with `false`, is planned one way: the other milling never limits a
    plan, and every pass has its return.
15. The report and the picture each carry each warning that README.md lists just when its condition
    is met, whole and overlapping nothing. No warning changes a limit, depth, pick, plan, CSV or exit
    code.

## Other rules that a user would notice
- A cut is interrupted when a tooth's arc, arccos(1 − 2 × width ÷ diameter), is less than the angle
  from one tooth to the next. Where the two are exactly equal, it isn't. The warning comes just after
  "Depths stay …", even with nothing to recommend, and changes no limit, depth, pick or exit code.
- A speed is covered only if its lowest lobe comes from inside the sweep. Where a lobe from inside
  and one from outside are within about 0.6% of each other, either may count as the lowest.
- Each mode has its own frequency error, up to the tolerance, with its stiffness and damping
  unchanged.
- Between two points of the torque curve, the lower of the torque line and the power line holds,
  even from 0 rpm.
- With no `edge_n_per_mm`, the torque leaves out rubbing. The warning of that comes just before
  "Cutting speed stays …", or else just before "Depths stay …".
- The motor's limit is on the mean torque over a revolution, measured at the tool.
- The picks are the tops of the hills in removal rate. Two hills count as one unless the rate at a
  known speed between them is more than a tenth below both. Of equal rates, the slower speed wins.
- The margin comes off the lobes only, so a cut may take all of the motor's torque or power.
- Depths are rounded down to a micrometre. A speed whose depth rounds to zero isn't picked.
- A pick's feed is rounded down to a whole mm/min.
- The boundary errs low, by up to about 0.6%. Above a metre it may err lower, and a speed with no
  lobe under a kilometre is unknown.
- Where a lobe turns back, the boundary jumps. The low side of the jump may reach a few rpm too far.
  With no tolerance, a pick can be the last speed on the high side. The warning of that ends the
  heading, after any of an interrupted cut.
- The limit under frequency errors errs low too, typically by 1 to 2%, and by more on a steep flank.
  Its lobes count even if they lie outside the sweep.
- A direction with no mode is taken as rigid. The heading says so, and the warning that the depths
  may chatter comes straight after.
- A column of a drawing shows the worst of its speeds, and is unknown if any of them is. So a pick
  can stand above its column, or in an unknown one. The depth axis may cut off the lobes' tips.
- The picture breaks a name, like any line of its heading, at spaces into lines that are each as full
  as they can be, and grows taller to hold them. Characters are Unicode code points. A run of spaces
  counts as one, and those at the ends are dropped. The terminal prints the name on one line.
- A word of over 90 characters starts a new line, even if that leaves the line before it short, and
  is broken at its own 90th character.
- A line of characters so wide that it might run off the picture, such as capitals or Chinese, is set
  in smaller type.
- A speed is too fast if π × diameter × rpm ÷ 1000 exceeds `max_speed_m_per_min`, by however little.
  It keeps its chatter and motor limits, but its depth is 0.000, limited by `wear`, even where another
  limit is zero too. An unknown speed stays unknown. Picks, drawings and plans follow those depths.
- Just before "Depths stay …", the report and the picture give the fastest whole speed that isn't too
  fast, even if it's outside the spindle's range, or is 0 rpm.
- Each width to try, with each milling, gives a plan. It takes the fewest passes of that width that
  cover the stock, and shares the stock's width evenly among them, rounded up to a micrometre. Repeats
  of a plan's width and milling count once.
- A last pass that rounding leaves a little narrower counts as a pass of the plan's full width.
- At each speed, a plan takes the fewest levels of the depth that's recommended for its own width and
  milling, and shares the stock's depth among them in the same way. Its feed is rounded as a pick's
  is. A speed that's unknown, or whose depth or feed is zero, is skipped.
- In a zigzag, a plan's milling is that of its first pass. With two or more passes across, it takes the
  lower of the depths recommended for up and for down milling, and skips a speed that's unknown for
  either. With one pass across, it's the same as without a zigzag.
- A plan's time is across × levels × (60 × length ÷ feed + return) seconds, or in a zigzag
  levels × (across × 60 × length ÷ feed + return). Times are compared exactly, and shown rounded up to
  a tenth. A plan takes its quickest speed, and the slower of equals.
- With `zigzag`, the plans' title ends ", in a zigzag" in the report and the picture, even with no plan.
- The report ends with at most `--top` plans: quickest first, then wider, then down before up. One
  whose own cut is interrupted is marked so. With none, it says so, and exits with 0.
- The advice to test an interrupted plan comes once, straight after the plans, whatever the heading
  says. An uninterrupted cut gets no advice to make a test cut.
- The warning about the shank and holder ends the plans, after that advice. With no plan, there's
  neither.
- The picture shows the plans' title under its picks, and then the first plan or that there's none.
  The heading's warnings, the chart, the picks and the CSV are those of the job's own cut.
- The report names the first four ranges of unknown speeds, and the CSV has them all.
- A job with nothing to recommend says so, and exits with 0.
- An unknown field in a job is refused. Lengths, torques, powers, the cutting speed and the return
  time have at most three decimals, and speeds go up to 1,000,000 rpm.
- A width to try that's wider than the cutter is refused, even if the stock is narrower than both.
- An output never overwrites the job, and the picture never overwrites the CSV. A command that's
  refused for that changes no file that was there. If both outputs name one new file, it gets the CSV.
