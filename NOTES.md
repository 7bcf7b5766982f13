# Notes

## Open questions about the spec
None.

## Rules that must always hold
1. A recommended depth lies below every computed lobe by the margin that I chose, even if the tool's
   frequencies are off by the tolerance that I chose.
2. A recommended cut never asks for more torque or power than the motor has, more depth than the
   flutes have, or more than the material's cutting speed.
3. Every speed is a whole number of revolutions per minute inside the spindle's range.
4. A speed that the sweep didn't cover is marked unknown, and is never recommended.
5. The boundary is the real one: in the averaged model, a cut under it is steady and a cut just over
   it chatters.
6. No speed removes more metal than the first one on the list.
7. A plan clears the whole stock, and each pass keeps every rule for a recommended setting, at its
   own width and milling. That includes a zigzag's passes on the way back.
8. No speed, with any width and milling tried, gives a quicker plan than the first.
9. A plan's time counts every pass, and a return for each pass, or in a zigzag for each level.
10. The report and the picture each carry each warning that README.md lists just when its condition
    is met, whole and overlapping nothing. No warning changes a limit, depth, pick, plan, CSV or exit
    code.
11. The picture shows the whole name, in order, in lines of at most 90 characters that overlap nothing.

## Other rules that a user would notice
### Depths and picks
- The boundary errs low, by up to about 0.6%. Above a metre it may err lower, and a speed with no
  lobe under a kilometre is unknown.
- Where a lobe from inside the sweep and one from outside are within about 0.6% of each other, either
  may count as the lowest.
- Where a lobe turns back, the boundary jumps. The low side of the jump may reach a few rpm too far.
- Each mode has its own frequency error, with its stiffness and damping unchanged.
- The tolerant limit errs low too, typically by 1 to 2%, and by more on a steep flank. Its lobes count
  even if they lie outside the sweep.
- A speed is too fast if π × diameter × rpm ÷ 1000 exceeds `max_speed_m_per_min`, by however little.
  It's limited by `wear` even where another limit is zero too, but an unknown speed stays unknown.
- Depths are rounded down to a micrometre, and feeds to a whole mm/min. A speed whose depth rounds to
  zero isn't picked.
- Two hills count as one unless the removal rate at a known speed between them is more than a tenth
  below both. Of equal rates, the slower speed wins.

### Plans
- A plan takes the fewest passes across and the fewest levels that cover the stock. Their even shares
  are rounded up to a micrometre, and a last pass that's left a little narrower counts as a full one.
- Repeats of a plan's width and milling count once.
- A plan skips a speed whose depth or feed is zero.
- Times are compared exactly, and shown rounded up to a tenth. Of equally quick speeds, a plan takes
  the slower. Of equally quick plans, the wider comes first, and then down before up.

### The report and the picture
- After the name and the cut, the heading's lines come in this order: a direction with no mode, its
  warning, the warning of no edge force, the cutting speed, "Depths stay …", the warning of an
  interrupted cut, and that of no tolerance.
- The line about the cutting speed gives the fastest whole speed that isn't too fast, even if it's
  outside the spindle's range, or is 0 rpm.
- The report names the first four ranges of unknown speeds, and counts the rest.
- A job with no pick, or a stock with no plan, says so and exits with 0. The plans' title is still
  shown, with any ", in a zigzag".
- The advice to test an interrupted plan comes once, straight after the plans, whatever the heading
  says. The warning about the shank and holder comes last.
- The picture shows the plans' title under its picks, and then the first plan or that there's none.
- A column of a drawing shows the worst of its speeds, and is unknown if any of them is. So a pick
  can stand above its column, or in an unknown one. The depth axis may cut off the lobes' tips.
- The picture breaks a name, like any line of its heading, at spaces into lines that are each as full
  as they can be, and grows taller to hold them. Characters are Unicode code points. A run of spaces
  counts as one, and those at the ends are dropped. The terminal prints the name on one line.
- A word of over 90 characters starts a new line, even if that leaves the line before it short, and
  is broken at its own 90th character.
- A line of characters so wide that it might run off the picture, such as capitals or Chinese, is set
  in smaller type.

### What's refused
- An unknown field in a job is refused. Lengths, torques, powers, the cutting speed and the return
  time have at most three decimals, and speeds go up to 1,000,000 rpm.
- A width to try that's wider than the cutter is refused, even if the stock is narrower than both.
- An output never overwrites the job, and the picture never overwrites the CSV. A command that's
  refused for that changes no file that was there. If both outputs name one new file, it gets the CSV.
