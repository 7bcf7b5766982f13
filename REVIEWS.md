# Reviews

## 2027-01-08, at 1f1b554

**No bug found.** "The example" is examples/aluminium.json.

### What I tried, on the built program
- **Lobes:** 317 drawn jobs against a separate solver, at every speed, each with 24 mixes of frequency
  errors, at tolerances from 0.01% to 30%. No limit was too high. The few speeds where we differed on
  `unknown` were near ties between lobes, which NOTES.md allows.
- **Plans:** over 400 drawn stocks, with zigzags, sweeps and cutting speeds, against an exact search of
  each cut's own CSV. Every figure, mark and place matched. Those jobs' depths also kept to the
  torque, power and cutting speed, worked out separately.
- **The ends of every range:** 9,296 jobs. None panicked or hung.
- **Text and files:** names with markup, control characters or 60,000 characters; jobs cut short,
  doubled, piped in, or with a repeated field; outputs through links, onto the job or onto a full disk.

### Gaps for the owner to decide
1. **With `--tolerance 0`, the first pick can be 1 rpm from chatter.** Give the example's first mode
   300 Hz and a damping ratio of 0.01. The first pick is 17.268 mm at 14807 rpm, and at 14808 rpm the
   boundary is 8.814 mm. On drawn jobs, 26 of 2,243 picks were within 5 rpm of chatter, despite the 20%
   margin. NOTES.md allows it, but the report doesn't warn. Should it, or should picks keep clear?
2. **A pick can chatter with no warning of an interrupted cut.** Keep only the example's y modes, and
   mill up, 12 mm wide. The second pick is 12.220 mm at 3232 rpm. Simulated without averaging, its
   vibration grows by 25% with each straight tooth, or 3% with a 30° helix. You accepted this gap, but
   only README.md tells of it. Should every report and picture advise a test cut?
3. **A plan doesn't consider the tool's reach.** The example has 20 mm flutes. With a stock of
   200 × 60 × 200 mm, it gets 25 levels and no remark. Each pass is within the flutes, as the rules
   ask. Should a stock that's deeper than the flutes get a remark about the shank and holder?
4. **A zigzag can be much slower, and the report doesn't say so.** This is the open question in
   NOTES.md. Give the example 250 m/min and a stock of 200 × 60 × 20 mm, with `widths_mm` of [2] and a
   return of 1 s. It takes 204.4 s one way, and 354.8 s in a zigzag.

### Slow, but only on unlikely input
- 40 modes from 40 to 5,300 Hz, over a million speeds with 1,001 torque points: 194 s.
- 40 zigzag plans: 16 s on the example, and 64 s with its frequencies divided by 20.
- `--tolerance 99.99` on the example: 61 s, against 3 s at 50.

## 2027-01-08, a second review, at 3a9237c

**No bug found.** I looked where the first review didn't. Its four gaps are still open.

### What I tried, on the built program
- **Limits that are too low:** 200 jobs against a separate solver, with a grid of frequency errors.
  Below a metre, the boundary was never 1% low. The tolerant limit was typically 1.5% low. The first
  pick removed 5 to 10% less than it could in 9 jobs, and was within 5% in the rest.
- **What's printed and drawn:** 1,000 jobs against their own CSV, some with one speed, a gear change
  or a sweep. The hills picked, all 3,729 picks' figures (the feed in exact arithmetic), the chart's
  cells and labels, and the picture's areas, curves and markers all matched. I had no way to render it.
- **Changing one thing:** 100 jobs with their modes reversed, split in two or twice as stiff, a
  shorter range, a larger tolerance, and speeds from 20 rpm. Each changed as it should, or not at all.
- **The ticket's "same answers as before":** on 100 stocks with no zigzag, or `false`, the report, CSV
  and picture were the same as from b0487af.
- **Saving:** 200 runs sent a kill near their end, 50 pairs of runs onto the same files, pipes, and a
  job replaced during a run. No file was torn. A run that's killed, raced or can't save its picture
  can leave the CSV from one run beside the picture from another.
- **Spellings:** a byte order mark, UTF-16, Latin-1, decimal commas, exponents, quoted numbers and
  nulls. Each was read rightly or refused.

### More gaps for the owner to decide
5. **Leaving out `edge_n_per_mm` can overload the motor, with no remark.** It counts as 0, and the
   margin doesn't apply to the motor. Without it, the example's first pick is 10.312 mm at 18274 rpm,
   shown as 9.00 kW. With the material's 27 N/mm, that takes 12.2 kW from a 9 kW motor. Should the
   report say that rubbing is left out, or should the motor have a margin too?
6. **The torque at a tooth can be over twice the motor's.** NOTES.md limits only the mean. Give the
   example 2 teeth. The first pick is 12.532 mm at 13666 rpm, shown as 5.16 Nm. A straight tooth peaks
   at 14.7 Nm and the motor has 6.3, so the spindle's inertia has to supply the rest. Should the report
   call its torque and power means?
7. **With modes in one direction only, most picks can chatter on the real tool.** Keep only the
   example's x modes. Four of the five picks are over the whole tool's boundary, such as 15.083 mm at
   9219 rpm against 11.876. The report says that the tool is taken as rigid that way, but not that the
   depths may be too deep. Should it?
8. **A plan can be marked `interrupted` with nothing to say what that means.** Make the example's cut
   16 mm wide, with a stock of 200 × 60 × 16 mm and `widths_mm` of [8]. The only plan has the mark, but
   neither the report nor the picture advises a test cut, since that warning is for the job's own cut.
   Should a marked plan bring the advice too?
