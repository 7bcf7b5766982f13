# Reviews

## 2027-01-08, at 1f1b554

**No bug found.** "The example" is examples/aluminium.json.

### What I tried, on the built program
- **Lobes:** 317 drawn jobs against a separate solver, at every speed, each with 24 mixes of frequency
  errors, at tolerances from 0.01% to 30%. No limit was too high. The few speeds where we differed on
  `unknown` were near ties between lobes, which NOTES.md allows.
- **Plans:** over 400 drawn stocks, with zigzags, sweeps and cutting speeds, against an exact search of
  each cut's own CSV. Every figure, mark and place matched. Those jobs' depths also kept to the
  torque, power and cutting speed, worked out separately.
- **The ends of every range:** 9,296 jobs. None panicked or hung.
- **Text and files:** names with markup, control characters or 60,000 characters; jobs cut short,
  doubled, piped in, or with a repeated field; outputs through links, onto the job or onto a full disk.

### Gaps for the owner to decide
1. **With `--tolerance 0`, the first pick can be 1 rpm from chatter.** Give the example's first mode
   300 Hz and a damping ratio of 0.01. The first pick is 17.268 mm at 14807 rpm, and at 14808 rpm the
   boundary is 8.814 mm. On drawn jobs, 26 of 2,243 picks were within 5 rpm of chatter, despite the 20%
   margin. NOTES.md allows it, but the report doesn't warn. Should it, or should picks keep clear?
2. **A pick can chatter with no warning of an interrupted cut.** Keep only the example's y modes, and
   mill up, 12 mm wide. The second pick is 12.220 mm at 3232 rpm. Simulated without averaging, its
   vibration grows by 25% with each straight tooth, or 3% with a 30° helix. You accepted this gap, but
   only README.md tells of it. Should every report and picture advise a test cut?
3. **A plan doesn't consider the tool's reach.** The example has 20 mm flutes. With a stock of
   200 × 60 × 200 mm, it gets 25 levels and no remark. Each pass is within the flutes, as the rules
   ask. Should a stock that's deeper than the flutes get a remark about the shank and holder?
4. **A zigzag can be much slower, and the report doesn't say so.** This is the open question in
   NOTES.md. Give the example 250 m/min and a stock of 200 × 60 × 20 mm, with `widths_mm` of [2] and a
   return of 1 s. It takes 204.4 s one way, and 354.8 s in a zigzag.

### Slow, but only on unlikely input
- 40 modes from 40 to 5,300 Hz, over a million speeds with 1,001 torque points: 194 s.
- 40 zigzag plans: 16 s on the example, and 64 s with its frequencies divided by 20.
- `--tolerance 99.99` on the example: 61 s, against 3 s at 50.
