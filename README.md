# Milling Chatter Map

Calculates the deepest chatter-free cut at each spindle speed, and picks the most productive
settings within a machine's power. It solves the averaged cutting-force eigenvalue problem of
Altintas and Budak (1995). Build it with `stet build`, and then:

```
$ tmp/main examples/aluminium.json --top 3
HSK-A63 24k spindle, 16 mm end mill, Al 7075
16 mm cutter, 3 teeth, down milling 8 mm wide, 0.15 mm per tooth
Depths stay 20% below the lobes, with each frequency off by up to 2%
The cut is interrupted, so lobes may be missing: confirm with a test cut

     mm
     20 ┤                                                  ░
        │                                                 ░░░
        │                                                 ░░░
        │                                                 ░░░
        │                                                ░░░░░
     15 ┤                                                ░░░░░
        │                                               ░░░░░░░
        │                                               ░░░░░░░
        │                                              ░░░░░░░░░
        │                                             ░░░░░░░░░░░
     10 ┤                    ░                        ░░░░░░░░░░░░
        │                    ░                      ░░░░░░░░░░░░░░░
        │                   ░2                    ░░░░░░░░░░░░░░░░░░░
        │                   ░░░                  ░░░░░░████1████░░░░░░
        │          ░       ░░█░                 ░░░░░░░██████████░░░░░░░░
      5 ┤         ░3      ░░██░░              ░░░░░░░█████████████░░░░░░░░░░░
        │     ░   ░░░    ░░░███░░░        ░░░░░░░░░░█████████████████░░░░░░░░░░
        │░░░░░░░░░░█░░░░░░░█████░░░░░░░░░░░░░░░░░█████████████████████████░░░░░
        │░░█░░█░░░███░░░░░█████████░░░░░░░░░███████████████████████████████████
        │██████████████████████████████████████████████████████████████████████
      0 └──────┬────────────────┬────────────────┬───────────────┬─────────────
  rpm        5000             10000            15000           20000
         █ recommended   ░ below the chatter boundary   ? unknown   1 2 … picks

   speed  depth    feed  removal  torque  power  limited by
     rpm     mm  mm/min  cm³/min      Nm     kW
1  18167  7.654    8175    500.6    4.73   9.00  motor
2   9111  8.355    4099    274.0    5.16   4.93  chatter
3   6104  5.817    2746    127.8    3.60   2.30  chatter
```

To choose the allowances, and save every speed as CSV and the map as a picture:

```
$ tmp/main examples/aluminium.json --margin 10 --tolerance 1.5 --csv map.csv --svg map.svg
```

`--margin` is how far to stay below the lobes (20% by default), and `--tolerance` is how far each
natural frequency may be off (2%). In the CSV, `tolerant_limit_mm` is the lowest that those errors
could bring the boundary. The exit code is 2 for bad input, 3 if a file can't be saved, and 101 if
the report can't be printed.

## The job

Start from [examples/aluminium.json](examples/aluminium.json).

| Field | What it holds |
|-|-|
| `name` | Optional. The picture breaks it into lines of at most 90 characters. |
| `cutter` | `diameter_mm`, `teeth` (evenly spaced) and `flute_length_mm`. |
| `modes` | For each, its `direction` (`x` along the feed, or `y`), `frequency_hz`, `damping_ratio` (0.03 for 3%) and `stiffness_n_per_um`. |
| `material` | The cutting coefficients `tangential_n_per_mm2` and `radial_n_per_mm2`, and optionally the tangential `edge_n_per_mm` and the fastest cutting speed, `max_speed_m_per_min`. |
| `cut` | `milling` (`up` or `down`), `width_mm` and `feed_per_tooth_mm`. |
| `spindle` | `min_rpm`, `max_rpm`, a `torque_curve` of `rpm` and `torque_nm` that spans them, and optionally `max_power_kw`. |
| `sweep` | Optional. `from_hz` and `to_hz` bound the chatter frequencies at which the modes are trusted. Without it, all are swept. |
| `stock` | Optional. A block to clear: `length_mm` (along the feed), `width_mm` and `depth_mm`. It may have 1 to 20 `widths_mm` and a list of `millings` to try in place of the cut's own, `return_s`, the seconds lost on each return (0 by default, up to 3600), and `zigzag` (`true`, or `false` by default). |

**Enter the point where the torque starts to fall** in `torque_curve`. Between two points, the command
draws one straight line in torque and one in power, and takes the lower. The power at 0 rpm is zero,
so no speed up to the next point gets more torque than that point has. Without its point at 8,000
rpm, the example would get 4.4 Nm all the way to 20,000 rpm. Up to 8,000 rpm the motor has 11 Nm, so
that loses 60% of the depth that it could drive there.

## Warnings

Where the job can't settle a safer figure, the report and the picture each add a line. It changes no
depth, pick or plan. The first four are in the heading, even with nothing to recommend, and the last
two follow the plans.

| When | The line | The limit behind it |
|-|-|-|
| No mode is given along x, or none along y. | If it isn't rigid, these depths may chatter | The tool is taken as rigid that way. With only the example's x modes, four of five picks are over the whole tool's boundary. |
| `edge_n_per_mm` is left out or `null`. Any number, even 0, brings no line. | No edge force is given, so these depths may overload the motor | The torque then leaves out rubbing, and the margin doesn't apply to the motor. Without its 27 N/mm, the example's first pick shows 9.00 kW, and takes 12.2. |
| The job's own cut is interrupted. | The cut is interrupted, so lobes may be missing: confirm with a test cut | See [Interrupted cuts](#interrupted-cuts). |
| `--tolerance` is exactly 0. | With no tolerance, a recommended speed may be 1 rpm from chatter | The boundary can halve from one speed to the next. The margin only takes off depth, and doesn't keep a speed back from such a drop. |
| A plan that's shown is marked `interrupted`: any within `--top` in the report, or the first in the picture. | An interrupted plan's lobes may be missing: confirm with a test cut | As for the job's own cut, but at the plan's width. |
| There's a plan, and the stock is deeper than the flutes, by however little. | The stock is deeper than the flutes: check that the shank and holder clear it | Each level is within the flutes, but the job gives no reach or holder to check. A stock 200 mm deep is planned even with 20 mm flutes. |

**A very small tolerance protects little, though it brings no line.** At 15,000 rpm, 0.01% allows for
about 1.5 rpm.

**Torque and power are means over a revolution,** both in the picks and in the motor's limit. A
tooth's peak can be over twice as high, and no line says so. With 2 straight teeth, the example's
first pick shows 5.16 Nm, and peaks at 14.7.

## Cutting speed

With `"max_speed_m_per_min": 250` in the material, the example's report and picture say:

```
Cutting speed stays within 250 m/min, or 4973 rpm
```

A faster speed keeps its chatter and motor limits, but its recommended depth is 0.000, limited by
`wear`. So it's in no pick or plan.

## Plans

To find the quickest way to clear a block in whole passes, add a stock to the example:

```
"stock": {
  "length_mm": 200, "width_mm": 60, "depth_mm": 16,
  "widths_mm": [8, 12, 16], "millings": ["up", "down"], "return_s": 1
}
```

The report then ends with up to `--top` plans, and the picture shows the first:

```
Plans for stock 200 mm long, 60 mm wide and 16 mm deep
   milling  across   width  levels  depth  speed    feed  time
                        mm             mm    rpm  mm/min     s
1     down       5  12.000       3  5.334  17900    8055  37.4
2       up       5  12.000       3  5.334  17900    8055  37.4
3     down       4  15.000       4  4.000  18954    8529  38.6
4       up       4  15.000       4  4.000  18829    8473  38.7
5     down       8   7.500       2  8.000  18423    8290  39.2  interrupted
An interrupted plan's lobes may be missing: confirm with a test cut
```

The first cuts 3 levels, each of 5 passes side by side. The passes share the stock evenly, so a width
of 16 mm becomes 15. Each plan is at the quickest speed for its own width and milling, and is marked
if that cut is interrupted. The heading's warnings, the chart, the picks and the CSV are still those
of the job's own cut.

The time is across × levels × (60 × length ÷ feed + return) seconds. **It leaves out acceleration and
entering the stock.**

Each width and milling needs a map of its own, so trying 40 takes the command about 40 times as long.

## Zigzag

With `"zigzag": true` in the stock, the cutter steps across at the end of a pass, and cuts the next
one on its way back. It returns only after each level. The stock above then gives:

```
Plans for stock 200 mm long, 60 mm wide and 16 mm deep, in a zigzag
   milling  across   width  levels  depth  speed    feed  time
                        mm             mm    rpm  mm/min     s
1     down       8   7.500       2  8.000  18332    8249  25.3  interrupted
2       up       8   7.500       2  8.000  18332    8249  25.3  interrupted
3     down       5  12.000       3  5.334  17900    8055  25.4
4       up       5  12.000       3  5.334  17900    8055  25.4
5     down       4  15.000       4  4.000  18829    8473  26.7
An interrupted plan's lobes may be missing: confirm with a test cut
```

The time is levels × (across × 60 × length ÷ feed + return) seconds. **It leaves out stepping across,**
as well as acceleration and entering the stock.

A plan's milling is that of its first pass. **The way back has the other milling,** whose lobes are
different. So a plan takes the lower of the depths for up and down milling, at a speed that's known
for both. It can be shallower or slower than cutting one way, or there may be no plan, and the report
makes no remark on that. A plan with one pass across is the same as without a zigzag.

A plan that cuts both ways needs two maps, so it takes twice as long to work out. Its figures are the
same whichever milling comes first.

## Interrupted cuts

The averaged model leaves out the extra lobes that come from the force changing as each tooth
passes. They matter most in an interrupted cut, which has moments with no tooth cutting. The report
and the picture then warn of it, as they do for the example. The warning changes no depth or pick.

A cut is interrupted when the arc through which a tooth cuts, arccos(1 − 2 × width ÷ diameter), is
less than the angle from one tooth to the next. That's every cut with 1 tooth, and any that's
narrower than the diameter with 2 teeth, three quarters of it with 3, half with 4 or a quarter with 6.

**The absence of the warning is no promise about the lobes that the model leaves out.** A cut that
isn't interrupted can have them too, though less often. The model also leaves out the damping from
rubbing at low speeds, so confirm those settings with a test cut as well.

## What's proved, and what's tested

The proofs start from the computed lobes, the speeds that each passes over, the cut's mean torque per
mm of depth, and the feed in mm/min. **Working those out is only tested.** Given them, it's proved that:

- A recommended depth lies below every lobe by the margin, including the lobes computed for
  frequency errors. It's within the torque curve, the rated power and the flutes, and is zero above
  the cutting speed. A micrometre more would pass one of those limits.
- The motor limit is the deepest cut that the torque curve and the rated power allow. The chatter
  limit is the lowest lobe, and the tolerant limit is the lowest once those for frequency errors are
  added.
- Every whole speed in the spindle's range is mapped, and no other.
- A speed gets a depth only if its lowest lobe is from inside the sweep. It's unknown only if it has
  no lobe, or a lowest one from outside.
- Each pick is a speed with its recommended depth. The picks are in order of the metal that they
  remove, taken as depth × speed, and no speed removes more than the first.
- A plan's passes cover the stock's width and depth. They're at a known speed in the spindle's range,
  and keep every limit on a recommended depth, for the plan's own width and milling.
- In a zigzag, the passes on the way back keep those limits too, in the other milling. A plan with no
  such pass is limited only by its own milling.
- A plan's time counts every pass, and a return for each pass, or in a zigzag for each level.
- Every width, once the passes share the stock evenly, is tried with every milling at every speed.
  None gives a quicker plan than the first, and the plans are in order of their exact times.
- There's a plan if any of those tries has a recommended depth and a feed above zero. One that cuts
  both ways needs such a depth in both millings.

Proved, on the way from the options to the outputs:

- The lobes are worked out from the job that was read and the `--tolerance` that was given. The map
  uses every lobe that was found, and the `--margin` that was given. The plans use the same job and
  options.
- Each output is handed that map, its picks or those plans. **What it then prints, draws or saves is
  only tested,** apart from the next five points.
- The report and the picture are handed the same heading, for the job that was read. It warns of a
  missing mode, a missing edge force and no tolerance just when that's so, and of an interrupted cut
  just when the cut was found to be one. Only the warnings of an interrupted cut and of no tolerance
  follow "Depths stay …", in that order.
- The lines for the picture's plan advise a test cut just when the first plan is marked. They warn of
  the holder just when there's a plan and the stock is deeper than the flutes.
- The lines for the report's plans never lack that advice when a listed plan is marked, or that
  warning when it's due. That they have neither otherwise is only tested.
- The CSV cells for a speed hold exactly its rpm, limits and depth. It's marked `unknown` just when it
  is, and then has no chatter limits and no recommended depth.
- The depths worked out for a drawing's column are no deeper than those of any speed in it, and are
  unknown if one of them is.

The proofs stop there, and say nothing of a run that panics or never ends. The rest is only tested:

- The lobes themselves and the speeds that they pass over, against textbook values, the Nyquist
  criterion and a cut simulated in time, and against points of the lobes between the traced ones.
  The drawn jobs include ones whose two eigenvalues nearly meet, where lobes turn most sharply.
- That the lobes for frequency errors cover every mix of errors, against the Nyquist criterion with
  drawn errors, and band by band against the lobes that those errors give. The drawn jobs have
  damping from 0.01% to 30%, and tolerances up to 10%. The lobes are followed in short steps with a
  small allowance, and no proof says that it's always enough.
- The cut's forces and torque, against sums over the teeth.
- Whether a cut is interrupted, against a tooth stepped round a revolution, at the exact ties for
  drawn diameters, and at the nearest misses that a job can have.
- Which hills are picked after the first, against a plain search.
- That a pick's or a plan's feed is feed per tooth × teeth × rpm, rounded down.
- That plans are listed only for the widths and millings that were asked for, each once, and that
  none is missing after the first.
- Rounding a plan's time up, and which of equal speeds or plans comes first.
- That no speed within the cutting speed is refused, at the nearest misses that a job can have. The
  proof rounds π up at its 25th decimal.
- Reading the job and the options, the tables, the list of unknown speeds, the CSV's heading and
  lines, that each output goes to its own file, and that none overwrites the job.
- Where the drawings put each column, and how tall they draw it.
- That the report and the picture show each warning once, whole and in its place, on drawn mixes of
  them, and that no lines of the picture overlap.
- That the picture shows the whole name, on drawn names. A line's width is checked against DejaVu
  Sans Bold, a wide font, with any character outside ASCII taken as square.
- The line about the cutting speed, the plans' title, and that the picture shows the first plan under
  its picks.
- The whole command, on drawn machines: the saved settings are tried for chatter, torque and power.
  So are the plans, both ways in a zigzag, and they're also compared with a plain search.

The job's ranges are checked as it's read.
