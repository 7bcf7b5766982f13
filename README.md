# Milling Chatter Map

This command recommends spindle speeds and depths of cut for milling. You describe a spindle, a cutter,
a material and a cut in a JSON file, which is called the job. The command works out how deep each
speed can cut without chatter, and lists the settings that remove the most metal within the motor's
limits. It can also plan the quickest way to clear a block.

- **Chatter** is a vibration that feeds itself, as each tooth cuts the wavy surface that the last one
  left. It spoils the finish, and can break the tool.
- A **mode** is one of the ways in which the tool naturally vibrates. It has a frequency, a damping
  and a stiffness, which a tap test measures.
- A **lobe** is a curve of depth against speed, above which the cut chatters. The lowest lobe at each
  speed makes the **chatter boundary**. The lobes come from the averaged cutting-force model of
  Altintas and Budak (1995).
- A **hill** is a range of speeds over which the rate of removing metal rises and then falls again.
- A **pick** is the speed at the top of a hill, with its recommended depth. Each hill gives one pick,
  so that the list doesn't fill up with the neighbours of the best speed.

## Running it

From the project's folder, build the command with `stet build`. Then run it on the example job:

```
$ tmp/main examples/aluminium.json --top 3
HSK-A63 24k spindle, 16 mm end mill, Al 7075
16 mm cutter, 3 teeth, down milling 8 mm wide, 0.15 mm per tooth
Depths stay 20% below the lobes, with each frequency off by up to 2%
The cut is interrupted, so lobes may be missing: confirm with a test cut

     mm
     20 ┤                                                  ░
        │                                                 ░░░
        │                                                 ░░░
        │                                                 ░░░
        │                                                ░░░░░
     15 ┤                                                ░░░░░
        │                                               ░░░░░░░
        │                                               ░░░░░░░
        │                                              ░░░░░░░░░
        │                                             ░░░░░░░░░░░
     10 ┤                    ░                        ░░░░░░░░░░░░
        │                    ░                      ░░░░░░░░░░░░░░░
        │                   ░2                    ░░░░░░░░░░░░░░░░░░░
        │                   ░░░                  ░░░░░░████1████░░░░░░
        │          ░       ░░█░                 ░░░░░░░██████████░░░░░░░░
      5 ┤         ░3      ░░██░░              ░░░░░░░█████████████░░░░░░░░░░░
        │     ░   ░░░    ░░░███░░░        ░░░░░░░░░░█████████████████░░░░░░░░░░
        │░░░░░░░░░░█░░░░░░░█████░░░░░░░░░░░░░░░░░█████████████████████████░░░░░
        │░░█░░█░░░███░░░░░█████████░░░░░░░░░███████████████████████████████████
        │██████████████████████████████████████████████████████████████████████
      0 └──────┬────────────────┬────────────────┬───────────────┬─────────────
  rpm        5000             10000            15000           20000
         █ recommended   ░ below the chatter boundary   ? unknown   1 2 … picks

   speed  depth    feed  removal  torque  power  limited by
     rpm     mm  mm/min  cm³/min      Nm     kW
1  18167  7.654    8175    500.6    4.73   9.00  motor
2   9111  8.355    4099    274.0    5.16   4.93  chatter
3   6104  5.817    2746    127.8    3.60   2.30  chatter
```

The report has a heading, a chart and a table of picks, with the most productive first. The chart
shows each pick by its number, or by `*` after the ninth. The table's last column says what stops the
cut from going deeper.

| Option | What it does |
|-|-|
| `--top N` | Lists at most N picks, and at most N plans. The default is 5. |
| `--margin PERCENT` | Keeps each depth this far below the lobes. The default is 20. |
| `--tolerance PERCENT` | Allows for each mode's frequency to be off by this much. The default is 2. |
| `--csv FILE` | Saves the limits at every speed. |
| `--svg FILE` | Saves the heading, the chart and the picks as a picture. |

```
$ tmp/main examples/aluminium.json --margin 10 --tolerance 1.5 --csv map.csv --svg map.svg
```

The CSV has a line for each whole speed in the spindle's range.

| Column | What it holds |
|-|-|
| `rpm` | The speed, in revolutions per minute. |
| `chatter_limit_mm` | The depth of the chatter boundary, with the frequencies as you entered them. |
| `tolerant_limit_mm` | The lowest that the boundary could be, with the frequencies off by up to the tolerance. |
| `motor_limit_mm` | The deepest cut that the motor's torque and power can drive. |
| `recommended_mm` | The least of the tolerant limit less the margin, the motor limit and the flutes' length. It's 0.000 above the material's [cutting speed](#cutting-speed). |
| `limited_by` | Which of those set the depth: `chatter`, `motor`, `flutes` or `wear`. It's `unknown` if the speed is. |

A speed is **unknown** if the job's sweep didn't cover it, which means that its lowest lobe comes from
a frequency outside the sweep. It's never recommended, and the CSV gives only its motor limit.

The exit code is 2 for bad input, 3 if a file can't be saved, and 101 if the report can't be printed.

## The job

Start from [examples/aluminium.json](examples/aluminium.json).

| Field | What it holds |
|-|-|
| `name` | Optional. The picture breaks it into lines of at most 90 characters. |
| `cutter` | `diameter_mm`, `teeth` (evenly spaced) and `flute_length_mm`. |
| `modes` | For each, its `direction` (`x` along the feed, or `y`), `frequency_hz`, `damping_ratio` (0.03 for 3%) and `stiffness_n_per_um`. |
| `material` | The cutting coefficients `tangential_n_per_mm2` and `radial_n_per_mm2`, and optionally the tangential `edge_n_per_mm` and the fastest cutting speed, `max_speed_m_per_min`. |
| `cut` | `milling` (`up` or `down`), `width_mm` and `feed_per_tooth_mm`. |
| `spindle` | `min_rpm`, `max_rpm`, a `torque_curve` of `rpm` and `torque_nm` that spans them, and optionally `max_power_kw`. |
| `sweep` | Optional. `from_hz` and `to_hz` bound the chatter frequencies at which the modes are trusted. Without it, all are swept. |
| `stock` | Optional. A block to clear: `length_mm` (along the feed), `width_mm` and `depth_mm`. It may have 1 to 20 `widths_mm` and a list of `millings` to try in place of the cut's own, `return_s`, the seconds lost on each return (0 by default, up to 3600), and `zigzag` (`true`, or `false` by default). |

**Enter the point where the torque starts to fall** in `torque_curve`. Between two points, the command
draws one straight line in torque and one in power, and takes the lower. The power at 0 rpm is zero,
so no speed up to the next point gets more torque than that point has. Without its point at 8,000
rpm, the example would get 4.4 Nm all the way to 20,000 rpm. Up to 8,000 rpm the motor has 11 Nm, so
that loses 60% of the depth that it could drive there.

## Warnings

Where the job can't settle a safer figure, the report and the picture each add a line. It changes no
depth, pick or plan. The first four are in the heading, even with nothing to recommend, and the last
two follow the plans.

| When | The line | The limit behind it |
|-|-|-|
| No mode is given along x, or none along y. | If it isn't rigid, these depths may chatter | The tool is taken as rigid that way. With only the example's x modes, four of five picks are over the whole tool's boundary. |
| `edge_n_per_mm` is left out or `null`. Any number, even 0, brings no line. | No edge force is given, so these depths may overload the motor | The torque then leaves out rubbing, and the margin doesn't apply to the motor. Without its 27 N/mm, the example's first pick shows 9.00 kW, and takes 12.2. |
| The job's own cut is interrupted. | The cut is interrupted, so lobes may be missing: confirm with a test cut | See [Interrupted cuts](#interrupted-cuts). |
| `--tolerance` is exactly 0. | With no tolerance, a recommended speed may be 1 rpm from chatter | The boundary can halve from one speed to the next. The margin only takes off depth, and doesn't keep a speed back from such a drop. |
| A plan that's shown is marked `interrupted`: any within `--top` in the report, or the first in the picture. | An interrupted plan's lobes may be missing: confirm with a test cut | As for the job's own cut, but at the plan's width. |
| There's a plan, and the stock is deeper than the flutes, by however little. | The stock is deeper than the flutes: check that the shank and holder clear it | Each level is within the flutes, but the job gives no reach or holder to check. A stock 200 mm deep is planned even with 20 mm flutes. |

**A very small tolerance protects little, though it brings no line.** At 15,000 rpm, 0.01% allows for
about 1.5 rpm.

**Torque and power are means over a revolution,** measured at the tool, both in the picks and in the
motor's limit. A tooth's peak can be over twice as high, and no line says so. With 2 straight teeth,
the example's first pick shows 5.16 Nm, and peaks at 14.7.

## Cutting speed

With `"max_speed_m_per_min": 250` in the material, the example's report and picture say:

```
Cutting speed stays within 250 m/min, or 4973 rpm
```

A faster speed keeps its chatter and motor limits, but its recommended depth is 0.000, limited by
`wear`. So it's in no pick or plan.

## Plans

To find the quickest way to clear a block in whole passes, add a stock to the example:

```
"stock": {
  "length_mm": 200, "width_mm": 60, "depth_mm": 16,
  "widths_mm": [8, 12, 16], "millings": ["up", "down"], "return_s": 1
}
```

The report then ends with up to `--top` plans, and the picture shows the first:

```
Plans for stock 200 mm long, 60 mm wide and 16 mm deep
   milling  across   width  levels  depth  speed    feed  time
                        mm             mm    rpm  mm/min     s
1     down       5  12.000       3  5.334  17900    8055  37.4
2       up       5  12.000       3  5.334  17900    8055  37.4
3     down       4  15.000       4  4.000  18954    8529  38.6
4       up       4  15.000       4  4.000  18829    8473  38.7
5     down       8   7.500       2  8.000  18423    8290  39.2  interrupted
An interrupted plan's lobes may be missing: confirm with a test cut
```

The first cuts 3 levels, each of 5 passes side by side. The passes share the stock evenly, so a width
of 16 mm becomes 15. Each plan is at the quickest speed for its own width and milling, and is marked
if that cut is interrupted. The heading's warnings, the chart, the picks and the CSV are still those
of the job's own cut.

The time is across × levels × (60 × length ÷ feed + return) seconds. **It leaves out acceleration and
entering the stock.**

Each width and milling needs a map of its own, so trying 40 takes the command about 40 times as long.

## Zigzag

With `"zigzag": true` in the stock, the cutter steps across at the end of a pass, and cuts the next
one on its way back. It returns only after each level. The stock above then gives:

```
Plans for stock 200 mm long, 60 mm wide and 16 mm deep, in a zigzag
   milling  across   width  levels  depth  speed    feed  time
                        mm             mm    rpm  mm/min     s
1     down       8   7.500       2  8.000  18332    8249  25.3  interrupted
2       up       8   7.500       2  8.000  18332    8249  25.3  interrupted
3     down       5  12.000       3  5.334  17900    8055  25.4
4       up       5  12.000       3  5.334  17900    8055  25.4
5     down       4  15.000       4  4.000  18829    8473  26.7
An interrupted plan's lobes may be missing: confirm with a test cut
```

The time is levels × (across × 60 × length ÷ feed + return) seconds. **It leaves out stepping across,**
as well as acceleration and entering the stock.

A plan's milling is that of its first pass. **The way back has the other milling,** whose lobes are
different. So a plan takes the lower of the depths for up and down milling, at a speed that's known
for both. It can be shallower or slower than cutting one way, or there may be no plan, and the report
makes no remark on that. A plan with one pass across is the same as without a zigzag.

A plan that cuts both ways needs two maps, so it takes twice as long to work out. Its figures are the
same whichever milling comes first.

## Interrupted cuts

The averaged model leaves out the extra lobes that come from the force changing as each tooth
passes. They matter most in an interrupted cut, which has moments with no tooth cutting. The report
and the picture then warn of it, as they do for the example. The warning changes no depth or pick.

A cut is interrupted when the arc through which a tooth cuts, arccos(1 − 2 × width ÷ diameter), is
less than the angle from one tooth to the next. That's every cut with 1 tooth, and any that's
narrower than the diameter with 2 teeth, three quarters of it with 3, half with 4 or a quarter with 6.

**The absence of the warning is no promise about the lobes that the model leaves out.** A cut that
isn't interrupted can have them too, though less often. The model also leaves out the damping from
rubbing at low speeds, so confirm those settings with a test cut as well.

## What's proved, and what's tested

The proofs take as given the computed lobes, the speeds that each passes over, the cut's torque, the
feed, and whether a cut is interrupted. They say nothing of a run that panics or never ends. Within
those bounds, this is **proved** for every job and every choice of options:

- A recommended depth lies below every lobe by the margin, including the lobes computed for the
  tolerance. It keeps to the motor, the flutes and the cutting speed, and a micrometre more would
  pass one of these limits.
- Every whole speed in the spindle's range is mapped, and no other. A speed gets a depth only if its
  lowest lobe is from inside the sweep.
- The picks are in order of the metal that they remove, and no speed removes more than the first.
- A plan covers the whole stock, and each pass keeps to those same limits, both ways in a zigzag. Its
  time follows the formulas above, and no speed, width or milling that's tried beats the first plan.
- The heading that's handed to the report and the picture has each of its four warnings just when
  it's due. The lines made for the plans never lack a warning that's due.

These are **only tested:**

- The lobes are compared with textbook values, a separate test of stability (the Nyquist criterion)
  and a cut simulated in time. No proof says that they're right, or that those for the tolerance
  cover every mix of frequency errors. That's tried on random jobs with damping from 0.01% to 30%,
  and tolerances up to 10%.
- The forces, the torque, the feed and whether a cut is interrupted are compared with separate
  calculations.
- Which picks and plans follow the first, and which of two equals comes first, are compared with
  plain searches.
- Reading the job and the options, and what's finally printed, drawn and saved, are tried on examples
  and on random jobs. Tests also check that no output overwrites the job.

`stet prove --list-claims` lists every claim. To check them and run all the tests, run
`stet prove --thorough` and then `stet test --thorough --scripts`. [NOTES.md](NOTES.md) has the rules
that must always hold, and the finer ones about rounding, accuracy and ties.
