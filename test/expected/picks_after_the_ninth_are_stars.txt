16 mm cutter, 3 teeth, down milling 8 mm wide, 0.15 mm per tooth
Depths stay 20% below the lobes, with each frequency off by up to 0.5%
The cut is interrupted, so lobes may be missing: confirm with a test cut

     mm
     10 ┤
        │
        │
        │
      8 ┤                                                                ░░
        │                                                                ░░
        │                                                               ░░░
        │                                             ░                 ░░1░
      6 ┤                                             ░                ░░░░░░
        │                                            ░2░              ░░░██░░
        │                                 ░░         ░░░             ░░░████░░
        │                          ░      ░3        ░░█░░           ░░░██████░░
      4 ┤                ░   ░    ░4     ░░░░     ░░░███░░        ░░░░████████░
        │░░░░░░░░░░░░░░░░6░░░5░░░░░█░░░░░░██░░░░░░░░░████░░░░░░░░░░░░██████████
        │░░░░░**░9░8░░7░░█░░░█░░░░██░░░░░████░░░░░░███████░░░░░░░░░████████████
        │░░░░░░░░█░█░░█░░██░███░░█████░░███████░░████████████░░░███████████████
      2 ┤██████████████████████████████████████████████████████████████████████
        │██████████████████████████████████████████████████████████████████████
        │██████████████████████████████████████████████████████████████████████
        │██████████████████████████████████████████████████████████████████████
      0 └┬───────────┬────────────┬────────────┬───────────┬────────────┬──────
  rpm  1000        2000         3000         4000        5000         6000
         █ recommended   ░ below the chatter boundary   ? unknown   1 2 … picks

    speed  depth    feed  removal  torque  power  limited by
      rpm     mm  mm/min  cm³/min      Nm     kW
 1   6114  6.884    2751    151.5    4.25   2.72  chatter
 2   4597  5.512    2068     91.2    3.41   1.64  chatter
 3   3681  4.757    1656     63.0    2.94   1.13  chatter
 4   3070  4.262    1381     47.1    2.63   0.85  chatter
 5   2633  3.924    1184     37.2    2.43   0.67  chatter
 6   2305  3.672    1037     30.5    2.27   0.55  chatter
 7   2051  3.485     922     25.7    2.15   0.46  chatter
 8   1846  3.364     830     22.4    2.08   0.40  chatter
 9   1678  3.269     755     19.7    2.02   0.36  chatter
10   1538  3.179     692     17.6    1.96   0.32  chatter
11   1421  3.087     639     15.8    1.91   0.28  chatter
