16 mm cutter, 3 teeth, down milling 8 mm wide, 0.15 mm per tooth
Depths stay 20% below the lobes, with each frequency off by up to 2%
The cut is interrupted, so lobes may be missing: confirm with a test cut

     mm
    150 ┤                                                ░░░░░
        │                                               ░░░░░░░
        │                                               ░░░░░░░
        │                                              ░░░░░░░░░
        │                                              ░░░░░░░░░
        │                                             ░░░░░░░░░░░
    100 ┤                    ░                        ░░░░░░░░░░░░
        │                    ░                       ░░░░░░░░░░░░░░
        │                   ░░                     ░░░░░░░░░░░░░░░░░
        │                   ░░░                   ░░░░░░░░░░░░░░░░░░░
        │                   ░░░                  ░░░░░░░░░░░░░░░░░░░░░░
        │          ░       ░░░░░               ░░░░░░░░░░░░░░░░░░░░░░░░░░░
     50 ┤         ░░      ░░░░░░              ░░░░░░░░░░░░░░░░░░░░░░░░░░░░░░░
        │     ░   ░░░    ░░░░░░░░░         ░░░░░░░░░░░░░░░░░░░░░░░░░░░░░░░░░░░░
        │░░░░░░░░░░░░░░░░░░░░░░░░░░░░░░░░░░░░░░░░░░░░░░░░░░░░░░░░░░░░░░░░░░░░░░
        │░░░░░░░░░░░░░░░░░░░░░░░░░░░░░░░░░░░░░░░░░░░░░░░░░░░░░░░░░░░░░░░░░░░░░░
        │█░█░███░█████░░██░░░░░░░░░░░░░░░░░░░░░░░░░░░░░░░░░░░░░░░░░░░░░░░░░░░░░
        │█████████████████████████████████████████████░░░░░1░░░░░░░░░░░░░░░░░░░
      0 └──────┬────────────────┬────────────────┬───────────────┬─────────────
  rpm        5000             10000            15000           20000
         █ recommended   ░ below the chatter boundary   ? unknown   1 2 … picks

   speed  depth    feed  removal  torque  power  limited by
     rpm     mm  mm/min  cm³/min      Nm     kW
1  18167  7.654    8175    500.6    4.73   9.00  motor

Plans for stock 200 mm long, 16 mm wide and 18 mm deep
   milling  across   width  levels   depth  speed    feed  time
                        mm              mm    rpm  mm/min     s
1     down       1  16.000       3   6.000  11587    5214  13.0
2     down       2   8.000       2   9.000  15449    6952  15.0  interrupted
3     down       4   4.000       1  18.000  14207    6393  15.6  interrupted
An interrupted plan's lobes may be missing: confirm with a test cut
