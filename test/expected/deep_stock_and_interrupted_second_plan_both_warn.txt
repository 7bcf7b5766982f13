16 mm cutter, 3 teeth, down milling 8 mm wide, 0.15 mm per tooth
Depths stay 20% below the lobes, with each frequency off by up to 2%
The cut is interrupted, so lobes may be missing: confirm with a test cut

     mm
     20 ┤                                                  ░
        │                                                 ░░░
        │                                                 ░░░
        │                                                 ░░░
        │                                                ░░░░░
     15 ┤                                                ░░░░░
        │                                               ░░░░░░░
        │                                               ░░░░░░░
        │                                              ░░░░░░░░░
        │                                             ░░░░░░░░░░░
     10 ┤                    ░                        ░░░░░░░░░░░░
        │                    ░                      ░░░░░░░░░░░░░░░
        │                   ░2                    ░░░░░░░░░░░░░░░░░░░
        │                   ░░░                  ░░░░░░████1████░░░░░░
        │          ░       ░░█░                 ░░░░░░░██████████░░░░░░░░
      5 ┤         ░░      ░░██░░              ░░░░░░░█████████████░░░░░░░░░░░
        │     ░   ░░░    ░░░███░░░        ░░░░░░░░░░█████████████████░░░░░░░░░░
        │░░░░░░░░░░█░░░░░░░█████░░░░░░░░░░░░░░░░░█████████████████████████░░░░░
        │░░█░░█░░░███░░░░░█████████░░░░░░░░░███████████████████████████████████
        │██████████████████████████████████████████████████████████████████████
      0 └──────┬────────────────┬────────────────┬───────────────┬─────────────
  rpm        5000             10000            15000           20000
         █ recommended   ░ below the chatter boundary   ? unknown   1 2 … picks

   speed  depth    feed  removal  torque  power  limited by
     rpm     mm  mm/min  cm³/min      Nm     kW
1  18167  7.654    8175    500.6    4.73   9.00  motor
2   9111  8.355    4099    274.0    5.16   4.93  chatter

Plans for stock 200 mm long, 60 mm wide and 200 mm deep
   milling  across   width  levels  depth  speed    feed   time
                        mm             mm    rpm  mm/min      s
1     down       5  12.000      37  5.406  17660    7947  834.4
2     down       8   7.500      24  8.334  17683    7957  865.6  interrupted
An interrupted plan's lobes may be missing: confirm with a test cut
The stock is deeper than the flutes: check that the shank and holder clear it
