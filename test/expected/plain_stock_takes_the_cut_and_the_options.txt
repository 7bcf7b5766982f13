16 mm cutter, 3 teeth, down milling 8 mm wide, 0.15 mm per tooth
Depths stay 10% below the lobes, with each frequency off by up to 1%
The cut is interrupted, so lobes may be missing: confirm with a test cut

     mm
     25 ┤
        │
        │                                                  ░
        │                                                  ░
     20 ┤                                                  ░
        │                                                 ░░░
        │                                                 ░░░
        │                                                ░░░░░
     15 ┤                                                ░░░░░
        │                                               ░░░░░░░
        │                                              ░░░░░░░░░
        │                                              ░░░░░░░░░░
     10 ┤                    2                        ░░░░░░░░░░░░
        │                    ░                      ░░░░░░░░░░░░░░░
        │                   ░█░                   ░░░░█████1░░░░░░░░░
        │          ░       ░██░                 ░░░░████████████████░░░░
      5 ┤         ░█      ░░███░              ░░░░██████████████████████░░░░░
        │  ░ ░░  ░░█░   ░░░██████░░     ░░░░░░░██████████████████████████████░░
        │░░█░██░░█████░░████████████░░░░░██████████████████████████████████████
        │██████████████████████████████████████████████████████████████████████
      0 └──────┬────────────────┬────────────────┬───────────────┬─────────────
  rpm        5000             10000            15000           20000
         █ recommended   ░ below the chatter boundary   ? unknown   1 2 … picks

   speed   depth    feed  removal  torque  power  limited by
     rpm      mm  mm/min  cm³/min      Nm     kW
1  18167   7.654    8175    500.6    4.73   9.00  motor
2   9119  10.434    4103    342.5    6.45   6.16  chatter

Plans for stock 120.5 mm long, 50 mm wide and 25 mm deep
   milling  across  width  levels  depth  speed    feed  time
                       mm             mm    rpm  mm/min     s
1     down       7  7.143       3  8.334  18476    8314  18.3  interrupted
An interrupted plan's lobes may be missing: confirm with a test cut
The stock is deeper than the flutes: check that the shank and holder clear it
