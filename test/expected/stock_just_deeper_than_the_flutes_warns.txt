16 mm cutter, 3 teeth, down milling 8 mm wide, 0.15 mm per tooth
Depths stay 20% below the lobes, with each frequency off by up to 2%
The cut is interrupted, so lobes may be missing: confirm with a test cut

     mm
     20 ┤                                                  ░
        │                                                 ░░░
        │                                                 ░░░
        │                                                 ░░░
        │                                                ░░░░░
     15 ┤                                                ░░░░░
        │                                               ░░░░░░░
        │                                               ░░░░░░░
        │                                              ░░░░░░░░░
        │                                             ░░░░░░░░░░░
     10 ┤                    ░                        ░░░░░░░░░░░░
        │                    ░                      ░░░░░░░░░░░░░░░
        │                   ░░                    ░░░░░░░░░░░░░░░░░░░
        │                   ░░░                  ░░░░░░████1████░░░░░░
        │          ░       ░░█░                 ░░░░░░░██████████░░░░░░░░
      5 ┤         ░░      ░░██░░              ░░░░░░░█████████████░░░░░░░░░░░
        │     ░   ░░░    ░░░███░░░        ░░░░░░░░░░█████████████████░░░░░░░░░░
        │░░░░░░░░░░█░░░░░░░█████░░░░░░░░░░░░░░░░░█████████████████████████░░░░░
        │░░█░░█░░░███░░░░░█████████░░░░░░░░░███████████████████████████████████
        │██████████████████████████████████████████████████████████████████████
      0 └──────┬────────────────┬────────────────┬───────────────┬─────────────
  rpm        5000             10000            15000           20000
         █ recommended   ░ below the chatter boundary   ? unknown   1 2 … picks

   speed  depth    feed  removal  torque  power  limited by
     rpm     mm  mm/min  cm³/min      Nm     kW
1  18167  7.654    8175    500.6    4.73   9.00  motor

Plans for stock 200 mm long, 60 mm wide and 20.001 mm deep
   milling  across   width  levels  depth  speed    feed  time
                        mm             mm    rpm  mm/min     s
1     down       5  12.000       4  5.001  19092    8591  88.0
The stock is deeper than the flutes: check that the shank and holder clear it
