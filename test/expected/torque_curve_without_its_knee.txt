16 mm cutter, 3 teeth, down milling 8 mm wide, 0.15 mm per tooth
Depths stay 0% below the lobes, with each frequency off by up to 2%
The cut is interrupted, so lobes may be missing: confirm with a test cut

     mm
     15 ┤                                                ░░░░░
        │                                               ░░░░░░░
        │                                               ░░░░░░░
        │                                              ░░░░░░░░░
        │                                              ░░░░░░░░░
        │                                             ░░░░░░░░░░░
     10 ┤                    ░                        ░░░░░░░░░░░░
        │                    ░                       ░░░░░░░░░░░░░░
        │                   ░░                     ░░░░░░░░░░░░░░░░░
        │                   ░░░                   ░░░░░░░░░░░░░░░░░░░
        │          3        ░█2                  ░░░░░███████████1░░░░░
        │          ░       ░██░░               ░░░░░░██████████████░░░░░░░
      5 ┤         ░░      ░░███░              ░░░░░░█████████████████░░░░░░░░
        │     ░   ░█░    ░░████░░░         ░░░░░░░█████████████████████░░░░░░░░
        │░░░░░█░░░░█░░░░░░░██████░░░░░░░░░░░░░░███████████████████████████████░
        │░░█░░█░░░███░░░░░█████████░░░░░░░░░███████████████████████████████████
        │██████████████████████████████████████████████████████████████████████
        │██████████████████████████████████████████████████████████████████████
      0 └──────┬────────────────┬────────────────┬───────────────┬─────────────
  rpm        5000             10000            15000           20000
         █ recommended   ░ below the chatter boundary   ? unknown   1 2 … picks

   speed  depth    feed  removal  torque  power  limited by
     rpm     mm  mm/min  cm³/min      Nm     kW
1  20001  7.118    9000    512.5    4.40   9.21  motor
2   9396  7.118    4228    240.8    4.40   4.33  motor
3   6113  7.118    2750    156.6    4.40   2.82  motor
