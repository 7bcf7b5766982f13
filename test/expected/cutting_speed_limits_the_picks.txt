16 mm cutter, 3 teeth, down milling 8 mm wide, 0.15 mm per tooth
Cutting speed stays within 880.5 m/min, or 17516 rpm
Depths stay 20% below the lobes, with each frequency off by up to 2%
The cut is interrupted, so lobes may be missing: confirm with a test cut

     mm
     20 ┤                                                  ░
        │                                                 ░░░
        │                                                 ░░░
        │                                                 ░░░
        │                                                ░░░░░
     15 ┤                                                ░░░░░
        │                                               ░░░░░░░
        │                                               ░░░░░░░
        │                                              ░░░░░░░░░
        │                                             ░░░░░░░░░░░
     10 ┤                    ░                        ░░░░░░░░░░░░
        │                    ░                      ░░░░░░░░░░░░░░░
        │                   ░2                    ░░░░░1░░░░░░░░░░░░░
        │                   ░░░                  ░░░░░░██░░░░░░░░░░░░░
        │          ░       ░░█░                 ░░░░░░░██░░░░░░░░░░░░░░░░
      5 ┤         ░3      ░░██░░              ░░░░░░░████░░░░░░░░░░░░░░░░░░░░
        │     ░   ░░░    ░░░███░░░        ░░░░░░░░░░█████░░░░░░░░░░░░░░░░░░░░░░
        │░░░░░░░░░░█░░░░░░░█████░░░░░░░░░░░░░░░░░████████░░░░░░░░░░░░░░░░░░░░░░
        │░░█░░█░░░███░░░░░█████████░░░░░░░░░█████████████░░░░░░░░░░░░░░░░░░░░░░
        │████████████████████████████████████████████████░░░░░░░░░░░░░░░░░░░░░░
      0 └──────┬────────────────┬────────────────┬───────────────┬─────────────
  rpm        5000             10000            15000           20000
         █ recommended   ░ below the chatter boundary   ? unknown   1 2 … picks

   speed  depth    feed  removal  torque  power  limited by
     rpm     mm  mm/min  cm³/min      Nm     kW
1  17053  8.154    7673    500.6    5.04   9.00  motor
2   9111  8.355    4099    274.0    5.16   4.93  chatter
3   6104  5.817    2746    127.8    3.60   2.30  chatter
