16 mm cutter, 3 teeth, down milling 8 mm wide, 0.15 mm per tooth
Depths stay 20% below the lobes, with each frequency off by up to 0.01%
The cut is interrupted, so lobes may be missing: confirm with a test cut

     mm
     25 ┤
        │
        │                                                  ░
        │                                                  ░
     20 ┤                                                  ░
        │                                                 ░░░
        │                                                 ░░░
        │                                                ░░░░░
     15 ┤                                                ░░░░░
        │                                               ░░░░░░░
        │                                              ░░░░░░░░░
        │                                              ░░░░░░░░░░
     10 ┤                    2                        ░░1████░░░░░
        │                    ░                      ░░░██████████░░
        │                   ░█░                   ░░░█████████████░░░
        │          ░       ░██░                 ░░░██████████████████░░░
      5 ┤         ░█      ░████░              ░░████████████████████████░░░░░
        │  ░ ░░  ░██░   ░░███████░░     ░░░░░██████████████████████████████████
        │██████████████████████████████████████████████████████████████████████
        │██████████████████████████████████████████████████████████████████████
      0 └──────┬────────────────┬────────────────┬───────────────┬─────────────
  rpm        5000             10000            15000           20000
         █ recommended   ░ below the chatter boundary   ? unknown   1 2 … picks

   speed   depth    feed  removal  torque  power  limited by
     rpm      mm  mm/min  cm³/min      Nm     kW
1  17192  10.961    7736    678.4    5.00   9.00  motor
2   9135  10.345    4110    340.2    4.72   4.51  chatter
