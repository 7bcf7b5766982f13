16 mm cutter, 3 teeth, up milling 12 mm wide, 0.15 mm per tooth
Depths stay 20% below the lobes, with each frequency off by up to 2%

     mm
     15 ┤
        │
        │
        │                                                  ░
        │                                                  ░
        │                                                  ░
     10 ┤                                                 ░░
        │                                                 ░░░
        │                                                 ░░░
        │                                                ░░░░
        │                                                ░░░░░
        │                                               ░░░░░░░
      5 ┤                                              ░░░███1░
        │                    ░                        ░░░█████░░░
        │                   ░2                       ░░████████░░░░
        │          ░       ░░█░                   ░░░█████████████░░░░░
        │     ░   ░█░     ░█████░░           ░░░██████████████████████████░░░░░
        │██████████████████████████████████████████████████████████████████████
      0 └──────┬────────────────┬────────────────┬───────────────┬─────────────
  rpm        5000             10000            15000           20000
         █ recommended   ░ below the chatter boundary   ? unknown   1 2 … picks

   speed  depth    feed  removal  torque  power  limited by
     rpm     mm  mm/min  cm³/min      Nm     kW
1  18605  5.132    8372    515.6    4.62   9.00  motor
2   9088  3.848    4089    188.8    3.46   3.30  chatter
