16 mm cutter, 2 teeth, down milling 16 mm wide, 0.15 mm per tooth
Depths stay 20% below the lobes, with each frequency off by up to 2%

     mm
      8 ┤
        │
        │
        │
        │
      6 ┤
        │                                   ░
        │                                   ░
        │                                   ░
        │                                   ░
      4 ┤                                  ░░░
        │                    ░             ░2░
        │                    ░            ░░█░░                              ░░
        │                    ░            ░░█░░░                          ░░░░░
        │                   ░░░          ░░███░░░                       ░░░░░░1
      2 ┤        ░   ░░     ░█░░        ░░██████░░                   ░░░░░░░███
        │     ░  ░   ░░    ░███░░     ░░░████████░░░░            ░░░░░░████████
        │░░░░░░░░█░░░██░░░░█████░░░░░░░█████████████░░░░░░░░░░░░░░█████████████
        │██████████████████████████████████████████████████████████████████████
        │██████████████████████████████████████████████████████████████████████
      0 └──────┬────────────────┬────────────────┬───────────────┬─────────────
  rpm        5000             10000            15000           20000
         █ recommended   ░ below the chatter boundary   ? unknown   1 2 … picks

   speed  depth    feed  removal  torque  power  limited by
     rpm     mm  mm/min  cm³/min      Nm     kW
1  24000  2.536    7200    292.1    2.09   5.25  chatter
2  13683  3.969    4104    260.7    3.27   4.69  chatter
