16 mm cutter, 3 teeth, down milling 8 mm wide, 0.15 mm per tooth
No mode is given along y, so the tool is taken as rigid that way
If it isn't rigid, these depths may chatter
Depths stay 20% below the lobes, with each frequency off by up to 2%
The cut is interrupted, so lobes may be missing: confirm with a test cut

     mm
     40 ┤
        │
        │
        │
        │
     30 ┤                                                 ░░░░░
        │                                                 ░░░░░░░░░░░░
        │                                                ░░░░░░░░░░░░░░░░░░░░
        │                                                ░░░░░░░░░░░░░░░░░░░░░
        │                                                ░░░░░░░░░░░░░░░░░░░░░░
     20 ┤                                                ░░░░░░░░░░░░░░░░░░░░░░
        │                    ░░                         ░░░░░░░░░░░░░░░░░░░░░░░
        │                    ░░░                        ░░░░░░░░░░░░░░░░░░░░░░░
        │                   ░2█░░                      ░░░░░░░░░░░░░░░░░░░░░░░░
        │          3        ░███░░░░                  ░░░░░░░░░░░░░░░░░░░░░░░░░
     10 ┤     ░    █░       ░█████░░░                ░░░░░░░░░░░░░░░░░░░░░░░░░░
        │  5  4   ░██░     ░████████░░░░           ░░░██░░░░░░░░░░░░░░░░░░░░░░░
        │░░░░░█░░░░███░░░░░░████████████░░░░░░░░░░░░███████1████████████░░░░░░░
        │██████████████████████████████████████████████████████████████████████
        │██████████████████████████████████████████████████████████████████████
      0 └──────┬────────────────┬────────────────┬───────────────┬─────────────
  rpm        5000             10000            15000           20000
         █ recommended   ░ below the chatter boundary   ? unknown   1 2 … picks

   speed   depth    feed  removal  torque  power  limited by
     rpm      mm  mm/min  cm³/min      Nm     kW
1  18167   7.654    8175    500.6    4.73   9.00  motor
2   9219  15.083    4148    500.6    9.32   9.00  motor
3   6012  12.133    2705    262.6    7.50   4.72  chatter
4   4506   9.954    2027    161.5    6.15   2.90  chatter
5   3602   8.512    1620    110.4    5.26   1.98  chatter
