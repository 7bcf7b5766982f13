16 mm cutter, 3 teeth, down milling 16 mm wide, 0.15 mm per tooth
Depths stay 20% below the lobes, with each frequency off by up to 2%

     mm
      8 ┤                                                  ░
        │                                                  ░
        │                                                  ░
        │                                                  ░░
        │                                                 ░░░
      6 ┤                                                 ░░░
        │                                                 ░░░
        │                                                ░░░░░
        │                                                ░░░░░
        │                                               ░░░░░░░
      4 ┤                                               ░░░░░░░
        │                                              ░░░1██░░░
        │                    ░                         ░░█████░░░
        │                    ░                        ░░███████░░░
        │                   ░░                      ░░░█████████░░░░
      2 ┤          ░        ░█░                   ░░░░███████████░░░░░░
        │          ░       ░██░░                ░░░░████████████████░░░░░░░
        │     ░   ░█░     ░█████░░           ░░░░█████████████████████████░░░░░
        │░░░░░█░░░███░░░░░████████░░░░░░░░░░███████████████████████████████████
        │██████████████████████████████████████████████████████████████████████
      0 └──────┬────────────────┬────────────────┬───────────────┬─────────────
  rpm        5000             10000            15000           20000
         █ recommended   ░ below the chatter boundary   ? unknown   1 2 … picks

   speed  depth    feed  removal  torque  power  limited by
     rpm     mm  mm/min  cm³/min      Nm     kW
1  17736  3.920    7981    500.6    4.85   9.00  motor

Plans for stock 200 mm long, 60 mm wide and 20 mm deep
   milling  across  width  levels  depth  speed    feed  time
                       mm             mm    rpm  mm/min     s
1     down       8  7.500       3  6.667  19785    8903  32.4  interrupted
An interrupted plan's lobes may be missing: confirm with a test cut
