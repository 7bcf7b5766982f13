16 mm cutter, 4 teeth, down milling 8 mm wide, 0.08 mm per tooth
Cutting speed stays within 250 m/min, or 4973 rpm
Depths stay 20% below the lobes, with each frequency off by up to 2%

     mm
      5 ┤                                  ░░░
        │                                  ░░░
        │                                 ░░░░
        │                                 ░░░░
      4 ┤                                 ░░░░░
        │                                ░░░░░░
        │                                ░░░░░░
        │                               ░░░░░░░░
      3 ┤                               ░░░░░░░░
        │            ░                 ░░░░░░░░░░
        │            ░                ░░░░░░░░░░░░
        │            ░░             ░░░░░░░░░░░░░░░
      2 ┤           ░░░             ░░░░░░░░░░░░░░░░
        │     1     ░░░            ░░░░░░░░░░░░░░░░░░░
        │     ░    ░░░░░         ░░░░░░░░░░░░░░░░░░░░░░░
        │ ░  ░░    ░░░░░░      ░░░░░░░░░░░░░░░░░░░░░░░░░░░░░░
      1 ┤░░░░░░░░░░░░░░░░░░░░░░░░░░░░░░░░░░░░░░░░░░░░░░░░░░░░░░░░░░░░░░░░░░░░░░
        │░█░░░█░░░░░░░░░░░░░░░░░░░░░░░░░░░░░░░░░░░░░░░░░░░░░░░░░░░░░░░░░░░░░░░░
        │░█░░██░░░░░░░░░░░░░░░░░░░░░░░░░░░░░░░░░░░░░░░░░░░░░░░░░░░░░░░░░░░░░░░░
        │██████░░░░░░░░░░░░░░░░░░░░░░░░░░░░░░░░░░░░░░░░░░░░░░░░░░░░░░░░░░░░░░░░
      0 └──────┬────────────────┬────────────────┬───────────────┬─────────────
  rpm        5000             10000            15000           20000
         █ recommended   ░ below the chatter boundary   ? unknown   1 2 … picks

   speed  depth    feed  removal  torque  power  limited by
     rpm     mm  mm/min  cm³/min      Nm     kW
1   4577  1.776    1464     20.8    1.87   0.90  chatter

Plans for stock 200 mm long, 50 mm wide and 0.3 mm deep, in a zigzag
   milling  across  width  levels  depth  speed    feed  time
                       mm             mm    rpm  mm/min     s
1     down       7  7.143       1  0.300   4972    1591  52.8  interrupted
An interrupted plan's lobes may be missing: confirm with a test cut
