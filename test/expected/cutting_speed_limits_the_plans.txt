16 mm cutter, 4 teeth, down milling 8 mm wide, 0.08 mm per tooth
Cutting speed stays within 250 m/min, or 4973 rpm
Depths stay 20% below the lobes, with each frequency off by up to 2%

     mm
      5 ┤                                  ░░░
        │                                  ░░░
        │                                 ░░░░
        │                                 ░░░░
      4 ┤                                 ░░░░░
        │                                ░░░░░░
        │                                ░░░░░░
        │                               ░░░░░░░░
      3 ┤                               ░░░░░░░░
        │            ░                 ░░░░░░░░░░
        │            ░                ░░░░░░░░░░░░
        │            ░░             ░░░░░░░░░░░░░░░
      2 ┤           ░░░             ░░░░░░░░░░░░░░░░
        │     1     ░░░            ░░░░░░░░░░░░░░░░░░░
        │     ░    ░░░░░         ░░░░░░░░░░░░░░░░░░░░░░░
        │ 2  ░░    ░░░░░░      ░░░░░░░░░░░░░░░░░░░░░░░░░░░░░░
      1 ┤░░░░░░░░░░░░░░░░░░░░░░░░░░░░░░░░░░░░░░░░░░░░░░░░░░░░░░░░░░░░░░░░░░░░░░
        │░█░░░█░░░░░░░░░░░░░░░░░░░░░░░░░░░░░░░░░░░░░░░░░░░░░░░░░░░░░░░░░░░░░░░░
        │░█░░██░░░░░░░░░░░░░░░░░░░░░░░░░░░░░░░░░░░░░░░░░░░░░░░░░░░░░░░░░░░░░░░░
        │██████░░░░░░░░░░░░░░░░░░░░░░░░░░░░░░░░░░░░░░░░░░░░░░░░░░░░░░░░░░░░░░░░
      0 └──────┬────────────────┬────────────────┬───────────────┬─────────────
  rpm        5000             10000            15000           20000
         █ recommended   ░ below the chatter boundary   ? unknown   1 2 … picks

   speed  depth    feed  removal  torque  power  limited by
     rpm     mm  mm/min  cm³/min      Nm     kW
1   4577  1.776    1464     20.8    1.87   0.90  chatter
2   3442  1.398    1101     12.3    1.47   0.53  chatter

Plans for stock 200 mm long, 45 mm wide and 16 mm deep
   milling  across   width  levels  depth  speed    feed   time
                        mm             mm    rpm  mm/min      s
1     down      12   3.750       4  4.000   4579    1465  489.2  interrupted
2     down       6   7.500       9  1.778   4600    1472  548.3  interrupted
3     down       4  11.250      15  1.067   4588    1468  610.5
An interrupted plan's lobes may be missing: confirm with a test cut
