16 mm cutter, 3 teeth, down milling 8 mm wide, 0.15 mm per tooth
Depths stay 20% below the lobes, with each frequency off by up to 2%
The cut is interrupted, so lobes may be missing: confirm with a test cut

     mm
     20 ┤                                                  ░
        │                                                 ░░░
        │                                                 ░░░
        │                                                 ░░░
        │                                                ░░░░░
     15 ┤                                                ░░░░░
        │                                               ░░░░░░░
        │                                               ░░░░░░░
        │                                              ░░░░░░░░░
        │                                             ░░░░░░░░░░░
     10 ┤                    ░                        ░░░░░░░░░░░░
        │                    ░                      ░░░░░░░░░░░░░░░
        │                   ░2                    ░░░░░░░░░░░░░░░░░░░
        │                   ░░░                  ░░░░░░████1████░░░░░░
        │          ░       ░░█░                 ░░░░░░░██████████░░░░░░░░
      5 ┤         ░3      ░░██░░              ░░░░░░░█████████████░░░░░░░░░░░
        │     4   ░░░    ░░░███░░░        ░░░░░░░░░░█████████████████░░░░░░░░░░
        │░░5░░░░░░░█░░░░░░░█████░░░░░░░░░░░░░░░░░█████████████████████████░░░░░
        │░░█░░█░░░███░░░░░█████████░░░░░░░░░███████████████████████████████████
        │██████████████████████████████████████████████████████████████████████
      0 └──────┬────────────────┬────────────────┬───────────────┬─────────────
  rpm        5000             10000            15000           20000
         █ recommended   ░ below the chatter boundary   ? unknown   1 2 … picks

   speed  depth    feed  removal  torque  power  limited by
     rpm     mm  mm/min  cm³/min      Nm     kW
1  18167  7.654    8175    500.6    4.73   9.00  motor
2   9111  8.355    4099    274.0    5.16   4.93  chatter
3   6104  5.817    2746    127.8    3.60   2.30  chatter
4   4590  4.626    2065     76.4    2.86   1.37  chatter
5   3679  3.961    1655     52.5    2.45   0.94  chatter

Plans for stock 200 mm long, 60 mm wide and 16 mm deep
   milling  across   width  levels  depth  speed    feed  time
                        mm             mm    rpm  mm/min     s
1     down       5  12.000       3  5.334  17900    8055  37.4
2       up       5  12.000       3  5.334  17900    8055  37.4
3     down       4  15.000       4  4.000  18954    8529  38.6
4       up       4  15.000       4  4.000  18829    8473  38.7
5     down       8   7.500       2  8.000  18423    8290  39.2  interrupted
An interrupted plan's lobes may be missing: confirm with a test cut
----
16 mm cutter, 3 teeth, down milling 8 mm wide, 0.15 mm per tooth
Depths stay 10% below the lobes, with each frequency off by up to 1%
The cut is interrupted, so lobes may be missing: confirm with a test cut

     mm
     25 ┤
        │
        │                                                  ░
        │                                                  ░
     20 ┤                                                  ░
        │                                                 ░░░
        │                                                 ░░░
        │                                                ░░░░░
     15 ┤                                                ░░░░░
        │                                               ░░░░░░░
        │                                              ░░░░░░░░░
        │                                              ░░░░░░░░░░
     10 ┤                    2                        ░░░░░░░░░░░░
        │                    ░                      ░░░░░░░░░░░░░░░
        │                   ░█░                   ░░░░█████1░░░░░░░░░
        │          ░       ░██░                 ░░░░████████████████░░░░
      5 ┤         ░█      ░░███░              ░░░░██████████████████████░░░░░
        │  ░ ░░  ░░█░   ░░░██████░░     ░░░░░░░██████████████████████████████░░
        │░░█░██░░█████░░████████████░░░░░██████████████████████████████████████
        │██████████████████████████████████████████████████████████████████████
      0 └──────┬────────────────┬────────────────┬───────────────┬─────────────
  rpm        5000             10000            15000           20000
         █ recommended   ░ below the chatter boundary   ? unknown   1 2 … picks

   speed   depth    feed  removal  torque  power  limited by
     rpm      mm  mm/min  cm³/min      Nm     kW
1  18167   7.654    8175    500.6    4.73   9.00  motor
2   9119  10.434    4103    342.5    6.45   6.16  chatter

Plans for stock 120.5 mm long, 50 mm wide and 25 mm deep
   milling  across  width  levels  depth  speed    feed  time
                       mm             mm    rpm  mm/min     s
1     down       7  7.143       3  8.334  18476    8314  18.3  interrupted
An interrupted plan's lobes may be missing: confirm with a test cut
The stock is deeper than the flutes: check that the shank and holder clear it
----
16 mm cutter, 4 teeth, down milling 8 mm wide, 0.08 mm per tooth
Cutting speed stays within 250 m/min, or 4973 rpm
Depths stay 20% below the lobes, with each frequency off by up to 2%

     mm
      5 ┤                                  ░░░
        │                                  ░░░
        │                                 ░░░░
        │                                 ░░░░
      4 ┤                                 ░░░░░
        │                                ░░░░░░
        │                                ░░░░░░
        │                               ░░░░░░░░
      3 ┤                               ░░░░░░░░
        │            ░                 ░░░░░░░░░░
        │            ░                ░░░░░░░░░░░░
        │            ░░             ░░░░░░░░░░░░░░░
      2 ┤           ░░░             ░░░░░░░░░░░░░░░░
        │     1     ░░░            ░░░░░░░░░░░░░░░░░░░
        │     ░    ░░░░░         ░░░░░░░░░░░░░░░░░░░░░░░
        │ 2  ░░    ░░░░░░      ░░░░░░░░░░░░░░░░░░░░░░░░░░░░░░
      1 ┤░░░░░░░░░░░░░░░░░░░░░░░░░░░░░░░░░░░░░░░░░░░░░░░░░░░░░░░░░░░░░░░░░░░░░░
        │░█░░░█░░░░░░░░░░░░░░░░░░░░░░░░░░░░░░░░░░░░░░░░░░░░░░░░░░░░░░░░░░░░░░░░
        │░█░░██░░░░░░░░░░░░░░░░░░░░░░░░░░░░░░░░░░░░░░░░░░░░░░░░░░░░░░░░░░░░░░░░
        │██████░░░░░░░░░░░░░░░░░░░░░░░░░░░░░░░░░░░░░░░░░░░░░░░░░░░░░░░░░░░░░░░░
      0 └──────┬────────────────┬────────────────┬───────────────┬─────────────
  rpm        5000             10000            15000           20000
         █ recommended   ░ below the chatter boundary   ? unknown   1 2 … picks

   speed  depth    feed  removal  torque  power  limited by
     rpm     mm  mm/min  cm³/min      Nm     kW
1   4577  1.776    1464     20.8    1.87   0.90  chatter
2   3442  1.398    1101     12.3    1.47   0.53  chatter

Plans for stock 200 mm long, 45 mm wide and 16 mm deep
   milling  across   width  levels  depth  speed    feed   time
                        mm             mm    rpm  mm/min      s
1     down      12   3.750       4  4.000   4579    1465  489.2  interrupted
2     down       6   7.500       9  1.778   4600    1472  548.3  interrupted
3     down       4  11.250      15  1.067   4588    1468  610.5
An interrupted plan's lobes may be missing: confirm with a test cut
----
16 mm cutter, 3 teeth, down milling 8 mm wide, 0.15 mm per tooth
Cutting speed stays within 880.5 m/min, or 17516 rpm
Depths stay 20% below the lobes, with each frequency off by up to 2%
The cut is interrupted, so lobes may be missing: confirm with a test cut

     mm
     20 ┤                                                  ░
        │                                                 ░░░
        │                                                 ░░░
        │                                                 ░░░
        │                                                ░░░░░
     15 ┤                                                ░░░░░
        │                                               ░░░░░░░
        │                                               ░░░░░░░
        │                                              ░░░░░░░░░
        │                                             ░░░░░░░░░░░
     10 ┤                    ░                        ░░░░░░░░░░░░
        │                    ░                      ░░░░░░░░░░░░░░░
        │                   ░2                    ░░░░░1░░░░░░░░░░░░░
        │                   ░░░                  ░░░░░░██░░░░░░░░░░░░░
        │          ░       ░░█░                 ░░░░░░░██░░░░░░░░░░░░░░░░
      5 ┤         ░3      ░░██░░              ░░░░░░░████░░░░░░░░░░░░░░░░░░░░
        │     ░   ░░░    ░░░███░░░        ░░░░░░░░░░█████░░░░░░░░░░░░░░░░░░░░░░
        │░░░░░░░░░░█░░░░░░░█████░░░░░░░░░░░░░░░░░████████░░░░░░░░░░░░░░░░░░░░░░
        │░░█░░█░░░███░░░░░█████████░░░░░░░░░█████████████░░░░░░░░░░░░░░░░░░░░░░
        │████████████████████████████████████████████████░░░░░░░░░░░░░░░░░░░░░░
      0 └──────┬────────────────┬────────────────┬───────────────┬─────────────
  rpm        5000             10000            15000           20000
         █ recommended   ░ below the chatter boundary   ? unknown   1 2 … picks

   speed  depth    feed  removal  torque  power  limited by
     rpm     mm  mm/min  cm³/min      Nm     kW
1  17053  8.154    7673    500.6    5.04   9.00  motor
2   9111  8.355    4099    274.0    5.16   4.93  chatter
3   6104  5.817    2746    127.8    3.60   2.30  chatter
----
16 mm cutter, 3 teeth, down milling 8 mm wide, 0.15 mm per tooth
Depths stay 20% below the lobes, with each frequency off by up to 2%
The cut is interrupted, so lobes may be missing: confirm with a test cut

     mm
     20 ┤                                                  ░
        │                                                 ░░░
        │                                                 ░░░
        │                                                 ░░░
        │                                                ░░░░░
     15 ┤                                                ░░░░░
        │                                               ░░░░░░░
        │                                               ░░░░░░░
        │                                              ░░░░░░░░░
        │                                             ░░░░░░░░░░░
     10 ┤                    ░                        ░░░░░░░░░░░░
        │                    ░                      ░░░░░░░░░░░░░░░
        │                   ░2                    ░░░░░░░░░░░░░░░░░░░
        │                   ░░░                  ░░░░░░████1████░░░░░░
        │          ░       ░░█░                 ░░░░░░░██████████░░░░░░░░
      5 ┤         ░3      ░░██░░              ░░░░░░░█████████████░░░░░░░░░░░
        │     4   ░░░    ░░░███░░░        ░░░░░░░░░░█████████████████░░░░░░░░░░
        │░░5░░░░░░░█░░░░░░░█████░░░░░░░░░░░░░░░░░█████████████████████████░░░░░
        │░░█░░█░░░███░░░░░█████████░░░░░░░░░███████████████████████████████████
        │██████████████████████████████████████████████████████████████████████
      0 └──────┬────────────────┬────────────────┬───────────────┬─────────────
  rpm        5000             10000            15000           20000
         █ recommended   ░ below the chatter boundary   ? unknown   1 2 … picks

   speed  depth    feed  removal  torque  power  limited by
     rpm     mm  mm/min  cm³/min      Nm     kW
1  18167  7.654    8175    500.6    4.73   9.00  motor
2   9111  8.355    4099    274.0    5.16   4.93  chatter
3   6104  5.817    2746    127.8    3.60   2.30  chatter
4   4590  4.626    2065     76.4    2.86   1.37  chatter
5   3679  3.961    1655     52.5    2.45   0.94  chatter

Plans for stock 300 mm long, 30 mm wide and 0.5 mm deep
   milling  across   width  levels  depth  speed    feed  time
                        mm             mm    rpm  mm/min     s
1     down       2  15.000       1  0.500  23998   10799   3.9
2       up       2  15.000       1  0.500  23998   10799   3.9
3     down       3  10.000       1  0.500  23998   10799   5.8  interrupted
4       up       3  10.000       1  0.500  23998   10799   5.8  interrupted
An interrupted plan's lobes may be missing: confirm with a test cut
----
16 mm cutter, 3 teeth, down milling 8 mm wide, 0.15 mm per tooth
Depths stay 20% below the lobes, with each frequency off by up to 2%
The cut is interrupted, so lobes may be missing: confirm with a test cut

     mm
     20 ┤          ?        ??                   ???????????
        │          ?        ??                   ???????????░
        │          ?        ??                   ???????????░
        │          ?        ??                   ???????????░
        │          ?        ??                   ???????????░░
     15 ┤          ?        ??                   ???????????░░
        │          ?        ??                   ???????????░░░
        │          ?        ??                   ???????????░░░
        │          ?        ??                   ???????????░░░░
        │          ?        ??                   ???????????░░░░░
     10 ┤          ?        ??                   ???????????░░░░░░
        │          ?        ??                   ???????????░░░░░░░
        │          ?        ?2                   ???????????░░░░░░░░░
        │          ?        ??░                  ??????????1████░░░░░░
        │          ?       ░??░                 ░???????????█████░░░░░░░░
      5 ┤         ░?      ░░??░░              ░░░???????????██████░░░░░░░░░░░
        │     ░   ░?░    ░░░??█░░░        ░░░░░░░???????????█████████░░░░░░░░░░
        │░░░░░░░░░░?░░░░░░░█??██░░░░░░░░░░░░░░░░░???????????██████████████░░░░░
        │░░█░░█░░░█?█░░░░░██??█████░░░░░░░░░█████???????????███████████████████
        │██████████?████████??███████████████████???????????███████████████████
      0 └──────┬────────────────┬────────────────┬───────────────┬─────────────
  rpm        5000             10000            15000           20000
         █ recommended   ░ below the chatter boundary   ? unknown   1 2 … picks

   speed  depth    feed  removal  torque  power  limited by
     rpm     mm  mm/min  cm³/min      Nm     kW
1  18167  7.654    8175    500.6    4.73   9.00  motor
2   9138  8.130    4112    267.5    5.02   4.81  chatter

Unknown: the sweep didn't cover 3,404 of 21,001 speeds
  6068-6117, 8711-9133, 15225-15227, 15235-18162 rpm

Plans for stock 200 mm long, 32 mm wide and 2 mm deep
   milling  across   width  levels  depth  speed    feed  time
                        mm             mm    rpm  mm/min     s
1     down       2  16.000       2  1.000  24000   10800   4.5
2     down       4   8.000       1  2.000  24000   10800   4.5  interrupted
An interrupted plan's lobes may be missing: confirm with a test cut
----
16 mm cutter, 4 teeth, down milling 8 mm wide, 0.08 mm per tooth
Cutting speed stays within 150 m/min, or 2984 rpm
Depths stay 20% below the lobes, with each frequency off by up to 2%

     mm
      5 ┤                                  ░░░
        │                                  ░░░
        │                                 ░░░░
        │                                 ░░░░
      4 ┤                                 ░░░░░
        │                                ░░░░░░
        │                                ░░░░░░
        │                               ░░░░░░░░
      3 ┤                               ░░░░░░░░
        │            ░                 ░░░░░░░░░░
        │            ░                ░░░░░░░░░░░░
        │            ░░             ░░░░░░░░░░░░░░░
      2 ┤           ░░░             ░░░░░░░░░░░░░░░░
        │           ░░░            ░░░░░░░░░░░░░░░░░░░
        │     ░    ░░░░░         ░░░░░░░░░░░░░░░░░░░░░░░
        │ ░  ░░    ░░░░░░      ░░░░░░░░░░░░░░░░░░░░░░░░░░░░░░
      1 ┤░░░░░░░░░░░░░░░░░░░░░░░░░░░░░░░░░░░░░░░░░░░░░░░░░░░░░░░░░░░░░░░░░░░░░░
        │░░░░░░░░░░░░░░░░░░░░░░░░░░░░░░░░░░░░░░░░░░░░░░░░░░░░░░░░░░░░░░░░░░░░░░
        │░░░░░░░░░░░░░░░░░░░░░░░░░░░░░░░░░░░░░░░░░░░░░░░░░░░░░░░░░░░░░░░░░░░░░░
        │░░░░░░░░░░░░░░░░░░░░░░░░░░░░░░░░░░░░░░░░░░░░░░░░░░░░░░░░░░░░░░░░░░░░░░
      0 └──────┬────────────────┬────────────────┬───────────────┬─────────────
  rpm        5000             10000            15000           20000
         █ recommended   ░ below the chatter boundary   ? unknown   1 2 … picks

No speed has a depth that can be recommended.

Plans for stock 200 mm long, 60 mm wide and 16 mm deep
No plan can be recommended.
----
16 mm cutter, 3 teeth, down milling 8 mm wide, 0.15 mm per tooth
Depths stay 20% below the lobes, with each frequency off by up to 2%
The cut is interrupted, so lobes may be missing: confirm with a test cut

     mm
     20 ┤                                                  ░
        │                                                 ░░░
        │                                                 ░░░
        │                                                 ░░░
        │                                                ░░░░░
     15 ┤                                                ░░░░░
        │                                               ░░░░░░░
        │                                               ░░░░░░░
        │                                              ░░░░░░░░░
        │                                             ░░░░░░░░░░░
     10 ┤                    ░                        ░░░░░░░░░░░░
        │                    ░                      ░░░░░░░░░░░░░░░
        │                   ░░                    ░░░░░░░░░░░░░░░░░░░
        │                   ░░░                  ░░░░░░████1████░░░░░░
        │          ░       ░░█░                 ░░░░░░░██████████░░░░░░░░
      5 ┤         ░░      ░░██░░              ░░░░░░░█████████████░░░░░░░░░░░
        │     ░   ░░░    ░░░███░░░        ░░░░░░░░░░█████████████████░░░░░░░░░░
        │░░░░░░░░░░█░░░░░░░█████░░░░░░░░░░░░░░░░░█████████████████████████░░░░░
        │░░█░░█░░░███░░░░░█████████░░░░░░░░░███████████████████████████████████
        │██████████████████████████████████████████████████████████████████████
      0 └──────┬────────────────┬────────────────┬───────────────┬─────────────
  rpm        5000             10000            15000           20000
         █ recommended   ░ below the chatter boundary   ? unknown   1 2 … picks

   speed  depth    feed  removal  torque  power  limited by
     rpm     mm  mm/min  cm³/min      Nm     kW
1  18167  7.654    8175    500.6    4.73   9.00  motor

Plans for stock 200 mm long, 60 mm wide and 16 mm deep, in a zigzag
   milling  across   width  levels  depth  speed    feed  time
                        mm             mm    rpm  mm/min     s
1     down       5  12.000       3  5.334  17900    8055  25.4
----
16 mm cutter, 3 teeth, down milling 8 mm wide, 0.15 mm per tooth
Depths stay 20% below the lobes, with each frequency off by up to 2%
The cut is interrupted, so lobes may be missing: confirm with a test cut

     mm
     20 ┤                                                  ░
        │                                                 ░░░
        │                                                 ░░░
        │                                                 ░░░
        │                                                ░░░░░
     15 ┤                                                ░░░░░
        │                                               ░░░░░░░
        │                                               ░░░░░░░
        │                                              ░░░░░░░░░
        │                                             ░░░░░░░░░░░
     10 ┤                    ░                        ░░░░░░░░░░░░
        │                    ░                      ░░░░░░░░░░░░░░░
        │                   ░2                    ░░░░░░░░░░░░░░░░░░░
        │                   ░░░                  ░░░░░░████1████░░░░░░
        │          ░       ░░█░                 ░░░░░░░██████████░░░░░░░░
      5 ┤         ░3      ░░██░░              ░░░░░░░█████████████░░░░░░░░░░░
        │     4   ░░░    ░░░███░░░        ░░░░░░░░░░█████████████████░░░░░░░░░░
        │░░5░░░░░░░█░░░░░░░█████░░░░░░░░░░░░░░░░░█████████████████████████░░░░░
        │░░█░░█░░░███░░░░░█████████░░░░░░░░░███████████████████████████████████
        │██████████████████████████████████████████████████████████████████████
      0 └──────┬────────────────┬────────────────┬───────────────┬─────────────
  rpm        5000             10000            15000           20000
         █ recommended   ░ below the chatter boundary   ? unknown   1 2 … picks

   speed  depth    feed  removal  torque  power  limited by
     rpm     mm  mm/min  cm³/min      Nm     kW
1  18167  7.654    8175    500.6    4.73   9.00  motor
2   9111  8.355    4099    274.0    5.16   4.93  chatter
3   6104  5.817    2746    127.8    3.60   2.30  chatter
4   4590  4.626    2065     76.4    2.86   1.37  chatter
5   3679  3.961    1655     52.5    2.45   0.94  chatter

Plans for stock 200 mm long, 60 mm wide and 1 mm deep, in a zigzag
   milling  across   width  levels  depth  speed    feed  time
                        mm             mm    rpm  mm/min     s
1     down       4  15.000       1  1.000  24000   10800   7.0
2       up       4  15.000       1  1.000  24000   10800   7.0
3     down       5  12.000       1  1.000  24000   10800   8.1
4       up       5  12.000       1  1.000  24000   10800   8.1
5     down       8   7.500       1  1.000  24000   10800  11.4  interrupted
An interrupted plan's lobes may be missing: confirm with a test cut
----
16 mm cutter, 3 teeth, down milling 8 mm wide, 0.15 mm per tooth
Depths stay 20% below the lobes, with each frequency off by up to 2%
The cut is interrupted, so lobes may be missing: confirm with a test cut

     mm
    150 ┤                                                ░░░░░
        │                                               ░░░░░░░
        │                                               ░░░░░░░
        │                                              ░░░░░░░░░
        │                                              ░░░░░░░░░
        │                                             ░░░░░░░░░░░
    100 ┤                    ░                        ░░░░░░░░░░░░
        │                    ░                       ░░░░░░░░░░░░░░
        │                   ░░                     ░░░░░░░░░░░░░░░░░
        │                   ░░░                   ░░░░░░░░░░░░░░░░░░░
        │                   ░░░                  ░░░░░░░░░░░░░░░░░░░░░░
        │          ░       ░░░░░               ░░░░░░░░░░░░░░░░░░░░░░░░░░░
     50 ┤         ░░      ░░░░░░              ░░░░░░░░░░░░░░░░░░░░░░░░░░░░░░░
        │     ░   ░░░    ░░░░░░░░░         ░░░░░░░░░░░░░░░░░░░░░░░░░░░░░░░░░░░░
        │░░░░░░░░░░░░░░░░░░░░░░░░░░░░░░░░░░░░░░░░░░░░░░░░░░░░░░░░░░░░░░░░░░░░░░
        │░░░░░░░░░░░░░░░░░░░░░░░░░░░░░░░░░░░░░░░░░░░░░░░░░░░░░░░░░░░░░░░░░░░░░░
        │█░█░███░█████░░██░░░░░░░░░░░░░░░░░░░░░░░░░░░░░░░░░░░░░░░░░░░░░░░░░░░░░
        │█████████████████████████████████████████████░░░░░1░░░░░░░░░░░░░░░░░░░
      0 └──────┬────────────────┬────────────────┬───────────────┬─────────────
  rpm        5000             10000            15000           20000
         █ recommended   ░ below the chatter boundary   ? unknown   1 2 … picks

   speed  depth    feed  removal  torque  power  limited by
     rpm     mm  mm/min  cm³/min      Nm     kW
1  18167  7.654    8175    500.6    4.73   9.00  motor

Plans for stock 200 mm long, 16 mm wide and 18 mm deep, in a zigzag
   milling  across   width  levels   depth  speed    feed  time
                        mm              mm    rpm  mm/min     s
1     down       4   4.000       1  18.000  14207    6393   9.6  interrupted
2     down       2   8.000       2   9.000  15449    6952  11.0  interrupted
3     down       1  16.000       3   6.000  11587    5214  13.0
An interrupted plan's lobes may be missing: confirm with a test cut
----
16 mm cutter, 3 teeth, down milling 8 mm wide, 0.15 mm per tooth
Depths stay 20% below the lobes, with each frequency off by up to 2%
The cut is interrupted, so lobes may be missing: confirm with a test cut

     mm
    150 ┤                                                ░░░░░
        │                                               ░░░░░░░
        │                                               ░░░░░░░
        │                                              ░░░░░░░░░
        │                                              ░░░░░░░░░
        │                                             ░░░░░░░░░░░
    100 ┤                    ░                        ░░░░░░░░░░░░
        │                    ░                       ░░░░░░░░░░░░░░
        │                   ░░                     ░░░░░░░░░░░░░░░░░
        │                   ░░░                   ░░░░░░░░░░░░░░░░░░░
        │                   ░░░                  ░░░░░░░░░░░░░░░░░░░░░░
        │          ░       ░░░░░               ░░░░░░░░░░░░░░░░░░░░░░░░░░░
     50 ┤         ░░      ░░░░░░              ░░░░░░░░░░░░░░░░░░░░░░░░░░░░░░░
        │     ░   ░░░    ░░░░░░░░░         ░░░░░░░░░░░░░░░░░░░░░░░░░░░░░░░░░░░░
        │░░░░░░░░░░░░░░░░░░░░░░░░░░░░░░░░░░░░░░░░░░░░░░░░░░░░░░░░░░░░░░░░░░░░░░
        │░░░░░░░░░░░░░░░░░░░░░░░░░░░░░░░░░░░░░░░░░░░░░░░░░░░░░░░░░░░░░░░░░░░░░░
        │█░█░███░█████░░██░░░░░░░░░░░░░░░░░░░░░░░░░░░░░░░░░░░░░░░░░░░░░░░░░░░░░
        │█████████████████████████████████████████████░░░░░1░░░░░░░░░░░░░░░░░░░
      0 └──────┬────────────────┬────────────────┬───────────────┬─────────────
  rpm        5000             10000            15000           20000
         █ recommended   ░ below the chatter boundary   ? unknown   1 2 … picks

   speed  depth    feed  removal  torque  power  limited by
     rpm     mm  mm/min  cm³/min      Nm     kW
1  18167  7.654    8175    500.6    4.73   9.00  motor

Plans for stock 200 mm long, 16 mm wide and 18 mm deep
   milling  across   width  levels   depth  speed    feed  time
                        mm              mm    rpm  mm/min     s
1     down       1  16.000       3   6.000  11587    5214  13.0
2     down       2   8.000       2   9.000  15449    6952  15.0  interrupted
3     down       4   4.000       1  18.000  14207    6393  15.6  interrupted
An interrupted plan's lobes may be missing: confirm with a test cut
----
16 mm cutter, 4 teeth, down milling 8 mm wide, 0.08 mm per tooth
Cutting speed stays within 250 m/min, or 4973 rpm
Depths stay 20% below the lobes, with each frequency off by up to 2%

     mm
      5 ┤                                  ░░░
        │                                  ░░░
        │                                 ░░░░
        │                                 ░░░░
      4 ┤                                 ░░░░░
        │                                ░░░░░░
        │                                ░░░░░░
        │                               ░░░░░░░░
      3 ┤                               ░░░░░░░░
        │            ░                 ░░░░░░░░░░
        │            ░                ░░░░░░░░░░░░
        │            ░░             ░░░░░░░░░░░░░░░
      2 ┤           ░░░             ░░░░░░░░░░░░░░░░
        │     1     ░░░            ░░░░░░░░░░░░░░░░░░░
        │     ░    ░░░░░         ░░░░░░░░░░░░░░░░░░░░░░░
        │ ░  ░░    ░░░░░░      ░░░░░░░░░░░░░░░░░░░░░░░░░░░░░░
      1 ┤░░░░░░░░░░░░░░░░░░░░░░░░░░░░░░░░░░░░░░░░░░░░░░░░░░░░░░░░░░░░░░░░░░░░░░
        │░█░░░█░░░░░░░░░░░░░░░░░░░░░░░░░░░░░░░░░░░░░░░░░░░░░░░░░░░░░░░░░░░░░░░░
        │░█░░██░░░░░░░░░░░░░░░░░░░░░░░░░░░░░░░░░░░░░░░░░░░░░░░░░░░░░░░░░░░░░░░░
        │██████░░░░░░░░░░░░░░░░░░░░░░░░░░░░░░░░░░░░░░░░░░░░░░░░░░░░░░░░░░░░░░░░
      0 └──────┬────────────────┬────────────────┬───────────────┬─────────────
  rpm        5000             10000            15000           20000
         █ recommended   ░ below the chatter boundary   ? unknown   1 2 … picks

   speed  depth    feed  removal  torque  power  limited by
     rpm     mm  mm/min  cm³/min      Nm     kW
1   4577  1.776    1464     20.8    1.87   0.90  chatter

Plans for stock 200 mm long, 50 mm wide and 0.3 mm deep, in a zigzag
   milling  across  width  levels  depth  speed    feed  time
                       mm             mm    rpm  mm/min     s
1     down       7  7.143       1  0.300   4972    1591  52.8  interrupted
An interrupted plan's lobes may be missing: confirm with a test cut
----
16 mm cutter, 3 teeth, down milling 8 mm wide, 0.15 mm per tooth
Cutting speed stays within 100 m/min, or 1989 rpm
Depths stay 20% below the lobes, with each frequency off by up to 2%
The cut is interrupted, so lobes may be missing: confirm with a test cut

     mm
     15 ┤                                                ░░░░░
        │                                               ░░░░░░░
        │                                               ░░░░░░░
        │                                              ░░░░░░░░░
        │                                              ░░░░░░░░░
        │                                             ░░░░░░░░░░░
     10 ┤                    ░                        ░░░░░░░░░░░░
        │                    ░                       ░░░░░░░░░░░░░░
        │                   ░░                     ░░░░░░░░░░░░░░░░░
        │                   ░░░                   ░░░░░░░░░░░░░░░░░░░
        │                   ░░░                  ░░░░░░░░░░░░░░░░░░░░░░
        │          ░       ░░░░░               ░░░░░░░░░░░░░░░░░░░░░░░░░░░
      5 ┤         ░░      ░░░░░░              ░░░░░░░░░░░░░░░░░░░░░░░░░░░░░░░
        │     ░   ░░░    ░░░░░░░░░         ░░░░░░░░░░░░░░░░░░░░░░░░░░░░░░░░░░░░
        │░░░░░░░░░░░░░░░░░░░░░░░░░░░░░░░░░░░░░░░░░░░░░░░░░░░░░░░░░░░░░░░░░░░░░░
        │░░░░░░░░░░░░░░░░░░░░░░░░░░░░░░░░░░░░░░░░░░░░░░░░░░░░░░░░░░░░░░░░░░░░░░
        │░░░░░░░░░░░░░░░░░░░░░░░░░░░░░░░░░░░░░░░░░░░░░░░░░░░░░░░░░░░░░░░░░░░░░░
        │░░░░░░░░░░░░░░░░░░░░░░░░░░░░░░░░░░░░░░░░░░░░░░░░░░░░░░░░░░░░░░░░░░░░░░
      0 └──────┬────────────────┬────────────────┬───────────────┬─────────────
  rpm        5000             10000            15000           20000
         █ recommended   ░ below the chatter boundary   ? unknown   1 2 … picks

No speed has a depth that can be recommended.

Plans for stock 200 mm long, 60 mm wide and 16 mm deep, in a zigzag
No plan can be recommended.
----
