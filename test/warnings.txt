16 mm cutter, 3 teeth, down milling 8 mm wide, 0.15 mm per tooth
No edge force is given, so these depths may overload the motor
Depths stay 20% below the lobes, with each frequency off by up to 2%
The cut is interrupted, so lobes may be missing: confirm with a test cut

     mm
     25 ┤
        │
        │                                                  ░
        │                                                  ░
     20 ┤                                                  ░
        │                                                 ░░░
        │                                                 ░░░
        │                                                ░░░░░
     15 ┤                                                ░░░░░
        │                                               ░░░░░░░
        │                                              ░░░░░░░░░
        │                                              ░░░░░░░░░░
     10 ┤                    ░                        ░░░██1█░░░░░
        │                    ░                      ░░░░██████░░░░░
        │                   ░2░                   ░░░░░░███████░░░░░░
        │          ░       ░░█░                 ░░░░░░░█████████░░░░░░░░
      5 ┤         ░░      ░░██░░              ░░░░░░░█████████████░░░░░░░░░░░
        │  ░ ░░  ░░░░   ░░░░███░░░░     ░░░░░░░░░░░██████████████████░░░░░░░░░░
        │░░░░░█░░░███░░░░░███████░░░░░░░░░░░░░█████████████████████████████████
        │██████████████████████████████████████████████████████████████████████
      0 └──────┬────────────────┬────────────────┬───────────────┬─────────────
  rpm        5000             10000            15000           20000
         █ recommended   ░ below the chatter boundary   ? unknown   1 2 … picks

   speed   depth    feed  removal  torque  power  limited by
     rpm      mm  mm/min  cm³/min      Nm     kW
1  18274  10.312    8223    678.4    4.70   9.00  motor
2   9111   8.355    4099    274.0    3.81   3.64  chatter
----
16 mm cutter, 3 teeth, down milling 8 mm wide, 0.15 mm per tooth
Depths stay 20% below the lobes, with each frequency off by up to 0.01%
The cut is interrupted, so lobes may be missing: confirm with a test cut

     mm
     25 ┤
        │
        │                                                  ░
        │                                                  ░
     20 ┤                                                  ░
        │                                                 ░░░
        │                                                 ░░░
        │                                                ░░░░░
     15 ┤                                                ░░░░░
        │                                               ░░░░░░░
        │                                              ░░░░░░░░░
        │                                              ░░░░░░░░░░
     10 ┤                    2                        ░░1████░░░░░
        │                    ░                      ░░░██████████░░
        │                   ░█░                   ░░░█████████████░░░
        │          ░       ░██░                 ░░░██████████████████░░░
      5 ┤         ░█      ░████░              ░░████████████████████████░░░░░
        │  ░ ░░  ░██░   ░░███████░░     ░░░░░██████████████████████████████████
        │██████████████████████████████████████████████████████████████████████
        │██████████████████████████████████████████████████████████████████████
      0 └──────┬────────────────┬────────────────┬───────────────┬─────────────
  rpm        5000             10000            15000           20000
         █ recommended   ░ below the chatter boundary   ? unknown   1 2 … picks

   speed   depth    feed  removal  torque  power  limited by
     rpm      mm  mm/min  cm³/min      Nm     kW
1  17192  10.961    7736    678.4    5.00   9.00  motor
2   9135  10.345    4110    340.2    4.72   4.51  chatter
----
16 mm cutter, 3 teeth, down milling 8 mm wide, 0.15 mm per tooth
No mode is given along y, so the tool is taken as rigid that way
If it isn't rigid, these depths may chatter
Depths stay 20% below the lobes, with each frequency off by up to 2%
The cut is interrupted, so lobes may be missing: confirm with a test cut

     mm
     40 ┤
        │
        │
        │
        │
     30 ┤                                                 ░░░░░
        │                                                 ░░░░░░░░░░░░
        │                                                ░░░░░░░░░░░░░░░░░░░░
        │                                                ░░░░░░░░░░░░░░░░░░░░░
        │                                                ░░░░░░░░░░░░░░░░░░░░░░
     20 ┤                                                ░░░░░░░░░░░░░░░░░░░░░░
        │                    ░░                         ░░░░░░░░░░░░░░░░░░░░░░░
        │                    ░░░                        ░░░░░░░░░░░░░░░░░░░░░░░
        │                   ░2█░░                      ░░░░░░░░░░░░░░░░░░░░░░░░
        │          3        ░███░░░░                  ░░░░░░░░░░░░░░░░░░░░░░░░░
     10 ┤     ░    █░       ░█████░░░                ░░░░░░░░░░░░░░░░░░░░░░░░░░
        │  5  4   ░██░     ░████████░░░░           ░░░██░░░░░░░░░░░░░░░░░░░░░░░
        │░░░░░█░░░░███░░░░░░████████████░░░░░░░░░░░░███████1████████████░░░░░░░
        │██████████████████████████████████████████████████████████████████████
        │██████████████████████████████████████████████████████████████████████
      0 └──────┬────────────────┬────────────────┬───────────────┬─────────────
  rpm        5000             10000            15000           20000
         █ recommended   ░ below the chatter boundary   ? unknown   1 2 … picks

   speed   depth    feed  removal  torque  power  limited by
     rpm      mm  mm/min  cm³/min      Nm     kW
1  18167   7.654    8175    500.6    4.73   9.00  motor
2   9219  15.083    4148    500.6    9.32   9.00  motor
3   6012  12.133    2705    262.6    7.50   4.72  chatter
4   4506   9.954    2027    161.5    6.15   2.90  chatter
5   3602   8.512    1620    110.4    5.26   1.98  chatter
----
16 mm cutter, 3 teeth, down milling 16 mm wide, 0.15 mm per tooth
Depths stay 20% below the lobes, with each frequency off by up to 2%

     mm
      8 ┤                                                  ░
        │                                                  ░
        │                                                  ░
        │                                                  ░░
        │                                                 ░░░
      6 ┤                                                 ░░░
        │                                                 ░░░
        │                                                ░░░░░
        │                                                ░░░░░
        │                                               ░░░░░░░
      4 ┤                                               ░░░░░░░
        │                                              ░░░1██░░░
        │                    ░                         ░░█████░░░
        │                    ░                        ░░███████░░░
        │                   ░░                      ░░░█████████░░░░
      2 ┤          ░        ░█░                   ░░░░███████████░░░░░░
        │          ░       ░██░░                ░░░░████████████████░░░░░░░
        │     ░   ░█░     ░█████░░           ░░░░█████████████████████████░░░░░
        │░░░░░█░░░███░░░░░████████░░░░░░░░░░███████████████████████████████████
        │██████████████████████████████████████████████████████████████████████
      0 └──────┬────────────────┬────────────────┬───────────────┬─────────────
  rpm        5000             10000            15000           20000
         █ recommended   ░ below the chatter boundary   ? unknown   1 2 … picks

   speed  depth    feed  removal  torque  power  limited by
     rpm     mm  mm/min  cm³/min      Nm     kW
1  17736  3.920    7981    500.6    4.85   9.00  motor

Plans for stock 200 mm long, 60 mm wide and 20 mm deep
   milling  across  width  levels  depth  speed    feed  time
                       mm             mm    rpm  mm/min     s
1     down       8  7.500       3  6.667  19785    8903  32.4  interrupted
An interrupted plan's lobes may be missing: confirm with a test cut
----
16 mm cutter, 3 teeth, down milling 8 mm wide, 0.15 mm per tooth
Depths stay 20% below the lobes, with each frequency off by up to 2%
The cut is interrupted, so lobes may be missing: confirm with a test cut

     mm
     20 ┤                                                  ░
        │                                                 ░░░
        │                                                 ░░░
        │                                                 ░░░
        │                                                ░░░░░
     15 ┤                                                ░░░░░
        │                                               ░░░░░░░
        │                                               ░░░░░░░
        │                                              ░░░░░░░░░
        │                                             ░░░░░░░░░░░
     10 ┤                    ░                        ░░░░░░░░░░░░
        │                    ░                      ░░░░░░░░░░░░░░░
        │                   ░░                    ░░░░░░░░░░░░░░░░░░░
        │                   ░░░                  ░░░░░░████1████░░░░░░
        │          ░       ░░█░                 ░░░░░░░██████████░░░░░░░░
      5 ┤         ░░      ░░██░░              ░░░░░░░█████████████░░░░░░░░░░░
        │     ░   ░░░    ░░░███░░░        ░░░░░░░░░░█████████████████░░░░░░░░░░
        │░░░░░░░░░░█░░░░░░░█████░░░░░░░░░░░░░░░░░█████████████████████████░░░░░
        │░░█░░█░░░███░░░░░█████████░░░░░░░░░███████████████████████████████████
        │██████████████████████████████████████████████████████████████████████
      0 └──────┬────────────────┬────────────────┬───────────────┬─────────────
  rpm        5000             10000            15000           20000
         █ recommended   ░ below the chatter boundary   ? unknown   1 2 … picks

   speed  depth    feed  removal  torque  power  limited by
     rpm     mm  mm/min  cm³/min      Nm     kW
1  18167  7.654    8175    500.6    4.73   9.00  motor

Plans for stock 200 mm long, 60 mm wide and 20.001 mm deep
   milling  across   width  levels  depth  speed    feed  time
                        mm             mm    rpm  mm/min     s
1     down       5  12.000       4  5.001  19092    8591  88.0
The stock is deeper than the flutes: check that the shank and holder clear it
----
16 mm cutter, 3 teeth, down milling 8 mm wide, 0.15 mm per tooth
Depths stay 20% below the lobes, with each frequency off by up to 2%
The cut is interrupted, so lobes may be missing: confirm with a test cut

     mm
     20 ┤                                                  ░
        │                                                 ░░░
        │                                                 ░░░
        │                                                 ░░░
        │                                                ░░░░░
     15 ┤                                                ░░░░░
        │                                               ░░░░░░░
        │                                               ░░░░░░░
        │                                              ░░░░░░░░░
        │                                             ░░░░░░░░░░░
     10 ┤                    ░                        ░░░░░░░░░░░░
        │                    ░                      ░░░░░░░░░░░░░░░
        │                   ░2                    ░░░░░░░░░░░░░░░░░░░
        │                   ░░░                  ░░░░░░████1████░░░░░░
        │          ░       ░░█░                 ░░░░░░░██████████░░░░░░░░
      5 ┤         ░░      ░░██░░              ░░░░░░░█████████████░░░░░░░░░░░
        │     ░   ░░░    ░░░███░░░        ░░░░░░░░░░█████████████████░░░░░░░░░░
        │░░░░░░░░░░█░░░░░░░█████░░░░░░░░░░░░░░░░░█████████████████████████░░░░░
        │░░█░░█░░░███░░░░░█████████░░░░░░░░░███████████████████████████████████
        │██████████████████████████████████████████████████████████████████████
      0 └──────┬────────────────┬────────────────┬───────────────┬─────────────
  rpm        5000             10000            15000           20000
         █ recommended   ░ below the chatter boundary   ? unknown   1 2 … picks

   speed  depth    feed  removal  torque  power  limited by
     rpm     mm  mm/min  cm³/min      Nm     kW
1  18167  7.654    8175    500.6    4.73   9.00  motor
2   9111  8.355    4099    274.0    5.16   4.93  chatter

Plans for stock 200 mm long, 60 mm wide and 200 mm deep
   milling  across   width  levels  depth  speed    feed   time
                        mm             mm    rpm  mm/min      s
1     down       5  12.000      37  5.406  17660    7947  834.4
2     down       8   7.500      24  8.334  17683    7957  865.6  interrupted
An interrupted plan's lobes may be missing: confirm with a test cut
The stock is deeper than the flutes: check that the shank and holder clear it
----
16 mm cutter, 3 teeth, down milling 4 mm wide, 0.15 mm per tooth
Depths stay 20% below the lobes, with each frequency off by up to 0%
The cut is interrupted, so lobes may be missing: confirm with a test cut
With no tolerance, a recommended speed may be 1 rpm from chatter

     mm
     25 ┤
        │
        │
        │
     20 ┤                    ░
        │                    ░2
        │                    ░░                ░
        │                   ░█░               ░░1
     15 ┤                   ░██               ░░
        │                  ░███              ░░█
        │          ░       ░███             ░░██
        │          ░       ░███░            ░███
     10 ┤          █      ░████░           ░████
        │          █░     ░█████          ░█████
        │  ░      ░██    ░██████░       ░░██████
        │░ ░      ███   ░████████░    ░░░███████░
      5 ┤█░█░     ███░░░██████████░░░░███████████░░
        │████    ░██████████████████████████████████░░░░
        │█████░░░██████████████████████████████████████████████░░░░░░░░░░░░░░░░
        │██████████████████████████████████████████████████████████████████████
      0 └──────┬────────────────┬────────────────┬───────────────┬─────────────
  rpm        5000             10000            15000           20000
         █ recommended   ░ below the chatter boundary   ? unknown   1 2 … picks

   speed   depth    feed  removal  torque  power  limited by
     rpm      mm  mm/min  cm³/min      Nm     kW
1  14807  17.268    6663    460.2    5.80   9.00  chatter
2   9308  19.454    4188    325.9    6.54   6.37  chatter
----
16 mm cutter, 3 teeth, down milling 8 mm wide, 0.15 mm per tooth
No mode is given along x, so the tool is taken as rigid that way
If it isn't rigid, these depths may chatter
No edge force is given, so these depths may overload the motor
Cutting speed stays within 100 m/min, or 1989 rpm
Depths stay 20% below the lobes, with each frequency off by up to 0%
The cut is interrupted, so lobes may be missing: confirm with a test cut
With no tolerance, a recommended speed may be 1 rpm from chatter

     mm
     25 ┤                                                 ░░░░
        │                                                ░░░░░
        │                                               ░░░░░░
        │                                               ░░░░░░
     20 ┤                                              ░░░░░░░
        │                                              ░░░░░░░░
        │                                             ░░░░░░░░░
        │                                            ░░░░░░░░░░
     15 ┤                    ░                       ░░░░░░░░░░
        │                    ░                      ░░░░░░░░░░░░
        │                    ░                     ░░░░░░░░░░░░░
        │                   ░░░                   ░░░░░░░░░░░░░░░
     10 ┤          ░        ░░░                   ░░░░░░░░░░░░░░░
        │          ░       ░░░░           ░     ░░░░░░░░░░░░░░░░░░░
        │     ░    ░       ░░░░░         ░░░   ░░░░░░░░░░░░░░░░░░░░░░
        │  ░  ░   ░░░    ░░░░░░░░      ░░░░░░░░░░░░░░░░░░░░░░░░░░░░░░░░░░
      5 ┤░░░░░░░░░░░░░░░░░░░░░░░░░░░░░░░░░░░░░░░░░░░░░░░░░░░░░░░░░░░░░░░░░░░░░░
        │░░░░░░░░░░░░░░░░░░░░░░░░░░░░░░░░░░░░░░░░░░░░░░░░░░░░░░░░░░░░░░░░░░░░░░
        │░░░░░░░░░░░░░░░░░░░░░░░░░░░░░░░░░░░░░░░░░░░░░░░░░░░░░░░░░░░░░░░░░░░░░░
        │░░░░░░░░░░░░░░░░░░░░░░░░░░░░░░░░░░░░░░░░░░░░░░░░░░░░░░░░░░░░░░░░░░░░░░
      0 └──────┬────────────────┬────────────────┬───────────────┬─────────────
  rpm        5000             10000            15000           20000
         █ recommended   ░ below the chatter boundary   ? unknown   1 2 … picks

No speed has a depth that can be recommended.

Plans for stock 200 mm long, 60 mm wide and 200 mm deep, in a zigzag
No plan can be recommended.
----
