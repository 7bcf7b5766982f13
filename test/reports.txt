16 mm cutter, 2 teeth, down milling 1.6 mm wide, 0.15 mm per tooth
Depths stay 20% below the lobes, with each frequency off by up to 2%
The cut is interrupted, so lobes may be missing: confirm with a test cut

     mm
    150 ┤
        │
        │
        │
        │                                  ░                                ░░░
        │                                  ░                              ░░░░░
    100 ┤                                 ░░░                           ░░░░░░░
        │                                 ░░░                          ░░░░░░░░
        │                                ░░░░░                       ░░░░░░░░░░
        │                   ░           ░░░░░░                       ░░░░░░░░░░
        │            ░      ░░         ░░░░░░░░                 ░  ░░░░░░░░░░░░
        │            ░    ░░░░       ░░░░░░░░░░░             ░░░░░░░░░░░░░░░░░░
     50 ┤       ░   ░░    ░░░░░     ░░░░░░░░░░░░░          ░░░░░░░░░░░░░░░░░░░░
        │░░░░░░░░░░░░░░░░░░░░░░░░░░░░░░░░░░░░░░░░░░░░░░░░░░░░░░░░░░░░░░░░░░░░░░
        │░░░░░░░░░░░░░░░░░░░░░░░░░░░░░░░░░░░░░░░░░░░░░░░░░░░░░░░░░░░░░░░░░░░░░░
        │░░░░░░░░5░░░░4░░░░░██3░░░░░░░░░░█████2█░░░░░░░░░░░░░░░░░░░░░░░░░░░█1██
        │░░░░░░░░█░░░██░░░░█████░░░░░░░████████████░░░░░░░░░░░░░░░█████████████
        │██████████████████████████████████████████████████████████████████████
      0 └──────┬────────────────┬────────────────┬───────────────┬─────────────
  rpm        5000             10000            15000           20000
         █ recommended   ░ below the chatter boundary   ? unknown   1 2 … picks

   speed   depth    feed  removal  torque  power  limited by
     rpm      mm  mm/min  cm³/min      Nm     kW
1  23370  32.000    7011    359.0    3.36   8.23  motor
2  14323  31.987    4296    219.9    3.36   5.04  chatter
3   9343  32.000    2802    143.5    3.36   3.29  flutes
4   6934  32.000    2080    106.5    3.36   2.44  flutes
5   5513  32.000    1653     84.7    3.36   1.94  flutes
----
16 mm cutter, 4 teeth, down milling 8 mm wide, 0.15 mm per tooth
Depths stay 20% below the lobes, with each frequency off by up to 2%

     mm
     20 ┤
        │
        │
        │
        │                                   ░
     15 ┤                                   ░
        │                                   ░
        │                                  ░░░
        │                                  ░░░
        │                                 ░░░░
     10 ┤                                 ░░░░░
        │                                ░░░░░░░
        │                               ░░░░░░░░░
        │            ░                 ░░░█1██░░░░
        │            2                ░░░░█████░░░░
      5 ┤            ░░             ░░░░░███████░░░░░
        │     ░     ░█░░           ░░░░░█████████░░░░░░░
        │ ░  ░░    ░░██░░      ░░░░░░░░████████████░░░░░░░░░░░░░
        │░█░░░█░░░░░████░░░░░░░░░░░███████████████████████░░░░░░░░░░░░░░░░░░░░░
        │██████████████████████████████████████████████████████████████████████
      0 └──────┬────────────────┬────────────────┬───────────────┬─────────────
  rpm        5000             10000            15000           20000
         █ recommended   ░ below the chatter boundary   ? unknown   1 2 … picks

   speed  depth    feed  removal  torque  power  limited by
     rpm     mm  mm/min  cm³/min      Nm     kW
1  13453  7.752    8071    500.6    6.39   9.00  motor
2   6833  6.266    4099    205.5    5.16   3.69  chatter
----
16 mm cutter, 4 teeth, down milling 7.999 mm wide, 0.15 mm per tooth
Depths stay 20% below the lobes, with each frequency off by up to 2%
The cut is interrupted, so lobes may be missing: confirm with a test cut

     mm
     20 ┤
        │
        │
        │
        │                                   ░
     15 ┤                                   ░
        │                                   ░
        │                                  ░░░
        │                                  ░░░
        │                                 ░░░░
     10 ┤                                 ░░░░░
        │                                ░░░░░░░
        │                               ░░░░░░░░░
        │            ░                 ░░░█1██░░░░
        │            2                ░░░░█████░░░░
      5 ┤            ░░             ░░░░░███████░░░░░
        │     ░     ░█░░           ░░░░░█████████░░░░░░░
        │ ░  ░░    ░░██░░      ░░░░░░░░████████████░░░░░░░░░░░░░
        │░█░░░█░░░░░████░░░░░░░░░░░███████████████████████░░░░░░░░░░░░░░░░░░░░░
        │██████████████████████████████████████████████████████████████████████
      0 └──────┬────────────────┬────────────────┬───────────────┬─────────────
  rpm        5000             10000            15000           20000
         █ recommended   ░ below the chatter boundary   ? unknown   1 2 … picks

   speed  depth    feed  removal  torque  power  limited by
     rpm     mm  mm/min  cm³/min      Nm     kW
1  13329  7.825    7997    500.6    6.45   9.00  motor
2   6833  6.267    4099    205.5    5.16   3.70  chatter
----
16 mm cutter, 3 teeth, up milling 12 mm wide, 0.15 mm per tooth
Depths stay 20% below the lobes, with each frequency off by up to 2%

     mm
     15 ┤
        │
        │
        │                                                  ░
        │                                                  ░
        │                                                  ░
     10 ┤                                                 ░░
        │                                                 ░░░
        │                                                 ░░░
        │                                                ░░░░
        │                                                ░░░░░
        │                                               ░░░░░░░
      5 ┤                                              ░░░███1░
        │                    ░                        ░░░█████░░░
        │                   ░2                       ░░████████░░░░
        │          ░       ░░█░                   ░░░█████████████░░░░░
        │     ░   ░█░     ░█████░░           ░░░██████████████████████████░░░░░
        │██████████████████████████████████████████████████████████████████████
      0 └──────┬────────────────┬────────────────┬───────────────┬─────────────
  rpm        5000             10000            15000           20000
         █ recommended   ░ below the chatter boundary   ? unknown   1 2 … picks

   speed  depth    feed  removal  torque  power  limited by
     rpm     mm  mm/min  cm³/min      Nm     kW
1  18605  5.132    8372    515.6    4.62   9.00  motor
2   9088  3.848    4089    188.8    3.46   3.30  chatter
----
16 mm cutter, 6 teeth, down milling 4 mm wide, 0.15 mm per tooth
Depths stay 20% below the lobes, with each frequency off by up to 2%

     mm
     30 ┤
        │
        │
        │
        │
        │
     20 ┤                    ░
        │                   ░░
        │                   ░░
        │                  ░░░░
        │                  ░░1░
        │                 ░░░█░░
     10 ┤                ░░░██░░░
        │    ░░         ░░░░███░░░
        │    ░░       ░░░░░████░░░░░                                       ░░░░
        │░  ░░░░   ░░░░░░░██████░░░░░░░░░░             ░░░░░░░░░░░░░░░░░░░░░░░░
        │░░░░██░░░░░░░░░░██████████░░░░░░░░░░░░░░░░░░░░░░░░░░░░░░░░░░░░░░░░░░░░
        │█░░██████░░███████████████████████████████░░░░░█░░███████████████████2
      0 └──────┬────────────────┬────────────────┬───────────────┬─────────────
  rpm        5000             10000            15000           20000
         █ recommended   ░ below the chatter boundary   ? unknown   1 2 … picks

   speed   depth    feed  removal  torque  power  limited by
     rpm      mm  mm/min  cm³/min      Nm     kW
1   9015  14.185    8113    460.4    9.53   9.00  motor
2  24000   2.195   21600    189.6    1.48   3.71  chatter
----
16 mm cutter, 2 teeth, down milling 16 mm wide, 0.15 mm per tooth
Depths stay 20% below the lobes, with each frequency off by up to 2%

     mm
      8 ┤
        │
        │
        │
        │
      6 ┤
        │                                   ░
        │                                   ░
        │                                   ░
        │                                   ░
      4 ┤                                  ░░░
        │                    ░             ░2░
        │                    ░            ░░█░░                              ░░
        │                    ░            ░░█░░░                          ░░░░░
        │                   ░░░          ░░███░░░                       ░░░░░░1
      2 ┤        ░   ░░     ░█░░        ░░██████░░                   ░░░░░░░███
        │     ░  ░   ░░    ░███░░     ░░░████████░░░░            ░░░░░░████████
        │░░░░░░░░█░░░██░░░░█████░░░░░░░█████████████░░░░░░░░░░░░░░█████████████
        │██████████████████████████████████████████████████████████████████████
        │██████████████████████████████████████████████████████████████████████
      0 └──────┬────────────────┬────────────────┬───────────────┬─────────────
  rpm        5000             10000            15000           20000
         █ recommended   ░ below the chatter boundary   ? unknown   1 2 … picks

   speed  depth    feed  removal  torque  power  limited by
     rpm     mm  mm/min  cm³/min      Nm     kW
1  24000  2.536    7200    292.1    2.09   5.25  chatter
2  13683  3.969    4104    260.7    3.27   4.69  chatter
----
16 mm cutter, 1 tooth, down milling 16 mm wide, 0.15 mm per tooth
No mode is given along y, so the tool is taken as rigid that way
If it isn't rigid, these depths may chatter
Depths stay 20% below the lobes, with each frequency off by up to 2%
The cut is interrupted, so lobes may be missing: confirm with a test cut

     mm
    100 ┤
        │
        │
        │
     80 ┤
        │
        │
        │                                                 ░
     60 ┤                                                 ░
        │                                                ░░░
        │                                  ░            ░░░░
        │                                  ░            ░░░░
     40 ┤                                 ░░░          ░░░░░░
        │                    ░    ░░      ░░░░       ░░░░░░░░░           ░░░░░░
        │                   ░░    ░░     ░░░░░      ░░░░░░░░░░░         ░░░░░░░
        │          ░ ░  ░░  ░░░  ░░░░   ░░░░░░░    ░░░░░░░░░░░░░░    ░░░░░░░░░░
     20 ┤░░░░░░░░░░░░░░░░░░░██░░░░░░░░░░░░░░░░░░░░░░░░░░░░░░░░░░░░░░░░░░░░░░░░░
        │███████████████████████████1████████░░░░░░░░░░░░░░░░░░░░░░░░░░░░░░░░░░
        │███████████████████████████████████████████████████████████░░░░░░░░░░░
        │██████████████████████████████████████████████████████████████████████
      0 └──────┬────────────────┬────────────────┬───────────────┬─────────────
  rpm        5000             10000            15000           20000
         █ recommended   ░ below the chatter boundary   ? unknown   1 2 … picks

   speed   depth    feed  removal  torque  power  limited by
     rpm      mm  mm/min  cm³/min      Nm     kW
1  11335  18.401    1700    500.6    7.58   9.00  motor
----
Five-axis machining centre, HSK-A63 24,000 rpm electrospindle, 16 mm three-flute carbide end mill in a shrink-fit holder with 65 mm overhang, aluminium 7075-T6, roughing
16 mm cutter, 3 teeth, down milling 8 mm wide, 0.15 mm per tooth
Depths stay 20% below the lobes, with each frequency off by up to 2%
The cut is interrupted, so lobes may be missing: confirm with a test cut

     mm
      1 ┤??????????????????????????????????????????????????????????????????????
        │??????????????????????????????????????????????????????????????????????
        │??????????????????????????????????????????????????????????????????????
        │??????????????????????????????????????????????????????????????????????
    0.8 ┤??????????????????????????????????????????????????????????????????????
        │??????????????????????????????????????????????????????????????????????
        │??????????????????????????????????????????????????????????????????????
        │??????????????????????????????????????????????????????????????????????
    0.6 ┤??????????????????????????????????????????????????????????????????????
        │??????????????????????????????????????????????????????????????????????
        │??????????????????????????????????????????????????????????????????????
        │??????????????????????????????????????????????????????????????????????
    0.4 ┤??????????????????????????????????????????????????????????????????????
        │??????????????????????????????????????????????????????????????????????
        │??????????????????????????????????????????????????????????????????????
        │??????????????????????????????????????????????????????????????????????
    0.2 ┤??????????????????????????????????????????????????????????????????????
        │??????????????????????????????????????????????????????????????????????
        │??????????????????????????????????????????????????????????????????????
        │??????????????????????????????????????????????????????????????????????
      0 └──────┬────────────────┬────────────────┬───────────────┬─────────────
  rpm        5000             10000            15000           20000
         █ recommended   ░ below the chatter boundary   ? unknown   1 2 … picks

No speed has a depth that can be recommended.

Unknown: the sweep didn't cover 21,001 of 21,001 speeds
  3000-24000 rpm
----
