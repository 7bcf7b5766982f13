16 mm cutter, 3 teeth, down milling 8 mm wide, 0.15 mm per tooth
Depths stay 20% below the lobes, with each frequency off by up to 2%
The cut is interrupted, so lobes may be missing: confirm with a test cut

     mm
     20 ┤          ?        ??                   ???????????
        │          ?        ??                   ???????????░
        │          ?        ??                   ???????????░
        │          ?        ??                   ???????????░
        │          ?        ??                   ???????????░░
     15 ┤          ?        ??                   ???????????░░
        │          ?        ??                   ???????????░░░
        │          ?        ??                   ???????????░░░
        │          ?        ??                   ???????????░░░░
        │          ?        ??                   ???????????░░░░░
     10 ┤          ?        ??                   ???????????░░░░░░
        │          ?        ??                   ???????????░░░░░░░
        │          ?        ?2                   ???????????░░░░░░░░░
        │          ?        ??░                  ??????????1████░░░░░░
        │          ?       ░??░                 ░???????????█████░░░░░░░░
      5 ┤         ░?      ░░??░░              ░░░???????????██████░░░░░░░░░░░
        │     ░   ░?░    ░░░??█░░░        ░░░░░░░???????????█████████░░░░░░░░░░
        │░░░░░░░░░░?░░░░░░░█??██░░░░░░░░░░░░░░░░░???????????██████████████░░░░░
        │░░█░░█░░░█?█░░░░░██??█████░░░░░░░░░█████???????????███████████████████
        │██████████?████████??███████████████████???????????███████████████████
      0 └──────┬────────────────┬────────────────┬───────────────┬─────────────
  rpm        5000             10000            15000           20000
         █ recommended   ░ below the chatter boundary   ? unknown   1 2 … picks

   speed  depth    feed  removal  torque  power  limited by
     rpm     mm  mm/min  cm³/min      Nm     kW
1  18167  7.654    8175    500.6    4.73   9.00  motor
2   9138  8.130    4112    267.5    5.02   4.81  chatter

Unknown: the sweep didn't cover 3,404 of 21,001 speeds
  6068-6117, 8711-9133, 15225-15227, 15235-18162 rpm

Plans for stock 200 mm long, 32 mm wide and 2 mm deep
   milling  across   width  levels  depth  speed    feed  time
                        mm             mm    rpm  mm/min     s
1     down       2  16.000       2  1.000  24000   10800   4.5
2     down       4   8.000       1  2.000  24000   10800   4.5  interrupted
An interrupted plan's lobes may be missing: confirm with a test cut
