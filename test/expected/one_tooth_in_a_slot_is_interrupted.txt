16 mm cutter, 1 tooth, down milling 16 mm wide, 0.15 mm per tooth
No mode is given along y, so the tool is taken as rigid that way
If it isn't rigid, these depths may chatter
Depths stay 20% below the lobes, with each frequency off by up to 2%
The cut is interrupted, so lobes may be missing: confirm with a test cut

     mm
    100 ┤
        │
        │
        │
     80 ┤
        │
        │
        │                                                 ░
     60 ┤                                                 ░
        │                                                ░░░
        │                                  ░            ░░░░
        │                                  ░            ░░░░
     40 ┤                                 ░░░          ░░░░░░
        │                    ░    ░░      ░░░░       ░░░░░░░░░           ░░░░░░
        │                   ░░    ░░     ░░░░░      ░░░░░░░░░░░         ░░░░░░░
        │          ░ ░  ░░  ░░░  ░░░░   ░░░░░░░    ░░░░░░░░░░░░░░    ░░░░░░░░░░
     20 ┤░░░░░░░░░░░░░░░░░░░██░░░░░░░░░░░░░░░░░░░░░░░░░░░░░░░░░░░░░░░░░░░░░░░░░
        │███████████████████████████1████████░░░░░░░░░░░░░░░░░░░░░░░░░░░░░░░░░░
        │███████████████████████████████████████████████████████████░░░░░░░░░░░
        │██████████████████████████████████████████████████████████████████████
      0 └──────┬────────────────┬────────────────┬───────────────┬─────────────
  rpm        5000             10000            15000           20000
         █ recommended   ░ below the chatter boundary   ? unknown   1 2 … picks

   speed   depth    feed  removal  torque  power  limited by
     rpm      mm  mm/min  cm³/min      Nm     kW
1  11335  18.401    1700    500.6    7.58   9.00  motor
