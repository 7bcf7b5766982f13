16 mm cutter, 4 teeth, down milling 7.999 mm wide, 0.15 mm per tooth
Depths stay 20% below the lobes, with each frequency off by up to 2%
The cut is interrupted, so lobes may be missing: confirm with a test cut

     mm
     20 ┤
        │
        │
        │
        │                                   ░
     15 ┤                                   ░
        │                                   ░
        │                                  ░░░
        │                                  ░░░
        │                                 ░░░░
     10 ┤                                 ░░░░░
        │                                ░░░░░░░
        │                               ░░░░░░░░░
        │            ░                 ░░░█1██░░░░
        │            2                ░░░░█████░░░░
      5 ┤            ░░             ░░░░░███████░░░░░
        │     ░     ░█░░           ░░░░░█████████░░░░░░░
        │ ░  ░░    ░░██░░      ░░░░░░░░████████████░░░░░░░░░░░░░
        │░█░░░█░░░░░████░░░░░░░░░░░███████████████████████░░░░░░░░░░░░░░░░░░░░░
        │██████████████████████████████████████████████████████████████████████
      0 └──────┬────────────────┬────────────────┬───────────────┬─────────────
  rpm        5000             10000            15000           20000
         █ recommended   ░ below the chatter boundary   ? unknown   1 2 … picks

   speed  depth    feed  removal  torque  power  limited by
     rpm     mm  mm/min  cm³/min      Nm     kW
1  13329  7.825    7997    500.6    6.45   9.00  motor
2   6833  6.267    4099    205.5    5.16   3.70  chatter
