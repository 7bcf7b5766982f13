16 mm cutter, 4 teeth, down milling 8 mm wide, 0.15 mm per tooth
Depths stay 20% below the lobes, with each frequency off by up to 2%

     mm
     20 ┤
        │
        │
        │
        │                                   ░
     15 ┤                                   ░
        │                                   ░
        │                                  ░░░
        │                                  ░░░
        │                                 ░░░░
     10 ┤                                 ░░░░░
        │                                ░░░░░░░
        │                               ░░░░░░░░░
        │            ░                 ░░░█1██░░░░
        │            2                ░░░░█████░░░░
      5 ┤            ░░             ░░░░░███████░░░░░
        │     ░     ░█░░           ░░░░░█████████░░░░░░░
        │ ░  ░░    ░░██░░      ░░░░░░░░████████████░░░░░░░░░░░░░
        │░█░░░█░░░░░████░░░░░░░░░░░███████████████████████░░░░░░░░░░░░░░░░░░░░░
        │██████████████████████████████████████████████████████████████████████
      0 └──────┬────────────────┬────────────────┬───────────────┬─────────────
  rpm        5000             10000            15000           20000
         █ recommended   ░ below the chatter boundary   ? unknown   1 2 … picks

   speed  depth    feed  removal  torque  power  limited by
     rpm     mm  mm/min  cm³/min      Nm     kW
1  13453  7.752    8071    500.6    6.39   9.00  motor
2   6833  6.266    4099    205.5    5.16   3.69  chatter
