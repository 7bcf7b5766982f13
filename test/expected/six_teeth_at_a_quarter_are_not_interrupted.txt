16 mm cutter, 6 teeth, down milling 4 mm wide, 0.15 mm per tooth
Depths stay 20% below the lobes, with each frequency off by up to 2%

     mm
     30 ┤
        │
        │
        │
        │
        │
     20 ┤                    ░
        │                   ░░
        │                   ░░
        │                  ░░░░
        │                  ░░1░
        │                 ░░░█░░
     10 ┤                ░░░██░░░
        │    ░░         ░░░░███░░░
        │    ░░       ░░░░░████░░░░░                                       ░░░░
        │░  ░░░░   ░░░░░░░██████░░░░░░░░░░             ░░░░░░░░░░░░░░░░░░░░░░░░
        │░░░░██░░░░░░░░░░██████████░░░░░░░░░░░░░░░░░░░░░░░░░░░░░░░░░░░░░░░░░░░░
        │█░░██████░░███████████████████████████████░░░░░█░░███████████████████2
      0 └──────┬────────────────┬────────────────┬───────────────┬─────────────
  rpm        5000             10000            15000           20000
         █ recommended   ░ below the chatter boundary   ? unknown   1 2 … picks

   speed   depth    feed  removal  torque  power  limited by
     rpm      mm  mm/min  cm³/min      Nm     kW
1   9015  14.185    8113    460.4    9.53   9.00  motor
2  24000   2.195   21600    189.6    1.48   3.71  chatter
