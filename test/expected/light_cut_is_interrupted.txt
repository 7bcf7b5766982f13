16 mm cutter, 2 teeth, down milling 1.6 mm wide, 0.15 mm per tooth
Depths stay 20% below the lobes, with each frequency off by up to 2%
The cut is interrupted, so lobes may be missing: confirm with a test cut

     mm
    150 ┤
        │
        │
        │
        │                                  ░                                ░░░
        │                                  ░                              ░░░░░
    100 ┤                                 ░░░                           ░░░░░░░
        │                                 ░░░                          ░░░░░░░░
        │                                ░░░░░                       ░░░░░░░░░░
        │                   ░           ░░░░░░                       ░░░░░░░░░░
        │            ░      ░░         ░░░░░░░░                 ░  ░░░░░░░░░░░░
        │            ░    ░░░░       ░░░░░░░░░░░             ░░░░░░░░░░░░░░░░░░
     50 ┤       ░   ░░    ░░░░░     ░░░░░░░░░░░░░          ░░░░░░░░░░░░░░░░░░░░
        │░░░░░░░░░░░░░░░░░░░░░░░░░░░░░░░░░░░░░░░░░░░░░░░░░░░░░░░░░░░░░░░░░░░░░░
        │░░░░░░░░░░░░░░░░░░░░░░░░░░░░░░░░░░░░░░░░░░░░░░░░░░░░░░░░░░░░░░░░░░░░░░
        │░░░░░░░░5░░░░4░░░░░██3░░░░░░░░░░█████2█░░░░░░░░░░░░░░░░░░░░░░░░░░░█1██
        │░░░░░░░░█░░░██░░░░█████░░░░░░░████████████░░░░░░░░░░░░░░░█████████████
        │██████████████████████████████████████████████████████████████████████
      0 └──────┬────────────────┬────────────────┬───────────────┬─────────────
  rpm        5000             10000            15000           20000
         █ recommended   ░ below the chatter boundary   ? unknown   1 2 … picks

   speed   depth    feed  removal  torque  power  limited by
     rpm      mm  mm/min  cm³/min      Nm     kW
1  23370  32.000    7011    359.0    3.36   8.23  motor
2  14323  31.987    4296    219.9    3.36   5.04  chatter
3   9343  32.000    2802    143.5    3.36   3.29  flutes
4   6934  32.000    2080    106.5    3.36   2.44  flutes
5   5513  32.000    1653     84.7    3.36   1.94  flutes
