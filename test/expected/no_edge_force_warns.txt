16 mm cutter, 3 teeth, down milling 8 mm wide, 0.15 mm per tooth
No edge force is given, so these depths may overload the motor
Depths stay 20% below the lobes, with each frequency off by up to 2%
The cut is interrupted, so lobes may be missing: confirm with a test cut

     mm
     25 ┤
        │
        │                                                  ░
        │                                                  ░
     20 ┤                                                  ░
        │                                                 ░░░
        │                                                 ░░░
        │                                                ░░░░░
     15 ┤                                                ░░░░░
        │                                               ░░░░░░░
        │                                              ░░░░░░░░░
        │                                              ░░░░░░░░░░
     10 ┤                    ░                        ░░░██1█░░░░░
        │                    ░                      ░░░░██████░░░░░
        │                   ░2░                   ░░░░░░███████░░░░░░
        │          ░       ░░█░                 ░░░░░░░█████████░░░░░░░░
      5 ┤         ░░      ░░██░░              ░░░░░░░█████████████░░░░░░░░░░░
        │  ░ ░░  ░░░░   ░░░░███░░░░     ░░░░░░░░░░░██████████████████░░░░░░░░░░
        │░░░░░█░░░███░░░░░███████░░░░░░░░░░░░░█████████████████████████████████
        │██████████████████████████████████████████████████████████████████████
      0 └──────┬────────────────┬────────────────┬───────────────┬─────────────
  rpm        5000             10000            15000           20000
         █ recommended   ░ below the chatter boundary   ? unknown   1 2 … picks

   speed   depth    feed  removal  torque  power  limited by
     rpm      mm  mm/min  cm³/min      Nm     kW
1  18274  10.312    8223    678.4    4.70   9.00  motor
2   9111   8.355    4099    274.0    3.81   3.64  chatter
