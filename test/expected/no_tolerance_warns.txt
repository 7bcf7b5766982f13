16 mm cutter, 3 teeth, down milling 4 mm wide, 0.15 mm per tooth
Depths stay 20% below the lobes, with each frequency off by up to 0%
The cut is interrupted, so lobes may be missing: confirm with a test cut
With no tolerance, a recommended speed may be 1 rpm from chatter

     mm
     25 ┤
        │
        │
        │
     20 ┤                    ░
        │                    ░2
        │                    ░░                ░
        │                   ░█░               ░░1
     15 ┤                   ░██               ░░
        │                  ░███              ░░█
        │          ░       ░███             ░░██
        │          ░       ░███░            ░███
     10 ┤          █      ░████░           ░████
        │          █░     ░█████          ░█████
        │  ░      ░██    ░██████░       ░░██████
        │░ ░      ███   ░████████░    ░░░███████░
      5 ┤█░█░     ███░░░██████████░░░░███████████░░
        │████    ░██████████████████████████████████░░░░
        │█████░░░██████████████████████████████████████████████░░░░░░░░░░░░░░░░
        │██████████████████████████████████████████████████████████████████████
      0 └──────┬────────────────┬────────────────┬───────────────┬─────────────
  rpm        5000             10000            15000           20000
         █ recommended   ░ below the chatter boundary   ? unknown   1 2 … picks

   speed   depth    feed  removal  torque  power  limited by
     rpm      mm  mm/min  cm³/min      Nm     kW
1  14807  17.268    6663    460.2    5.80   9.00  chatter
2   9308  19.454    4188    325.9    6.54   6.37  chatter
