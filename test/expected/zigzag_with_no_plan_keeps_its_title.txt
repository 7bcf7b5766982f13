16 mm cutter, 3 teeth, down milling 8 mm wide, 0.15 mm per tooth
Cutting speed stays within 100 m/min, or 1989 rpm
Depths stay 20% below the lobes, with each frequency off by up to 2%
The cut is interrupted, so lobes may be missing: confirm with a test cut

     mm
     15 ┤                                                ░░░░░
        │                                               ░░░░░░░
        │                                               ░░░░░░░
        │                                              ░░░░░░░░░
        │                                              ░░░░░░░░░
        │                                             ░░░░░░░░░░░
     10 ┤                    ░                        ░░░░░░░░░░░░
        │                    ░                       ░░░░░░░░░░░░░░
        │                   ░░                     ░░░░░░░░░░░░░░░░░
        │                   ░░░                   ░░░░░░░░░░░░░░░░░░░
        │                   ░░░                  ░░░░░░░░░░░░░░░░░░░░░░
        │          ░       ░░░░░               ░░░░░░░░░░░░░░░░░░░░░░░░░░░
      5 ┤         ░░      ░░░░░░              ░░░░░░░░░░░░░░░░░░░░░░░░░░░░░░░
        │     ░   ░░░    ░░░░░░░░░         ░░░░░░░░░░░░░░░░░░░░░░░░░░░░░░░░░░░░
        │░░░░░░░░░░░░░░░░░░░░░░░░░░░░░░░░░░░░░░░░░░░░░░░░░░░░░░░░░░░░░░░░░░░░░░
        │░░░░░░░░░░░░░░░░░░░░░░░░░░░░░░░░░░░░░░░░░░░░░░░░░░░░░░░░░░░░░░░░░░░░░░
        │░░░░░░░░░░░░░░░░░░░░░░░░░░░░░░░░░░░░░░░░░░░░░░░░░░░░░░░░░░░░░░░░░░░░░░
        │░░░░░░░░░░░░░░░░░░░░░░░░░░░░░░░░░░░░░░░░░░░░░░░░░░░░░░░░░░░░░░░░░░░░░░
      0 └──────┬────────────────┬────────────────┬───────────────┬─────────────
  rpm        5000             10000            15000           20000
         █ recommended   ░ below the chatter boundary   ? unknown   1 2 … picks

No speed has a depth that can be recommended.

Plans for stock 200 mm long, 60 mm wide and 16 mm deep, in a zigzag
No plan can be recommended.
