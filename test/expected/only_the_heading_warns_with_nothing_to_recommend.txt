16 mm cutter, 3 teeth, down milling 8 mm wide, 0.15 mm per tooth
No mode is given along x, so the tool is taken as rigid that way
If it isn't rigid, these depths may chatter
No edge force is given, so these depths may overload the motor
Cutting speed stays within 100 m/min, or 1989 rpm
Depths stay 20% below the lobes, with each frequency off by up to 0%
The cut is interrupted, so lobes may be missing: confirm with a test cut
With no tolerance, a recommended speed may be 1 rpm from chatter

     mm
     25 ┤                                                 ░░░░
        │                                                ░░░░░
        │                                               ░░░░░░
        │                                               ░░░░░░
     20 ┤                                              ░░░░░░░
        │                                              ░░░░░░░░
        │                                             ░░░░░░░░░
        │                                            ░░░░░░░░░░
     15 ┤                    ░                       ░░░░░░░░░░
        │                    ░                      ░░░░░░░░░░░░
        │                    ░                     ░░░░░░░░░░░░░
        │                   ░░░                   ░░░░░░░░░░░░░░░
     10 ┤          ░        ░░░                   ░░░░░░░░░░░░░░░
        │          ░       ░░░░           ░     ░░░░░░░░░░░░░░░░░░░
        │     ░    ░       ░░░░░         ░░░   ░░░░░░░░░░░░░░░░░░░░░░
        │  ░  ░   ░░░    ░░░░░░░░      ░░░░░░░░░░░░░░░░░░░░░░░░░░░░░░░░░░
      5 ┤░░░░░░░░░░░░░░░░░░░░░░░░░░░░░░░░░░░░░░░░░░░░░░░░░░░░░░░░░░░░░░░░░░░░░░
        │░░░░░░░░░░░░░░░░░░░░░░░░░░░░░░░░░░░░░░░░░░░░░░░░░░░░░░░░░░░░░░░░░░░░░░
        │░░░░░░░░░░░░░░░░░░░░░░░░░░░░░░░░░░░░░░░░░░░░░░░░░░░░░░░░░░░░░░░░░░░░░░
        │░░░░░░░░░░░░░░░░░░░░░░░░░░░░░░░░░░░░░░░░░░░░░░░░░░░░░░░░░░░░░░░░░░░░░░
      0 └──────┬────────────────┬────────────────┬───────────────┬─────────────
  rpm        5000             10000            15000           20000
         █ recommended   ░ below the chatter boundary   ? unknown   1 2 … picks

No speed has a depth that can be recommended.

Plans for stock 200 mm long, 60 mm wide and 200 mm deep, in a zigzag
No plan can be recommended.
