16 mm cutter, 4 teeth, down milling 8 mm wide, 0.08 mm per tooth
Cutting speed stays within 150 m/min, or 2984 rpm
Depths stay 20% below the lobes, with each frequency off by up to 2%

     mm
      5 ┤                                  ░░░
        │                                  ░░░
        │                                 ░░░░
        │                                 ░░░░
      4 ┤                                 ░░░░░
        │                                ░░░░░░
        │                                ░░░░░░
        │                               ░░░░░░░░
      3 ┤                               ░░░░░░░░
        │            ░                 ░░░░░░░░░░
        │            ░                ░░░░░░░░░░░░
        │            ░░             ░░░░░░░░░░░░░░░
      2 ┤           ░░░             ░░░░░░░░░░░░░░░░
        │           ░░░            ░░░░░░░░░░░░░░░░░░░
        │     ░    ░░░░░         ░░░░░░░░░░░░░░░░░░░░░░░
        │ ░  ░░    ░░░░░░      ░░░░░░░░░░░░░░░░░░░░░░░░░░░░░░
      1 ┤░░░░░░░░░░░░░░░░░░░░░░░░░░░░░░░░░░░░░░░░░░░░░░░░░░░░░░░░░░░░░░░░░░░░░░
        │░░░░░░░░░░░░░░░░░░░░░░░░░░░░░░░░░░░░░░░░░░░░░░░░░░░░░░░░░░░░░░░░░░░░░░
        │░░░░░░░░░░░░░░░░░░░░░░░░░░░░░░░░░░░░░░░░░░░░░░░░░░░░░░░░░░░░░░░░░░░░░░
        │░░░░░░░░░░░░░░░░░░░░░░░░░░░░░░░░░░░░░░░░░░░░░░░░░░░░░░░░░░░░░░░░░░░░░░
      0 └──────┬────────────────┬────────────────┬───────────────┬─────────────
  rpm        5000             10000            15000           20000
         █ recommended   ░ below the chatter boundary   ? unknown   1 2 … picks

No speed has a depth that can be recommended.

Plans for stock 200 mm long, 60 mm wide and 16 mm deep
No plan can be recommended.
