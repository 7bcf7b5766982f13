Five-axis machining centre, HSK-A63 24,000 rpm electrospindle, 16 mm three-flute carbide end mill in a shrink-fit holder with 65 mm overhang, aluminium 7075-T6, roughing
16 mm cutter, 3 teeth, down milling 8 mm wide, 0.15 mm per tooth
Depths stay 20% below the lobes, with each frequency off by up to 2%
The cut is interrupted, so lobes may be missing: confirm with a test cut

     mm
      1 ┤??????????????????????????????????????????????????????????????????????
        │??????????????????????????????????????????????????????????????????????
        │??????????????????????????????????????????????????????????????????????
        │??????????????????????????????????????????????????????????????????????
    0.8 ┤??????????????????????????????????????????????????????????????????????
        │??????????????????????????????????????????????????????????????????????
        │??????????????????????????????????????????????????????????????????????
        │??????????????????????????????????????????????????????????????????????
    0.6 ┤??????????????????????????????????????????????????????????????????????
        │??????????????????????????????????????????????????????????????????????
        │??????????????????????????????????????????????????????????????????????
        │??????????????????????????????????????????????????????????????????????
    0.4 ┤??????????????????????????????????????????????????????????????????????
        │??????????????????????????????????????????????????????????????????????
        │??????????????????????????????????????????????????????????????????????
        │??????????????????????????????????????????????????????????????????????
    0.2 ┤??????????????????????????????????????????????????????????????????????
        │??????????????????????????????????????????????????????????????????????
        │??????????????????????????????????????????????????????????????????????
        │??????????????????????????????????????????????????????????????????????
      0 └──────┬────────────────┬────────────────┬───────────────┬─────────────
  rpm        5000             10000            15000           20000
         █ recommended   ░ below the chatter boundary   ? unknown   1 2 … picks

No speed has a depth that can be recommended.

Unknown: the sweep didn't cover 21,001 of 21,001 speeds
  3000-24000 rpm
