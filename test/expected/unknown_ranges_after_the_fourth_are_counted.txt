16 mm cutter, 3 teeth, down milling 8 mm wide, 0.15 mm per tooth
Depths stay 20% below the lobes, with each frequency off by up to 2%
The cut is interrupted, so lobes may be missing: confirm with a test cut

     mm
      5 ┤??? ??? ?????   ?????????          ???????????????????????????????????
        │??? ??? ?????   ?????????          ???????????????????????????????????
        │??? ??? ?????   ?????????          ???????????????????????????????????
        │??? ??? ?????   ?????????         ░???????????????????????????????????
      4 ┤??? ??? ?????   ?????????        ░░???????????????????????????????????
        │??? ??? ?????  ░?????????░     ░░░░???????????????????????????????????
        │???░???░?????░░░?????????░░░░░░░░░░???????????????????????????????????
        │???░???░?????░░░?????????░░░░░░░░░░???????????????????????????????????
      3 ┤???░???░?????░░░?????????░░░░░░░░░░???????????????????????????????????
        │???░???░?????░░░?????????░░░░░░░░░░???????????????????????????????????
        │???░???░?????░░░?????????░░░░░░░░░░???????????????????????????????????
        │???░???░?????░░░????????2░░░░░░░░░░???????????????????????????????????
      2 ┤???░???░?????░░░?????????█░░░░░░░░░1??????????????????????????????????
        │???░???░?????░░░?????????██░░░░░░██???????????????????????????????????
        │???█???█?????███?????????██████████???????????????????????????????????
        │???█???█?????███?????????██████████???????????????????????????????????
      1 ┤???█???█?????███?????????██████████???????????????????????????????????
        │???█???█?????███?????????██████████???????????????????????????????????
        │???█???█?????███?????????██████████???????????????????????????????????
        │???█???█?????███?????????██████████???????????????????????????????????
      0 └──────┬────────────────┬────────────────┬───────────────┬─────────────
  rpm        5000             10000            15000           20000
         █ recommended   ░ below the chatter boundary   ? unknown   1 2 … picks

   speed  depth    feed  removal  torque  power  limited by
     rpm     mm  mm/min  cm³/min      Nm     kW
1  13508  2.082    6078    101.2    1.29   1.82  chatter
2  10453  2.422    4703     91.1    1.50   1.64  chatter

Unknown: the sweep didn't cover 14,929 of 21,001 speeds
  3000-3145, 3542-3812, 4342-4836, 5612-6612 rpm, and 2 more ranges
