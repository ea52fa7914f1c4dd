  5.000 m  bearing 323.1  left  126.9  north  +4.000  east  -3.000  seeking
  2.500 m  bearing 323.1  ahead   0.0  north  +2.000  east  -1.500  seeking
  0.361 m  bearing 326.3  right   6.3  north  +0.300  east  -0.200  seeking
  0.150 m  bearing 180.0  right 180.0  north  -0.150  east  +0.000  seeking
  0.010 m  bearing 216.9  right  36.9  north  -0.008  east  -0.006  settling
  0.005 m  bearing 216.9  right  36.9  north  -0.004  east  -0.003  seeking
refused: the fix is outside the zone
  0.005 m  bearing 216.9  right  36.9  north  -0.004  east  -0.003  settling
  0.003 m  bearing 116.6  left   63.4  north  -0.001  east  +0.002  settling
  0.000 m  bearing 180.0  ahead   0.0  north  +0.000  east  +0.000  ARRIVED
