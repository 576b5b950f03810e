{"correction":{"cubics":[[1408,-711,407,-72,-36,98,-73,2,37,-33,-44,84,-69,-23,10,37,-44,8,14],[-42,-71,84,16,36,48,-87,-1,-4,9,1141,-733,643,-149,121,-30,-12,67,-62],[-20,-41,24,10,30,8,-15,-13,-3,-4,-93,90,-57,-19,-4,-21,1320,-277,327]]},"scores":{"grays":{"before":12.69,"after":3.84},"skin":{"before":15.45,"after":1.29},"other":{"before":15.24,"after":3.02},"overall":{"before":14.55,"after":2.37}}}
