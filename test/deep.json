{"correction":{"cubics":[[1071,-57,37,-16,-12,11,11,21,15,-6,-64,-3,-5,-20,-17,0,-1,5,-3],[-97,-9,-2,5,-6,-25,-29,-3,5,5,1124,107,80,-12,-13,6,-38,3,-6],[0,-6,-10,13,-7,1,-9,-5,-4,3,-45,0,4,-3,-5,8,1094,59,-17]]},"scores":{"grays":{"before":4.05,"after":0.72},"skin":{"before":6.83,"after":0.79},"other":{"before":7.93,"after":0.95},"overall":{"before":6.12,"after":0.79}}}
