# Spring nursery, two repeats
checks: 90 91

[ 90  1  2  |   3  91
   4 91  5  |  90   6 ]
~~~~~~~~~~~~~~~~~~~~~~~
[  5  3 90  |   6   1
  91  2  4  |  91   . ]
