plot,row,column,repeat,variety,check,measurement
1,5,1,2,91,yes,4.1
2,5,2,2,2,no,4.8
3,5,3,2,4,no,4.4
4,5,5,2,91,yes,4.6
5,4,6,2,1,no,5.3
6,4,5,2,6,no,4.9
7,4,3,2,90,yes,4.5
8,4,2,2,3,no,4.7
9,4,1,2,5,no,5.1
10,2,1,1,4,no,4.6
11,2,2,1,91,yes,4.4
12,2,3,1,5,no,NA
13,2,5,1,90,yes,4.9
14,2,6,1,6,no,5.4
15,1,6,1,91,yes,4.8
16,1,5,1,3,no,4.7
17,1,3,1,2,no,5.2
18,1,2,1,1,no,5.6
19,1,1,1,90,yes,5.0
