tick,neck
0,530
1,555
2,570
3,595
4,620
5,630
6,630
