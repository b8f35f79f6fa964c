tick,jaw,left_lid,right_lid,neck,shoulder,elbow,wrist,hook
0,0,800,800,500,0,0,0,0
1,125,800,800,500,0,0,0,0
2,125,800,800,500,0,0,0,0
3,400,0,0,700,600,450,300,900
4,200,800,800,700,600,450,300,900
5,200,800,800,760,600,450,300,900
6,0,800,800,900,600,450,300,900
