tick,jaw,left_lid,right_lid,neck,shoulder,elbow,wrist,hook
0,,,,510,,,,
1,125,,,515,,,,
2,,,,,,,,
3,400,0,0,700,600,450,300,900
4,200,800,800,760,,,,
5,,,,,,,,
6,0,,,950,,,,
