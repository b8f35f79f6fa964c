0: f2030502580601c207012c367e  # stage for cue 3 shoulder=600 elbow=450 wrist=300
1: 01007d5d347e f203080384357e  # write jaw=125; stage for cue 3 hook=900
2: f2030200000300000101902d7e  # stage for cue 3 left_lid=0 right_lid=0 jaw=400
3: f303f57e 0402bc977e  # trigger cue 3; write neck=700
4: f10203200303200100c8567e  # write left_lid=800 right_lid=800 jaw=200
5: 0402f84c7e  # write neck=760
6: f10100000403840e7e  # write jaw=0 neck=900
