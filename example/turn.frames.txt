0: 040226587e  # write neck=550
1:
2:
3: 040267987e  # write neck=615
4:
5: 040276ef7e  # write neck=630
6:
