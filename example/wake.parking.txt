7: 0401f4577e f209050000927e  # write neck=500; stage for cue 9 shoulder=0
8: f209060000070000080000257e  # stage for cue 9 elbow=0 wrist=0 hook=0
9: f309c37e  # trigger cue 9
