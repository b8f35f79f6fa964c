Ticks:  7
Bytes:  74, with 1 for escapes. The busiest tick has 13 of 14.
Frames: 3 individual, 2 grouped, 3 staging, 1 trigger

The bus fell behind:
  tick 4: neck

Missed tolerances: 2
  tick  joint         target  commanded      error  tolerance  cause
     4  neck             760        700        -60         20  bus
     6  neck             950        900        -50         20  limit
