# Shot 14: Ada reaches, turns, settles and says "Báwo"
frame  Ada    speech
    1  R1     .
    2  |      .
    3  R2     .
    4  |      .
    5  T1     .
    6  |      .
    7  stand  .       # settle
    8  |      .
    9  |      .
   10  |      .
   11  talk   bá
   12  |      wo
