# Shot 15: Ada runs in and stops
frame  Ada    speech
    1  R1     .
    2  |      .
    3  R2     .
    4  |      .
    5  R3     .
    6  |      .
    7  stand  .
    8  |      .
    9  |      .
   10  |      .
   11  |      .
   12  |      .
