# Shot 12: Ada walks up and says "Báwo"
frame  BG      Ada    Mouth  speech
    1  market  [W1    .      .
    2  |       |      .      .
    3  |       W2     .      .
    4  |       |]     .      .
    5  |       :      .      .
    6  |       :      .      .
    7  |       stand  B      bá      # she stops
    8  |       |      A      |
    9  |       |      O      wo
   10  |       wave   .      .
   11  |       |      .      .
   12  |       |      .      .
