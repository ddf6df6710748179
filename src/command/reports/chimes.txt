chimes: 5 clips, 3 sounds, weighted picks, no repeat within 1 play

  clip       weight   share  exactly
  C#4             2  21.05%     4/19
  G4              3  39.47%    15/38
  D4              1  10.53%     2/19
  A4              1  18.42%     7/38
  E4              1  10.53%     2/19
  all clips       8    100%        1

  sound          shortest gap  average   longest  within 2
  C#4 = D4 = E4             2     2.38  no limit    74.29%
  G4                        2     2.53  no limit    68.57%
  A4                        2     5.43  no limit    22.86%

     gap   plays  this or less
       1      0%            0%
       2  62.56%        62.56%  ################################
       3  17.14%        79.70%  #########
  over 3  20.30%

  Target: at most 37.5% of plays repeat a sound within 2 plays.
  Missed: 62.56% do.
  Add 2 recordings of weight 1, and 34.92% will. No fewer will do.
