leaves: 3 clips, 3 sounds, shuffled bag

  clip       weight   share  exactly
  a              50  50.00%      1/2
  b              30  30.00%     3/10
  c              20  20.00%      1/5
  all clips     100    100%        1

  sound  shortest gap  average  longest  within 3
  a                 1     2.00      101    87.51%
  b                 1     3.33      141    65.12%
  c                 1     5.00      161    47.64%

     gap   plays  this or less
       1  37.38%        37.38%  ###################
       2  22.04%        59.42%  ############
       3  13.40%        72.82%  #######
  over 3  27.18%

  Target: at most 2% of plays repeat a sound within 3 plays.
  Missed: 72.82% do.
  Add 142 recordings of weight 20, and 1.99% will. No fewer will do.
  In sets of 4, add 144 recordings (36 sets), and 1.96% will.
