gate: 3 clips, 2 sounds, shuffled bag, no repeat within 1 play across a reshuffle, by clip

  clip       weight   share  exactly
  a               2  40.00%      2/5
  b               1  20.00%      1/5
  c               2  40.00%      2/5
  all clips       5    100%        1

  sound  shortest gap  average  longest  within 2
  a = b             1      5/3        3     19/22
  c                 1      5/2        7   437/792

     gap     plays  this or less
       1      4/11          4/11  ###################
       2  743/1980       133/180  ###################
       3    73/396       457/495  ##########
  over 3    38/495

  Target: at most 30% of plays repeat a sound within 2 plays.
  Missed: 133/180 do.
  Add 3 recordings of weight 1, and 585577/2003904 will. No fewer will do.
  In sets of 3, add 3 recordings (1 set), and 585577/2003904 will.
