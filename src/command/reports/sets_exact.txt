wood: 3 clips, 2 sounds, weighted picks, no repeat within 1 play, by clip, soft

  clip       weight   share  exactly
  left_1          1  33.33%      1/3
  left_2          1  33.33%      1/3
  right           1  33.33%      1/3
  all clips       3    100%        1

  sound            shortest gap  average   longest  within 1
  left_1 = left_2             1      3/2         2       1/2
  right                       2        3  no limit         0

     gap  plays  this or less
       1    1/3           1/3  #################
       2    1/2           5/6  #########################
       3   1/12         11/12  #####
  over 3   1/12

  The ban gives way on 0 of plays.

  Target: at most 10% of plays repeat a sound within 1 play.
  Missed: 1/3 do.
  Add 2 recordings of weight 2, and 1/19 will. No fewer will do.
  In sets of 3, add 3 recordings (1 set), and 1/33 will.
