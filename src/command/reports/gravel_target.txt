gravel: 4 clips, 3 sounds, weighted picks, no repeat within 1 play

  clip       weight   share  exactly
  heel            3  37.50%      3/8
  toe             2  31.25%     5/16
  scuff_1         1  15.63%     5/32
  scuff_2         1  15.63%     5/32
  all clips       7    100%        1

  sound              shortest gap  average   longest  within 2
  heel                          2     2.67  no limit    60.00%
  toe                           2     3.20  no limit    46.00%
  scuff_1 = scuff_2             2     3.20  no limit    46.00%

     gap   plays  this or less
       1      0%            0%
       2  51.25%        51.25%  ##########################
       3  24.00%        75.25%  ############
  over 3  24.75%

  Target: at most 20% of plays repeat a sound within 2 plays.
  Missed: 51.25% do.
  Add 5 recordings of weight 1, and 17.28% will. No fewer will do.
