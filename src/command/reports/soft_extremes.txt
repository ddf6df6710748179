planks: 4 clips, 3 sounds, shuffled bag, no repeat within 2 plays across a reshuffle, by clip, soft

  clip       weight   share  exactly
  a               1  25.00%      1/4
  b               1  25.00%      1/4
  c               1  25.00%      1/4
  d               1  25.00%      1/4
  all clips       4    100%        1

  sound  shortest gap  average  longest  within 1
  a = b             1     2.00        3    33.33%
  c                 3     4.00        7        0%
  d                 3     4.00        7        0%

     gap   plays  this or less
       1  16.67%        16.67%  #########
       2  16.67%        33.33%  #########
       3  35.42%        68.75%  ##################
  over 3  31.25%

  The ban gives way on 0% of plays.

  Target: at most 15% of plays repeat a sound within 1 play.
  Missed: 16.67% do.
  Add 1 recording of weight 1, and 10.00% will. No fewer will do.

turns: 3 clips, 3 sounds, weighted picks, no repeat within 5 plays, soft

  clip       weight   share  exactly
  a               5  33.33%      1/3
  b               2  33.33%      1/3
  c               1  33.33%      1/3
  all clips       8    100%        1

  sound  shortest gap  average  longest  within 3
  a                 3     3.00        3      100%
  b                 3     3.00        3      100%
  c                 3     3.00        3      100%

  gap  plays  this or less
    1     0%            0%
    2     0%            0%
    3   100%          100%  ##################################################

  The ban gives way on 100% of plays.

  Target: at most 0% of plays repeat a sound within 3 plays.
  Missed: 100% do.
  Add 1 recording of weight 1, and 0% will. No fewer will do.

plain: 2 clips, 2 sounds, shuffled bag

  clip       weight   share  exactly
  a               2  66.67%      2/3
  b               1  33.33%      1/3
  all clips       3    100%        1

  sound  shortest gap  average  longest  within 3
  a                 1     1.50        3      100%
  b                 1     3.00        5    66.67%

     gap   plays  this or less
       1  40.74%        40.74%  #####################
       2  33.33%        74.07%  #################
       3  14.81%        88.89%  ########
  over 3  11.11%
