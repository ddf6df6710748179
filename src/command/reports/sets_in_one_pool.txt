snow: 3 clips, 3 sounds, shuffled bag

  clip       weight   share  exactly
  a               1  33.33%      1/3
  b               1  33.33%      1/3
  c               1  33.33%      1/3
  all clips       3    100%        1

  sound  shortest gap  average  longest  within 1
  a                 1     3.00        5    11.11%
  b                 1     3.00        5    11.11%
  c                 1     3.00        5    11.11%

     gap   plays  this or less
       1  11.11%        11.11%  ######
       2  22.22%        33.33%  ############
       3  33.33%        66.67%  #################
  over 3  33.33%

  Target: at most 20% of plays repeat a sound within 1 play.
  Met: 11.11% do.
  No recordings need to be added.

tile: 3 clips, 2 sounds, weighted picks, no repeat within 1 play, by clip

  clip       weight   share  exactly
  a               1  33.33%      1/3
  b               1  33.33%      1/3
  c               1  33.33%      1/3
  all clips       3    100%        1

  sound  shortest gap  average   longest  within 1
  a = b             1     1.50         2    50.00%
  c                 2     3.00  no limit        0%

     gap   plays  this or less
       1  33.33%        33.33%  #################
       2  50.00%        83.33%  #########################
       3   8.33%        91.67%  #####
  over 3   8.33%

  Target: at most 0% of plays repeat a sound within 1 play.
  Missed: 33.33% do.
  Up to 2 recordings of weight 1 won't do. Try `weighted ban 1`.

mud: 2 clips, 2 sounds, shuffled bag

  clip       weight   share  exactly
  a               1  50.00%      1/2
  b               1  50.00%      1/2
  all clips       2    100%        1

  sound  shortest gap  average  longest  within 1
  a                 1     2.00        3    25.00%
  b                 1     2.00        3    25.00%

  gap   plays  this or less
    1  25.00%        25.00%  #############
    2  50.00%        75.00%  #########################
    3  25.00%          100%  #############

  Target: at most 5% of plays repeat a sound within 1 play.
  Missed: 25.00% do.
  Add 3 recordings of weight 1, and 4.00% will. No fewer will do.
  In sets of 2, add 4 recordings (2 sets), and 2.78% will.
