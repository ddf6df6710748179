wood: 3 clips, 3 sounds, shuffled bag

  clip       weight   share  exactly
  a               1  33.33%      1/3
  b               1  33.33%      1/3
  c               1  33.33%      1/3
  all clips       3    100%        1

  sound  shortest gap  average  longest  within 1
  a                 1     3.00        5    11.11%
  b                 1     3.00        5    11.11%
  c                 1     3.00        5    11.11%

     gap   plays  this or less
       1  11.11%        11.11%  ######
       2  22.22%        33.33%  ############
  over 2  66.67%

  Target: at most 1% of plays repeat a sound within 1 play.
  Missed: 11.11% do.
  NOT SOLVED: up to 6 recordings of weight 1 won't do. Raise --max-added.

close: 3 clips, 3 sounds, shuffled bag

  clip       weight   share  exactly
  a               1  33.33%      1/3
  b               1  33.33%      1/3
  c               1  33.33%      1/3
  all clips       3    100%        1

  sound  shortest gap  average  longest  within 1
  a                 1     3.00        5    11.11%
  b                 1     3.00        5    11.11%
  c                 1     3.00        5    11.11%

     gap   plays  this or less
       1  11.11%        11.11%  ######
       2  22.22%        33.33%  ############
  over 2  66.67%

  Target: at most 11.11% of plays repeat a sound within 1 play.
  Missed: 11.11% do.
  Add 1 recording of weight 1, and 6.25% will. No fewer will do.
