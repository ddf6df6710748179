ring: 3 clips, 2 sounds, weighted picks, no repeat within 3 plays, by clip, soft

  clip       weight   share  exactly
  a               1  33.33%      1/3
  b               1  33.33%      1/3
  c               1  33.33%      1/3
  all clips       3    100%        1

  sound  shortest gap  average  longest  within 1
  a = b             1     1.50        2    50.00%
  c                 3     3.00        3        0%

  gap   plays  this or less
    1  33.33%        33.33%  #################
    2  33.33%        66.67%  #################
    3  33.33%          100%  #################

  The ban gives way on 100% of plays.

  Target: at most 20% of plays repeat a sound within 1 play.
  Missed: 33.33% do.
  Add 1 recording of weight 1, and 16.67% will. No fewer will do.
