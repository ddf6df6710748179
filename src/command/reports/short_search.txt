puddle: 3 clips, 2 sounds, shuffled bag, no repeat within 1 play, soft

  clip       weight   share  exactly
  splash          1  33.33%      1/3
  drip_1          1  33.33%      1/3
  drip_2          1  33.33%      1/3
  all clips       3    100%        1

  sound            shortest gap  average  longest  within 1
  splash                      3     3.00        3        0%
  drip_1 = drip_2             1     1.50        2    50.00%

  gap   plays  this or less
    1  33.33%        33.33%  #################
    2  33.33%        66.67%  #################
    3  33.33%          100%  #################

  The ban gives way on 33.33% of plays.

  Target: at most 0% of plays repeat a sound within 1 play.
  Missed: 33.33% do.
  Up to 2 recordings of weight 1 won't do. Try `weighted ban 1`.
