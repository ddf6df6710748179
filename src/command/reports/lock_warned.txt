ring: 4 clips, 3 sounds, weighted picks, no repeat within 3 plays, by clip

  clip       weight   share  exactly
  a               1  25.00%      1/4
  b               1  25.00%      1/4
  c               1  25.00%      1/4
  d               1  25.00%      1/4
  all clips       4    100%        1

  sound  shortest gap  average  longest  within 1
  a = b             1     2.00        3    33.33%
  c                 4     4.00        4        0%
  d                 4     4.00        4        0%

  gap   plays  this or less
    1  16.67%        16.67%  #########
    2  16.67%        33.33%  #########
    3  16.67%        50.00%  #########
    4  50.00%          100%  #########################

  A ban this long can lock the order. These are averages, and one session may do worse.

  Target: at most 20% of plays repeat a sound within 1 play.
  Met: 16.67% do.
  No recordings need to be added.

round: 4 clips, 3 sounds, shuffled bag, no repeat within 4 plays, by clip, soft

  clip       weight   share  exactly
  a               1  25.00%      1/4
  b               1  25.00%      1/4
  c               1  25.00%      1/4
  d               1  25.00%      1/4
  all clips       4    100%        1

  sound  shortest gap  average  longest  within 4
  a = b             1     2.00        3      100%
  c                 4     4.00        4      100%
  d                 4     4.00        4      100%

  gap   plays  this or less
    1  16.67%        16.67%  #########
    2  16.67%        33.33%  #########
    3  16.67%        50.00%  #########
    4  50.00%          100%  #########################

  The ban gives way on 100% of plays.

  A ban this long can lock the order. These are averages, and one session may do worse.
