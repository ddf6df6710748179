shorter: 4 clips, 3 sounds, weighted picks, no repeat within 2 plays, by clip

  clip       weight   share  exactly
  a               1  25.00%      1/4
  b               1  25.00%      1/4
  c               1  25.00%      1/4
  d               1  25.00%      1/4
  all clips       4    100%        1

  sound  shortest gap  average   longest  within 2
  a = b             1     2.00         3    66.67%
  c                 3     4.00  no limit        0%
  d                 3     4.00  no limit        0%

     gap   plays  this or less
       1  16.67%        16.67%  #########
       2  16.67%        33.33%  #########
  over 2  66.67%

unlike: 4 clips, 4 sounds, weighted picks, no repeat within 3 plays, by clip

  clip       weight   share  exactly
  a               1  25.00%      1/4
  b               1  25.00%      1/4
  c               1  25.00%      1/4
  d               1  25.00%      1/4
  all clips       4    100%        1

  sound  shortest gap  average  longest  within 2
  a                 4     4.00        4        0%
  b                 4     4.00        4        0%
  c                 4     4.00        4        0%
  d                 4     4.00        4        0%

     gap  plays  this or less
       1     0%            0%
       2     0%            0%
  over 2   100%

three: 3 clips, 2 sounds, weighted picks, no repeat within 2 plays, by clip

  clip       weight   share  exactly
  a               1  33.33%      1/3
  b               1  33.33%      1/3
  c               1  33.33%      1/3
  all clips       3    100%        1

  sound  shortest gap  average  longest  within 2
  a = b             1     1.50        2      100%
  c                 3     3.00        3        0%

     gap   plays  this or less
       1  33.33%        33.33%  #################
       2  33.33%        66.67%  #################
  over 2  33.33%

by_sound: 4 clips, 3 sounds, weighted picks, no repeat within 3 plays, soft

  clip       weight   share  exactly
  a               1  16.67%      1/6
  b               1  16.67%      1/6
  c               1  33.33%      1/3
  d               1  33.33%      1/3
  all clips       4    100%        1

  sound  shortest gap  average  longest  within 2
  a = b             3     3.00        3        0%
  c                 3     3.00        3        0%
  d                 3     3.00        3        0%

     gap  plays  this or less
       1     0%            0%
       2     0%            0%
  over 2   100%

  The ban gives way on 100% of plays.
