ring: 4 clips, 3 sounds, weighted picks, no repeat within 3 plays, by clip

  clip       weight   share  exactly
  a               3  25.00%      1/4
  b               1  25.00%      1/4
  c               2  25.00%      1/4
  d               1  25.00%      1/4
  all clips       7    100%        1

  sound  shortest gap  average  longest  within 8
  a = b             1        2        3         1
  c                 4        4        4         1
  d                 4        4        4         1

  gap  plays  this or less
    1  13/80         13/80  #########
    2   7/40         27/80  #########
    3  13/80           1/2  #########
    4    1/2             1  #########################

  A ban this long can lock the order. These are averages, and one session may do worse.
