stone: 6 clips, 4 sounds, shuffled bag, no repeat within 2 plays, soft

  clip       weight   share  exactly
  a1              1  16.67%      1/6
  a2              1  16.67%      1/6
  b1              1  16.67%      1/6
  b2              1  16.67%      1/6
  c               1  16.67%      1/6
  d               1  16.67%      1/6
  all clips       6    100%        1

  sound    shortest gap  average  longest  within 1
  a1 = a2             2        3        5         0
  b1 = b2             2        3        5         0
  c                   3        6        9         0
  d                   3        6        9         0

     gap   plays  this or less
       1       0             0
       2    4/27          4/27  ########
       3  47/108          7/12  ######################
       4   10/81       229/324  #######
  over 4  95/324

  The ban gives way on 4/27 of plays.

  Target: at most 0% of plays repeat a sound within 1 play.
  Met: 0 do.
  No recordings need to be added.

mud: 3 clips, 3 sounds, shuffled bag, no repeat within 2 plays, soft

  clip       weight   share  exactly
  a               4  57.14%      4/7
  b               2  28.57%      2/7
  c               1  14.29%      1/7
  all clips       7    100%        1

  sound  shortest gap  average  longest  within 4
  a                 1      7/4        3         1
  b                 2      7/2        5       5/6
  c                 6        7        8         0

     gap  plays  this or less
       1    2/7           2/7  ###############
       2   4/21         10/21  ##########
       3   5/21           5/7  ############
       4   2/21         17/21  #####
  over 4   4/21

  The ban gives way on 10/21 of plays.
