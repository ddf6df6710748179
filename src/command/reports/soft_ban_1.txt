stone: 6 clips, 4 sounds, shuffled bag, no repeat within 1 play, soft

  clip       weight   share  exactly
  a1              1  16.67%      1/6
  a2              1  16.67%      1/6
  b1              1  16.67%      1/6
  b2              1  16.67%      1/6
  c               1  16.67%      1/6
  d               1  16.67%      1/6
  all clips       6    100%        1

  sound    shortest gap  average  longest  within 1
  a1 = a2             1     3.00        8     2.14%
  b1 = b2             1     3.00        8     2.14%
  c                   2     6.00       11        0%
  d                   2     6.00       11        0%

     gap   plays  this or less
       1   1.43%         1.43%  #
       2  28.66%        30.09%  ###############
       3  22.07%        52.16%  ############
       4  16.17%        68.33%  #########
       5  10.37%        78.69%  ######
       6   7.45%        86.14%  ####
       7   5.09%        91.23%  ###
       8   3.80%        95.03%  ##
  over 8   4.97%

  The ban gives way on 1.43% of plays.

  Target: at most 2% of plays repeat a sound within 1 play.
  Met: 1.43% do.
  No recordings need to be added.
