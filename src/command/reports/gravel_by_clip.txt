gravel: 4 clips, 3 sounds, weighted picks, no repeat within 1 play, by clip

  clip       weight   share  exactly
  heel            3  32.61%    15/46
  toe             2  26.09%     6/23
  scuff_1         2  26.09%     6/23
  scuff_2         1  15.22%     7/46
  all clips       8    100%        1

  sound              shortest gap  average   longest  within 1
  heel                          2     3.07  no limit        0%
  toe                           2     3.83  no limit        0%
  scuff_1 = scuff_2             1     2.42  no limit    21.05%

     gap   plays  this or less
       1   8.70%         8.70%  #####
       2  43.46%        52.15%  ######################
       3  21.70%        73.85%  ###########
       4  11.72%        85.57%  ######
  over 4  14.43%

  Target: at most 5% of plays repeat a sound within 1 play.
  Missed: 8.70% do.
  Add 2 recordings of weight 1, and 5.00% will. No fewer will do.
