boots: 4 clips, 4 sounds, shuffled bag

  clip       weight   share  exactly
  a             100  25.00%      1/4
  b             100  25.00%      1/4
  c             100  25.00%      1/4
  d             100  25.00%      1/4
  all clips     400    100%        1

  sound  shortest gap  average  longest  within 2
  a                 1     4.00      601    43.52%
  b                 1     4.00      601    43.52%
  c                 1     4.00      601    43.52%
  d                 1     4.00      601    43.52%

     gap   plays  this or less
       1  24.81%        24.81%  #############
       2  18.70%        43.52%  ##########
       3  14.09%        57.60%  ########
  over 3  42.40%

  Target: at most 5% of plays repeat a sound within 2 plays.
  Missed: 43.52% do.
  Add 36 recordings of weight 100, and 4.89% will. No fewer will do.
