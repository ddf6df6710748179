door: 3 clips, 3 sounds, shuffled bag

  clip       weight   share  exactly
  a               2  50.00%      1/2
  b               1  25.00%      1/4
  c               1  25.00%      1/4
  all clips       4    100%        1

  sound  shortest gap  average  longest  within 1
  a                 1     2.00        5    37.50%
  b                 1     4.00        7     6.25%
  c                 1     4.00        7     6.25%

     gap   plays  this or less
       1  21.88%        21.88%  ###########
       2  22.92%        44.79%  ############
  over 2  55.21%

  Target: at most 0% of plays repeat a sound within 1 play.
  Missed: 21.88% do.
  No number of recordings meets it. 0% needs a ban of 1 play. Try `weighted ban 1`.

latch: 3 clips, 3 sounds, weighted picks, no repeat within 1 play

  clip       weight   share  exactly
  a               2  40.00%      2/5
  b               1  30.00%     3/10
  c               1  30.00%     3/10
  all clips       4    100%        1

  sound  shortest gap  average   longest  within 3
  a                 2     2.50  no limit    88.89%
  b                 2     3.33  no limit    66.67%
  c                 2     3.33  no limit    66.67%

     gap   plays  this or less
       1      0%            0%
       2  53.33%        53.33%  ###########################
  over 2  46.67%

  Target: at most 0% of plays repeat a sound within 3 plays.
  Missed: 75.56% do.
  No number of recordings meets it. 0% needs a ban of 3 plays. Try `weighted ban 3`.
