gravel: 10 clips, 8 sounds, shuffled bag, no repeat within 3 plays across a reshuffle

  clip       weight   share  exactly
  a               3  15.00%     3/20
  b               3  15.00%     3/20
  c               3  15.00%     3/20
  d               2  10.00%     1/10
  e               2  10.00%     1/10
  f               2  10.00%     1/10
  g               2  10.00%     1/10
  h               1   5.00%     1/20
  i               1   5.00%     1/20
  j               1   5.00%     1/20
  all clips      20    100%        1

  sound  shortest gap  average  longest  within 4
  a = b             1     3.33       29    73.81%
  c                 1     6.67       35    37.79%
  d = e             1     5.00       33    52.23%
  f                 1    10.00       37    20.85%
  g                 1    10.00       37    20.85%
  h                 4    20.00       39     1.45%
  i                 4    20.00       39     1.45%
  j                 4    20.00       39     1.45%

     gap   plays  this or less
       1  13.86%        13.86%  #######
       2  10.56%        24.42%  ######
       3   8.11%        32.53%  #####
       4  10.11%        42.64%  ######
  over 4  57.36%

  Target: at most 5% of plays repeat a sound within 4 plays.
  Missed: 42.64% do.
  Add 43 recordings of weight 1, and 4.98% will. No fewer will do.
