rare: 2 clips, 2 sounds, weighted picks

  clip           weight    share                exactly
  step       1000000000  >99.99%  1000000000/1000000001
  creak               1   <0.01%           1/1000000001
  all clips  1000000001     100%                      1

  sound  shortest gap        average   longest  within 2
  step              1           1.00  no limit   >99.99%
  creak             1  1000000001.00  no limit    <0.01%

     gap    plays  this or less
       1  >99.99%       >99.99%  ##################################################
       2   <0.01%       >99.99%  #
  over 2   <0.01%
