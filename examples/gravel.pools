pool gravel
  clip heel weight 3
  clip toe weight 2
  clip scuff_1
  clip scuff_2
  alike scuff_1 scuff_2
  rule weighted ban 1
  target 20% within 2
