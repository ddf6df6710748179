# Two of these takes are hard to tell apart.
pool gravel
  clip heel weight 3
  clip toe weight 2
  clip scuff_1
  clip scuff_2
  alike scuff_1 scuff_2
  rule weighted ban 1
  target 20% within 2

# A plain shuffle can play one clip twice running, at the seam.
pool planks
  clip creak_1
  clip creak_2
  clip creak_3
  clip creak_4
  rule bag
  target 2% within 1

# This rule is rejected: the two drips can be left until last.
pool puddle
  clip splash
  clip drip_1
  clip drip_2
  alike drip_1 drip_2
  rule bag ban 1
