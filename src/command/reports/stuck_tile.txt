tile: 3 clips, 2 sounds, shuffled bag, no repeat within 1 play

  REJECTED: nothing is eligible to play after this sequence:
    c a

  a  has no copy left in the bag
  b  would repeat a sound within 1 play
  c  has no copy left in the bag
