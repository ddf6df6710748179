door: 3 clips, 3 sounds, shuffled bag, no repeat within 1 play

  REJECTED: nothing is eligible to play after this sequence:
    b c a

  a  would repeat a sound within 1 play
  b  has no copy left in the bag
  c  has no copy left in the bag

  Target: at most 5% of plays repeat a sound within 1 play.
  No number of recordings of weight 1 meets it, as they leave `bag ban` a dead end. Try `bag seam 1`.

gate: 4 clips, 3 sounds, shuffled bag, no repeat within 2 plays, by clip

  REJECTED: nothing is eligible to play after this sequence:
    b c a b c a d

  a  would repeat this clip within 2 plays
  b  has no copy left in the bag
  c  has no copy left in the bag
  d  would repeat this clip within 2 plays

  Target: at most 10% of plays repeat a sound within 3 plays.
  No number of recordings of weight 2 meets it, as they leave `bag ban` a dead end. Try `bag seam 2 by clip`.
