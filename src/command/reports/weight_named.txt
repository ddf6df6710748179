pairs: 4 clips, 2 sounds, shuffled bag, no repeat within 2 plays

  REJECTED: nothing is eligible to play after this sequence:
    a c

  a  has no copy left in the bag
  b  would repeat a sound within 2 plays
  c  has no copy left in the bag
  d  would repeat a sound within 2 plays

  Target: at most 0% of plays repeat a sound within 2 plays.
  No number of recordings of weight 1 meets it, as they leave `bag ban` a dead end. Try `weighted ban 2`.

pairs_2: 4 clips, 2 sounds, shuffled bag, no repeat within 2 plays

  REJECTED: nothing is eligible to play after this sequence:
    a c

  a  has no copy left in the bag
  b  would repeat a sound within 2 plays
  c  has no copy left in the bag
  d  would repeat a sound within 2 plays

  Target: at most 0% of plays repeat a sound within 2 plays.
  Add 1 recording of weight 2, and 0% will. No fewer will do.

drip: 1 clip, 1 sound, shuffled bag, no repeat within 1 play across a reshuffle

  REJECTED: nothing is eligible to play after this sequence:
    a (reshuffle)

  a  would repeat a sound within 1 play

  Target: at most 0% of plays repeat a sound within 1 play.
  No number of recordings of weight 2 meets it, as `bag seam` can play two copies of a sound in a row. Try `weighted ban 1`.
