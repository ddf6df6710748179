drip: 1 clip, 1 sound, weighted picks, no repeat within 1 play

  REJECTED: nothing is eligible to play after this sequence:
    drop

  drop  would repeat a sound within 1 play

  Target: at most 50% of plays repeat a sound within 2 plays.
  Add 2 recordings of weight 1, and 50.00% will. No fewer will do.
  In sets of 3, add 3 recordings (1 set), and 33.33% will.
