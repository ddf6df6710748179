soft: 1 clip, 1 sound, shuffled bag, no repeat within 1 play, soft

  clip       weight  share  exactly
  a               2   100%        1
  all clips       2   100%        1

  sound  shortest gap  average  longest  within 1
  a                 1     1.00        1      100%

  gap  plays  this or less
    1   100%          100%  ##################################################

  The ban gives way on 100% of plays.

  Target: at most 1% of plays repeat a sound within 1 play.
  Missed: 100% do.
  Add 1 recording of weight 2, and 0% will. No fewer will do.
  In sets of 2, that's 2 recordings (1 set), but they miss the target: 1.85% will repeat.

hard: 1 clip, 1 sound, shuffled bag, no repeat within 1 play

  REJECTED: nothing is eligible to play after this sequence:
    a

  a  would repeat a sound within 1 play

  Target: at most 1% of plays repeat a sound within 1 play.
  Add 1 recording of weight 2, and 0% will. No fewer will do.
  In sets of 2, that's 2 recordings (1 set), but they leave the rule a dead end.
