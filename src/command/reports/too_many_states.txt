stuck: 3 clips, 3 sounds, weighted picks, no repeat within 3 plays

  REJECTED: it can leave nothing eligible to play.
  Finding the sequence takes over 2 memory states. Raise --max-states.

  Target: at most 0% of plays repeat a sound within 3 plays.
  NOT SOLVED: it needs at least 1 recording of weight 1, and that many make over 2 memory states. Raise --max-states.

wood: 3 clips, 3 sounds, shuffled bag

  NOT SOLVED: it has over 2 memory states. Raise --max-states.
