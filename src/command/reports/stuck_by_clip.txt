door: 2 clips, 1 sound, shuffled bag, no repeat within 1 play, by clip

  REJECTED: nothing is eligible to play after this sequence:
    slam_far slam

  slam      would repeat this clip within 1 play
  slam_far  has no copy left in the bag
