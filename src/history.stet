// The rules as README.md gives them, read straight from the whole history of plays. The claims
// about dead ends, memories and advice are all stated in these words, and no code shares them.
//
// `plays` are positions in a pool's clips, from a fresh start.
import ./pool { Pool }

pub spec fn sound_of(pool: Pool, clip: Int) -> Int {
  if 0 <= clip < pool.clips.size { pool.clips[clip].sound } else { -1 }
}

// What a play of this clip bans: its sound, or under `by clip` only the clip itself.
pub spec fn unit_of(pool: Pool, clip: Int) -> Int {
  if pool.rule.is_by_clip { clip } else { sound_of(pool, clip) }
}

// The plays that came before the latest reshuffle, once there have been `played` in all.
pub spec fn bag_start(bag_size: Int, played: Int) -> Int {
  claim if played >= 0 { 0 <= result <= played }

  if bag_size > 0 { played - played % bag_size } else { 0 }
}

pub spec fn bag_size(pool: Pool) -> Int { pool.clips.sum(clip => clip.weight) }

// Whether every copy of this clip has been drawn since the latest reshuffle.
pub spec fn is_used_up(pool: Pool, plays: [Int], clip: Int) -> Bool {
  pool.rule.method is not :weighted
    and 0 <= clip < pool.clips.size
    and plays[bag_start(bag_size(pool), plays.size)..].count_of(clip) >= pool.clips[clip].weight
}

// Whether this clip's unit is among the last `ban` plays. Under a seam rule, only the plays from
// before the latest reshuffle count.
pub spec fn is_banned(pool: Pool, plays: [Int], clip: Int, ban: Int) -> Bool {
  any at in 0..plays.size {
    unit_of(pool, plays[at]) == unit_of(pool, clip)
      and plays.size - at <= ban
      and (pool.rule.method is not :seam or at < bag_start(bag_size(pool), plays.size))
  }
}

// Whether this clip could be played under a ban of this length.
pub spec fn is_allowed(pool: Pool, plays: [Int], clip: Int, ban: Int) -> Bool {
  0 <= clip < pool.clips.size
    and not is_used_up(pool, plays, clip)
    and not is_banned(pool, plays, clip, ban)
}

pub spec fn leaves_nothing(pool: Pool, plays: [Int], ban: Int) -> Bool {
  every clip in 0..pool.clips.size { not is_allowed(pool, plays, clip, ban) }
}

// A soft rule may go by a shorter ban, if a ban of even one play more would leave nothing.
pub spec fn is_eligible(pool: Pool, plays: [Int], clip: Int) -> Bool {
  is_allowed(pool, plays, clip, pool.rule.ban)
    or (pool.rule.is_soft and any shorter in 0..pool.rule.ban {
      is_allowed(pool, plays, clip, shorter) and leaves_nothing(pool, plays, shorter + 1)
    })
}

// Whether each play was eligible in its turn.
pub spec fn can_happen(pool: Pool, plays: [Int]) -> Bool {
  every at in 0..plays.size { is_eligible(pool, plays[..at], plays[at]) }
}

// Whether these plays can happen, and then leave nothing to play.
pub spec fn gets_stuck(pool: Pool, plays: [Int]) -> Bool {
  can_happen(pool, plays)
    and every clip in 0..pool.clips.size { not is_eligible(pool, plays, clip) }
}

// Plays in any number, and not just as many as a machine could hold.
pub spec data History { plays: List<Int> }

pub spec fn can_get_stuck(pool: Pool) -> Bool {
  opaque
  any past: History { gets_stuck(pool, past.plays) }
}

// Whether one of the last `within` plays could be played again now.
pub spec fn can_repeat(pool: Pool, plays: [Int], within: Int) -> Bool {
  any at in 0..plays.size {
    plays.size - at <= within and is_eligible(pool, plays, plays[at])
  }
}

// Whether that's so at this turn of every bag but the first, whatever was played before. A rule
// with no bag is counted off in the same lengths.
pub spec fn can_repeat_at(pool: Pool, turn: Int, within: Int) -> Bool {
  every past: History {
    start = bag_start(bag_size(pool), past.plays.size)
    if can_happen(pool, past.plays) and start > 0 and past.plays.size - start == turn {
      can_repeat(pool, past.plays, within)
    }
  }
}

// A repeat that has a chance in every bag takes more than 0% of the long run.
pub spec fn keeps_repeating(pool: Pool, within: Int) -> Bool {
  opaque
  any turn in 0..bag_size(pool) { can_repeat_at(pool, turn, within) }
}

// Whether the last play was this sound's first since the reshuffle before it.
pub spec fn is_first_in_bag(pool: Pool, plays: [Int], sound: Int) -> Bool {
  last = plays.size - 1
  last >= 0
    and sound_of(pool, plays[last]) == sound
    and every at in bag_start(bag_size(pool), last)..last { sound_of(pool, plays[at]) != sound }
}

// Whether this sound can be played again at once, each time that a bag first gives it.
pub spec fn can_double(pool: Pool, sound: Int) -> Bool {
  every past: History {
    if can_happen(pool, past.plays) and is_first_in_bag(pool, past.plays, sound) {
      any clip in 0..pool.clips.size {
        sound_of(pool, clip) == sound and is_eligible(pool, past.plays, clip)
      }
    }
  }
}

// Every bag gives every sound, so this too is a repeat that has a chance in every bag.
pub spec fn keeps_doubling(pool: Pool) -> Bool {
  opaque
  pool.rule.method is not :weighted and any clip in pool.clips { can_double(pool, clip.sound) }
}

// A play leaves the bag's start where it was, unless it empties the bag.
pub proof fn bag_start_moves(size: Int, played: Int) {
  require size > 0, played >= 0
  claim played - bag_start(size, played) < size
  claim bag_start(size, played + 1)
    == if played + 1 - bag_start(size, played) == size {
      played + 1
    } else {
      bag_start(size, played)
    }
}
