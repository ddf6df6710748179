// The rules of history.stet again, for a history of sounds and not of clips. The program works
// with sounds, and `same_choices` and `same_dead_ends` show that this loses nothing.
//
// `weights` has each sound's weight, and `heard` lists positions in it, from a fresh start.
import ./history { History, bag_start, sound_of }
import ./pool { Pool, Rule, is_well_formed, weights_of }

// What's been drawn since the latest reshuffle.
pub spec fn this_bag(weights: [Int], rule: Rule, heard: [Int]) -> [Int] {
  if rule.method is :weighted { [] } else { heard[bag_start(weights.sum(), heard.size)..] }
}

// The copies of each sound that are left once these have been drawn.
pub spec fn left_after(weights: [Int], drawn: [Int]) -> [Int] {
  claim result.size == weights.size
  claim every sound in 0..weights.size { result[sound] == weights[sound] - drawn.count_of(sound) }
  claim if every sound in drawn { 0 <= sound < weights.size } {
    result.sum() == weights.sum() - drawn.size
  }

  last = drawn.last() else return weights
  before = left_after(weights, drawn[..drawn.size - 1])
  if 0 <= last < weights.size { before.with_item_at(last, before[last] - 1) } else { before }
}

pub spec fn copies_left(weights: [Int], rule: Rule, heard: [Int]) -> [Int] {
  left_after(weights, this_bag(weights, rule, heard))
}

pub spec fn is_banned(weights: [Int], rule: Rule, heard: [Int], sound: Int) -> Bool {
  any at in 0..heard.size {
    heard[at] == sound
      and heard.size - at <= rule.ban
      and (rule.method is not :seam or at < bag_start(weights.sum(), heard.size))
  }
}

pub spec fn is_eligible(weights: [Int], rule: Rule, heard: [Int], sound: Int) -> Bool {
  0 <= sound < weights.size
    and copies_left(weights, rule, heard)[sound] > 0
    and not is_banned(weights, rule, heard, sound)
}

pub spec fn can_happen(weights: [Int], rule: Rule, heard: [Int]) -> Bool {
  claim if result {
    every sound in heard { 0 <= sound < weights.size }
  }

  last = heard.last() else return true
  before = heard[..heard.size - 1]
  can_happen(weights, rule, before) and is_eligible(weights, rule, before, last)
}

pub spec fn gets_stuck(weights: [Int], rule: Rule, heard: [Int]) -> Bool {
  can_happen(weights, rule, heard)
    and every sound in 0..weights.size { not is_eligible(weights, rule, heard, sound) }
}

pub spec fn can_get_stuck(weights: [Int], rule: Rule) -> Bool {
  opaque
  any past: History { gets_stuck(weights, rule, past.plays) }
}

pub spec fn are_positive(weights: [Int]) -> Bool {
  weights.size > 0 and every weight in weights { weight > 0 }
}

pub proof fn weights_are_positive(pool: Pool) {
  require is_well_formed(pool.clips)
  claim are_positive(weights_of(pool.clips))
  claim history.bag_size(pool) > 0
}

pub spec fn sounds_of(pool: Pool, plays: [Int]) -> [Int] { plays.map(clip => sound_of(pool, clip)) }

// No clip is drawn more often than it has copies.
proof fn never_overdrawn(pool: Pool, plays: [Int], clip: Int) {
  require history.can_happen(pool, plays),
    0 <= clip < pool.clips.size,
    pool.rule.method is not :weighted
  claim plays[bag_start(history.bag_size(pool), plays.size)..].count_of(clip)
    <= pool.clips[clip].weight

  if plays.size > 0 { never_overdrawn(pool, plays[..plays.size - 1], clip) }
}

spec fn left_of_clip(pool: Pool, drawn: [Int], sound: Int, at: Int) -> Int {
  if pool.clips.get(at) is some(clip) and clip.sound == sound {
    clip.weight - drawn.count_of(at)
  } else {
    0
  }
}

// The copies of a sound that are left, counted clip by clip.
spec fn left_by_clip(pool: Pool, drawn: [Int], sound: Int) -> Int {
  range_list(0, pool.clips.size).sum(at => left_of_clip(pool, drawn, sound, at))
}

proof fn copies_add_up(pool: Pool, drawn: [Int], sound: Int) {
  require 0 <= sound < weights_of(pool.clips).size
  claim left_by_clip(pool, drawn, sound)
    == weights_of(pool.clips)[sound] - sounds_of(pool, drawn).count_of(sound)

  all = range_list(0, pool.clips.size)
  if drawn.last() is some(last) {
    before = drawn[..drawn.size - 1]
    copies_add_up(pool, before, sound)
    prove every at in all { drawn.count_of(at) == before.count_of(at) + Int(at == last) }
    if 0 <= last < pool.clips.size {
      sum_differs_at(
        all,
        last,
        at => left_of_clip(pool, drawn, sound, at),
        at => left_of_clip(pool, before, sound, at),
      )
    } else {
      sum_same(
        all,
        at => left_of_clip(pool, drawn, sound, at),
        at => left_of_clip(pool, before, sound, at),
      )
    }
  }
}

// A sound has a copy left just when one of its clips has.
proof fn same_copies(pool: Pool, drawn: [Int], sound: Int) {
  require 0 <= sound < weights_of(pool.clips).size
  require every at, clip in pool.clips { drawn.count_of(at) <= clip.weight }
  claim (sounds_of(pool, drawn).count_of(sound) < weights_of(pool.clips)[sound])
    == any at, clip in pool.clips { clip.sound == sound and drawn.count_of(at) < clip.weight }

  copies_add_up(pool, drawn, sound)
  prove every at, clip in pool.clips {
    if clip.sound == sound {
      left_by_clip(pool, drawn, sound) >= clip.weight - drawn.count_of(at)
    }
  } by {
    sum_without(
      range_list(0, pool.clips.size),
      at,
      other => left_of_clip(pool, drawn, sound, other),
    )
  }
}

proof fn same_bans(pool: Pool, plays: [Int], clip: Int) {
  claim history.is_banned(pool, plays, clip, pool.rule.ban)
    == is_banned(weights_of(pool.clips), pool.rule, sounds_of(pool, plays), sound_of(pool, clip))
}

// A sound is eligible just when one of its clips is.
pub proof fn same_choices(pool: Pool, plays: [Int], sound: Int) {
  require is_well_formed(pool.clips), history.can_happen(pool, plays)
  claim is_eligible(weights_of(pool.clips), pool.rule, sounds_of(pool, plays), sound)
    == any clip in 0..pool.clips.size {
      sound_of(pool, clip) == sound and history.is_eligible(pool, plays, clip)
    }

  weights_are_positive(pool)
  weights = weights_of(pool.clips)
  heard = sounds_of(pool, plays)
  if not 0 <= sound < weights.size { return }
  prove every clip in 0..pool.clips.size {
    if sound_of(pool, clip) == sound {
      history.is_banned(pool, plays, clip, pool.rule.ban)
        == is_banned(weights, pool.rule, heard, sound)
    }
  } by {
    same_bans(pool, plays, clip)
  }

  if pool.rule.method is not :weighted {
    drawn = plays[bag_start(history.bag_size(pool), plays.size)..]
    prove every at, clip in pool.clips { drawn.count_of(at) <= clip.weight } by {
      never_overdrawn(pool, plays, at)
    }

    same_copies(pool, drawn, sound)
    prove this_bag(weights, pool.rule, heard) == sounds_of(pool, drawn)
  }

  prove (copies_left(weights, pool.rule, heard)[sound] > 0) == any clip in 0..pool.clips.size {
    sound_of(pool, clip) == sound and not history.is_used_up(pool, plays, clip)
  }
}

// What can happen to clips can happen to their sounds.
pub proof fn sounds_follow(pool: Pool, plays: [Int]) {
  require is_well_formed(pool.clips), history.can_happen(pool, plays)
  claim can_happen(weights_of(pool.clips), pool.rule, sounds_of(pool, plays))

  if plays.last() is some(last) {
    before = plays[..plays.size - 1]
    sounds_follow(pool, before)
    same_choices(pool, before, sound_of(pool, last))
  }
}

// What can happen to sounds can happen to some of their clips.
proof fn clips_follow(pool: Pool, heard: [Int]) {
  require is_well_formed(pool.clips), can_happen(weights_of(pool.clips), pool.rule, heard)
  claim history.can_happen(pool, clips_for(pool, heard))
    and sounds_of(pool, clips_for(pool, heard)) == heard

  if heard.last() is some(last) {
    clips_follow(pool, heard[..heard.size - 1])
    same_choices(pool, clips_for(pool, heard[..heard.size - 1]), last)
  }
}

spec fn clips_for(pool: Pool, heard: [Int]) -> [Int] {
  last = heard.last() else return []
  before = clips_for(pool, heard[..heard.size - 1])
  next = range_list(0, pool.clips.size)
    .find_where(clip => sound_of(pool, clip) == last and history.is_eligible(pool, before, clip))
  before + [next else 0]
}

proof fn stuck_together(pool: Pool, plays: [Int]) {
  require is_well_formed(pool.clips), history.can_happen(pool, plays)
  claim history.gets_stuck(pool, plays)
    == gets_stuck(weights_of(pool.clips), pool.rule, sounds_of(pool, plays))

  sounds_follow(pool, plays)
  weights = weights_of(pool.clips)

  if gets_stuck(weights, pool.rule, sounds_of(pool, plays)) {
    prove every clip in 0..pool.clips.size { not history.is_eligible(pool, plays, clip) } by {
      same_choices(pool, plays, sound_of(pool, clip))
    }
  }
}

pub proof fn is_stuck_by(weights: [Int], rule: Rule, past: History) {
  claim if gets_stuck(weights, rule, past.plays) { can_get_stuck(weights, rule) }
}

// A pool's clips can get stuck just when its sounds can.
pub proof fn same_dead_ends(pool: Pool) {
  require is_well_formed(pool.clips)
  claim history.can_get_stuck(pool) == can_get_stuck(weights_of(pool.clips), pool.rule)

  weights = weights_of(pool.clips)
  prove every past: History {
    if history.gets_stuck(pool, past.plays) { can_get_stuck(weights, pool.rule) }
  } by {
    stuck_together(pool, past.plays)
  }

  prove every past: History {
    if gets_stuck(weights, pool.rule, past.plays) { history.can_get_stuck(pool) }
  } by {
    clips_follow(pool, past.plays)
  }
}
