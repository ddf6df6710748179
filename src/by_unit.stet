// The rules of history.stet again, for a history of units and not of clips. The program works
// with units, and `same_choices` and `same_dead_ends` show that this loses nothing.
//
// `weights` has each unit's weight, and `heard` lists positions in it, from a fresh start.
import ./history { History, bag_start, sound_of, unit_of }
import ./pool { Pool, Rule, is_well_formed, unit_weights_of, weights_of }

// What's been drawn since the latest reshuffle.
pub spec fn this_bag(weights: [Int], rule: Rule, heard: [Int]) -> [Int] {
  if rule.method is :weighted { [] } else { heard[bag_start(weights.sum(), heard.size)..] }
}

// The copies of each unit that are left once these have been drawn.
pub spec fn left_after(weights: [Int], drawn: [Int]) -> [Int] {
  claim result.size == weights.size
  claim every unit in 0..weights.size { result[unit] == weights[unit] - drawn.count_of(unit) }
  claim if every unit in drawn { 0 <= unit < weights.size } {
    result.sum() == weights.sum() - drawn.size
  }

  last = drawn.last() else return weights
  before = left_after(weights, drawn[..drawn.size - 1])
  if 0 <= last < weights.size { before.with_item_at(last, before[last] - 1) } else { before }
}

pub spec fn copies_left(weights: [Int], rule: Rule, heard: [Int]) -> [Int] {
  left_after(weights, this_bag(weights, rule, heard))
}

pub spec fn is_banned(weights: [Int], rule: Rule, heard: [Int], unit: Int, ban: Int) -> Bool {
  any at in 0..heard.size {
    heard[at] == unit
      and heard.size - at <= ban
      and (rule.method is not :seam or at < bag_start(weights.sum(), heard.size))
  }
}

pub spec fn is_allowed(weights: [Int], rule: Rule, heard: [Int], unit: Int, ban: Int) -> Bool {
  0 <= unit < weights.size
    and copies_left(weights, rule, heard)[unit] > 0
    and not is_banned(weights, rule, heard, unit, ban)
}

pub spec fn leaves_nothing(weights: [Int], rule: Rule, heard: [Int], ban: Int) -> Bool {
  opaque
  every unit in 0..weights.size { not is_allowed(weights, rule, heard, unit, ban) }
}

// Whether it's allowed by a shorter ban, where one play more would leave nothing.
pub spec fn is_let_through(weights: [Int], rule: Rule, heard: [Int], unit: Int) -> Bool {
  opaque

  claim if result {
    0 <= unit < weights.size and copies_left(weights, rule, heard)[unit] > 0
  }

  any shorter in 0..rule.ban {
    is_allowed(weights, rule, heard, unit, shorter)
      and leaves_nothing(weights, rule, heard, shorter + 1)
  }
}

pub spec fn is_eligible(weights: [Int], rule: Rule, heard: [Int], unit: Int) -> Bool {
  is_allowed(weights, rule, heard, unit, rule.ban)
    or (rule.is_soft and is_let_through(weights, rule, heard, unit))
}

pub spec fn can_happen(weights: [Int], rule: Rule, heard: [Int]) -> Bool {
  claim if result {
    every unit in heard { 0 <= unit < weights.size }
  }

  last = heard.last() else return true
  before = heard[..heard.size - 1]
  can_happen(weights, rule, before) and is_eligible(weights, rule, before, last)
}

pub spec fn gets_stuck(weights: [Int], rule: Rule, heard: [Int]) -> Bool {
  can_happen(weights, rule, heard)
    and every unit in 0..weights.size { not is_eligible(weights, rule, heard, unit) }
}

pub spec fn can_get_stuck(weights: [Int], rule: Rule) -> Bool {
  opaque
  any past: History { gets_stuck(weights, rule, past.plays) }
}

pub spec fn are_positive(weights: [Int]) -> Bool {
  weights.size > 0 and every weight in weights { weight > 0 }
}

pub proof fn weights_are_positive(pool: Pool) {
  require is_well_formed(pool.clips)
  claim are_positive(weights_of(pool.clips)) and are_positive(unit_weights_of(pool))
  claim unit_weights_of(pool).sum() == history.bag_size(pool)
  claim history.bag_size(pool) > 0
}

spec fn sounds_of(pool: Pool, plays: [Int]) -> [Int] { plays.map(clip => sound_of(pool, clip)) }

pub spec fn units_of(pool: Pool, plays: [Int]) -> [Int] { plays.map(clip => unit_of(pool, clip)) }

// No clip is drawn more often than it has copies.
proof fn never_overdrawn(pool: Pool, plays: [Int], clip: Int) {
  require history.can_happen(pool, plays),
    0 <= clip < pool.clips.size,
    pool.rule.method is not :weighted
  claim plays[bag_start(history.bag_size(pool), plays.size)..].count_of(clip)
    <= pool.clips[clip].weight

  if plays.size > 0 { never_overdrawn(pool, plays[..plays.size - 1], clip) }
}

spec fn left_of_clip(pool: Pool, drawn: [Int], sound: Int, at: Int) -> Int {
  if pool.clips.get(at) is some(clip) and clip.sound == sound {
    clip.weight - drawn.count_of(at)
  } else {
    0
  }
}

// The copies of a sound that are left, counted clip by clip.
spec fn left_by_clip(pool: Pool, drawn: [Int], sound: Int) -> Int {
  range_list(0, pool.clips.size).sum(at => left_of_clip(pool, drawn, sound, at))
}

proof fn copies_add_up(pool: Pool, drawn: [Int], sound: Int) {
  require 0 <= sound < weights_of(pool.clips).size
  claim left_by_clip(pool, drawn, sound)
    == weights_of(pool.clips)[sound] - sounds_of(pool, drawn).count_of(sound)

  all = range_list(0, pool.clips.size)
  if drawn.last() is some(last) {
    before = drawn[..drawn.size - 1]
    copies_add_up(pool, before, sound)
    if 0 <= last < pool.clips.size {
      sum_differs_at(
        all,
        last,
        at => left_of_clip(pool, drawn, sound, at),
        at => left_of_clip(pool, before, sound, at),
      )
    } else {
      sum_same(
        all,
        at => left_of_clip(pool, drawn, sound, at),
        at => left_of_clip(pool, before, sound, at),
      )
    }
  }
}

// A sound has a copy left just when one of its clips has.
proof fn same_copies(pool: Pool, drawn: [Int], sound: Int) {
  require 0 <= sound < weights_of(pool.clips).size
  require every at, clip in pool.clips { drawn.count_of(at) <= clip.weight }
  claim (sounds_of(pool, drawn).count_of(sound) < weights_of(pool.clips)[sound])
    == any at, clip in pool.clips { clip.sound == sound and drawn.count_of(at) < clip.weight }

  copies_add_up(pool, drawn, sound)
  prove every at, clip in pool.clips {
    if clip.sound == sound {
      left_by_clip(pool, drawn, sound) >= clip.weight - drawn.count_of(at)
    }
  } by {
    sum_without(
      range_list(0, pool.clips.size),
      at,
      other => left_of_clip(pool, drawn, sound, other),
    )
  }
}

// A unit has a copy left just when one of its clips has.
proof fn same_bag(pool: Pool, plays: [Int], unit: Int) {
  require is_well_formed(pool.clips), history.can_happen(pool, plays)
  require 0 <= unit < unit_weights_of(pool).size
  claim (copies_left(unit_weights_of(pool), pool.rule, units_of(pool, plays))[unit] > 0)
    == any clip in 0..pool.clips.size {
      unit_of(pool, clip) == unit and not history.is_used_up(pool, plays, clip)
    }

  weights_are_positive(pool)
  if pool.rule.method is not :weighted {
    drawn = plays[bag_start(history.bag_size(pool), plays.size)..]
    prove this_bag(unit_weights_of(pool), pool.rule, units_of(pool, plays)) == units_of(pool, drawn)
    if pool.rule.is_by_clip {
      prove units_of(pool, drawn) == drawn
    } else {
      prove every at, clip in pool.clips { drawn.count_of(at) <= clip.weight } by {
        never_overdrawn(pool, plays, at)
      }

      same_copies(pool, drawn, unit)
      prove units_of(pool, drawn) == sounds_of(pool, drawn)
    }
  }
}

// Under a ban of any length, a unit is allowed just when one of its clips is.
proof fn same_allowed(pool: Pool, plays: [Int], unit: Int, ban: Int) {
  require is_well_formed(pool.clips), history.can_happen(pool, plays)
  claim is_allowed(unit_weights_of(pool), pool.rule, units_of(pool, plays), unit, ban)
    == any clip in 0..pool.clips.size {
      unit_of(pool, clip) == unit and history.is_allowed(pool, plays, clip, ban)
    }

  weights = unit_weights_of(pool)
  if not 0 <= unit < weights.size { return }
  prove every clip in 0..pool.clips.size {
    if unit_of(pool, clip) == unit {
      history.is_banned(pool, plays, clip, ban)
        == is_banned(weights, pool.rule, units_of(pool, plays), unit, ban)
    }
  }

  same_bag(pool, plays, unit)
}

// So a soft ban gives way for units just when it does for clips.
pub proof fn same_need(pool: Pool, plays: [Int], ban: Int) {
  require is_well_formed(pool.clips), history.can_happen(pool, plays)
  claim leaves_nothing(unit_weights_of(pool), pool.rule, units_of(pool, plays), ban)
    == history.leaves_nothing(pool, plays, ban)

  weights = unit_weights_of(pool)
  heard = units_of(pool, plays)
  if leaves_nothing(weights, pool.rule, heard, ban) {
    prove every clip in 0..pool.clips.size { not history.is_allowed(pool, plays, clip, ban) } by {
      same_allowed(pool, plays, unit_of(pool, clip), ban)
    }
  }
}

// A unit is eligible just when one of its clips is.
pub proof fn same_choices(pool: Pool, plays: [Int], unit: Int) {
  require is_well_formed(pool.clips), history.can_happen(pool, plays)
  claim is_eligible(unit_weights_of(pool), pool.rule, units_of(pool, plays), unit)
    == any clip in 0..pool.clips.size {
      unit_of(pool, clip) == unit and history.is_eligible(pool, plays, clip)
    }

  same_allowed(pool, plays, unit, pool.rule.ban)
  if not pool.rule.is_soft { return }
  weights = unit_weights_of(pool)
  heard = units_of(pool, plays)
  prove every shorter in 0..pool.rule.ban {
    (is_allowed(weights, pool.rule, heard, unit, shorter)
        and leaves_nothing(weights, pool.rule, heard, shorter + 1))
      == any clip in 0..pool.clips.size {
        unit_of(pool, clip) == unit
          and history.is_allowed(pool, plays, clip, shorter)
          and history.leaves_nothing(pool, plays, shorter + 1)
      }
  } by {
    same_need(pool, plays, shorter + 1)
  }

  unfold is_let_through(weights, pool.rule, heard, unit)
}

// What can happen to clips can happen to their units.
pub proof fn units_follow(pool: Pool, plays: [Int]) {
  require is_well_formed(pool.clips), history.can_happen(pool, plays)
  claim can_happen(unit_weights_of(pool), pool.rule, units_of(pool, plays))

  if plays.last() is some(last) {
    before = plays[..plays.size - 1]
    units_follow(pool, before)
    same_choices(pool, before, unit_of(pool, last))
  }
}

// What can happen to units can happen to some of their clips.
proof fn clips_follow(pool: Pool, heard: [Int]) {
  require is_well_formed(pool.clips), can_happen(unit_weights_of(pool), pool.rule, heard)
  claim history.can_happen(pool, clips_for(pool, heard))
    and units_of(pool, clips_for(pool, heard)) == heard

  if heard.last() is some(last) {
    clips_follow(pool, heard[..heard.size - 1])
    same_choices(pool, clips_for(pool, heard[..heard.size - 1]), last)
  }
}

spec fn clips_for(pool: Pool, heard: [Int]) -> [Int] {
  last = heard.last() else return []
  before = clips_for(pool, heard[..heard.size - 1])
  next = range_list(0, pool.clips.size)
    .find_where(clip => unit_of(pool, clip) == last and history.is_eligible(pool, before, clip))
  before + [next else 0]
}

proof fn stuck_together(pool: Pool, plays: [Int]) {
  require is_well_formed(pool.clips), history.can_happen(pool, plays)
  claim history.gets_stuck(pool, plays)
    == gets_stuck(unit_weights_of(pool), pool.rule, units_of(pool, plays))

  units_follow(pool, plays)
  weights = unit_weights_of(pool)

  if gets_stuck(weights, pool.rule, units_of(pool, plays)) {
    prove every clip in 0..pool.clips.size { not history.is_eligible(pool, plays, clip) } by {
      same_choices(pool, plays, unit_of(pool, clip))
    }
  }
}

pub proof fn is_stuck_by(weights: [Int], rule: Rule, past: History) {
  claim if gets_stuck(weights, rule, past.plays) { can_get_stuck(weights, rule) }
}

// A pool's clips can get stuck just when its units can.
pub proof fn same_dead_ends(pool: Pool) {
  require is_well_formed(pool.clips)
  claim history.can_get_stuck(pool) == can_get_stuck(unit_weights_of(pool), pool.rule)

  weights = unit_weights_of(pool)
  prove every past: History {
    if history.gets_stuck(pool, past.plays) { can_get_stuck(weights, pool.rule) }
  } by {
    stuck_together(pool, past.plays)
  }

  prove every past: History {
    if gets_stuck(weights, pool.rule, past.plays) { history.can_get_stuck(pool) }
  } by {
    clips_follow(pool, past.plays)
  }
}
