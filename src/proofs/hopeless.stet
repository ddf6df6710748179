// The three reasons why no number of recordings can meet a target.
import ../by_unit
import ../history { History, bag_size, bag_start, can_happen, can_repeat, is_eligible, sound_of }
import ../pool { Pool, Rule, is_well_formed, unit_weights_of, weights_of }
import ./counting
import ./doomed
import ./safe

// With two units to spare, a dead end comes from a unit's own copies, and more units can't help.
pub proof fn stays_stuck(small: Pool) {
  require is_well_formed(small.clips)
  require history.can_get_stuck(small), unit_weights_of(small).size >= small.rule.ban + 2
  claim every large: Pool {
    if has_more_units(small, large) { history.can_get_stuck(large) }
  } by {
    larger_is_stuck(small, large)
  }
}

pub spec fn has_more_units(small: Pool, large: Pool) -> Bool {
  is_well_formed(large.clips)
    and large.rule == small.rule
    and unit_weights_of(small).is_prefix_of(unit_weights_of(large))
}

proof fn larger_is_stuck(small: Pool, large: Pool) {
  require is_well_formed(small.clips), has_more_units(small, large)
  require history.can_get_stuck(small), unit_weights_of(small).size >= small.rule.ban + 2
  claim history.can_get_stuck(large)

  by_unit.weights_are_positive(large)
  by_unit.same_dead_ends(small)
  if small.rule.is_soft {
    safe.soft_goes_on(unit_weights_of(small), small.rule)
  } else if safe.bag_never_blocks(unit_weights_of(small), small.rule) {
    safe.one_unit_to_spare(unit_weights_of(small), small.rule)
  } else if unit_weights_of(small).find_where(weight => weight > 1) is some(heavy) {
    doomed.copies_left_until_last(unit_weights_of(large), large.rule, heavy)
  }
}

// A rule with no modifier and no dead end lets some clip come back as soon as its ban ends.
pub proof fn ban_runs_out(rule: Rule, within: Int) {
  require not rule.has_modifier(), within > rule.ban
  claim every pool: Pool {
    if is_well_formed(pool.clips) and pool.rule == rule {
      history.can_get_stuck(pool) or history.keeps_repeating(pool, within)
    }
  } by {
    repeats_after_ban(pool, within)
  }
}

proof fn repeats_after_ban(pool: Pool, within: Int) {
  require is_well_formed(pool.clips), not pool.rule.has_modifier(), within > pool.rule.ban
  claim history.can_get_stuck(pool) or history.keeps_repeating(pool, within)

  by_unit.weights_are_positive(pool)
  by_unit.same_dead_ends(pool)
  weights = weights_of(pool.clips)
  if pool.rule.ban >= weights.size {
    doomed.ban_covers_all(weights, pool.rule)
  } else {
    prove weights.size <= weights.sum()
    prove every past: History {
      start = bag_start(bag_size(pool), past.plays.size)
      if can_happen(pool, past.plays) and start > 0 and past.plays.size - start == pool.rule.ban {
        can_repeat(pool, past.plays, within)
      }
    } by {
      last_of_bag_comes_back(pool, past.plays)
    }

    prove history.can_repeat_at(pool, pool.rule.ban, within)
  }
}

// It's the last clip of the bag before, which has been banned ever since the reshuffle.
proof fn last_of_bag_comes_back(pool: Pool, plays: [Int]) {
  require not pool.rule.has_modifier()

  start = bag_start(bag_size(pool), plays.size)
  claim if can_happen(pool, plays) and start > 0 and plays.size - start == pool.rule.ban {
    is_eligible(pool, plays, plays[start - 1])
  }

  if not (can_happen(pool, plays) and start > 0 and plays.size - start == pool.rule.ban) { return }
  clip = plays[start - 1]

  // Its ban kept its sound out of this bag, so it has all its copies and no later ban.
  prove every at in start..plays.size { sound_of(pool, plays[at]) != sound_of(pool, clip) }
}

// Under a seam with no modifier, a sound that has two copies can come twice running in every bag.
pub proof fn seam_lets_copies_meet(rule: Rule) {
  require not rule.has_modifier(), rule.method is :seam
  claim every pool: Pool {
    if is_well_formed(pool.clips) and pool.rule == rule and has_copies_or_too_few(pool) {
      history.can_get_stuck(pool) or history.keeps_doubling(pool)
    }
  } by {
    copies_meet(pool)
  }
}

pub spec fn has_copies_or_too_few(pool: Pool) -> Bool {
  weights = weights_of(pool.clips)
  weights.size <= pool.rule.ban or any weight in weights { weight > 1 }
}

proof fn copies_meet(pool: Pool) {
  require is_well_formed(pool.clips),
    not pool.rule.has_modifier(),
    pool.rule.method is :seam,
    has_copies_or_too_few(pool)
  claim history.can_get_stuck(pool) or history.keeps_doubling(pool)

  by_unit.weights_are_positive(pool)
  by_unit.same_dead_ends(pool)
  weights = weights_of(pool.clips)
  if pool.rule.ban >= weights.size {
    doomed.ban_covers_all(weights, pool.rule)
  } else if weights.find_where(weight => weight > 1) is some(heavy) {
    prove every past: History {
      if can_happen(pool, past.plays) and history.is_first_in_bag(pool, past.plays, heavy) {
        any clip in 0..pool.clips.size {
          sound_of(pool, clip) == heavy and is_eligible(pool, past.plays, clip)
        }
      }
    } by {
      by_unit.units_follow(pool, past.plays)
      second_copy_is_free(weights, pool.rule, by_unit.units_of(pool, past.plays), heavy)
      by_unit.same_choices(pool, past.plays, heavy)
    }

    prove history.can_double(pool, heavy)
  }
}

// The first copy was past its ban and didn't empty the bag, so nothing stops the second.
proof fn second_copy_is_free(weights: [Int], rule: Rule, heard: [Int], unit: Int) {
  require by_unit.are_positive(weights), not rule.has_modifier(), rule.method is :seam
  require 0 <= unit < weights.size, weights[unit] > 1
  require by_unit.can_happen(weights, rule, heard), heard.last() == unit
  require not by_unit.this_bag(weights, rule, heard[..heard.size - 1]).has(unit)
  claim by_unit.is_eligible(weights, rule, heard, unit)

  before = heard[..heard.size - 1]
  counting.no_bag_is_overdrawn(weights, rule, before)
  left = by_unit.copies_left(weights, rule, before)
  prove left[unit] >= 2
  prove bag_start(weights.sum(), heard.size) == bag_start(weights.sum(), before.size)
}
