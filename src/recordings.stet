// Finds the fewest new recordings that meet a repetition target.
import ./dead_end
import ./fraction { Fraction }
import ./history
import ./memory { TooManyStates }
import ./pool { Clip, Pool, SetSize, Target, Weight, is_well_formed, unit_weights_of, weights_of }
import ./proofs/hopeless
import ./repeats { Repeats }

// How far to search before giving up.
pub data Effort { max_states: Int, max_added: Int }

// All that's found for a target. Each recording has this `weight`, and `effort` was the limit.
pub data Advice { fewest: Fewest, sets: Sets?, weight: Weight, effort: Effort }

pub type Fewest =
  | add(Int, Fraction)    // This many are the fewest, and this part of all plays then repeat.
  | ban_too_short         // No number will do: the target is 0% for longer than the ban lasts.
  | copies_repeat         // No number will do: the target is 0%, and `bag seam` has copies to draw.
  | always_stuck          // No number will do: each misses the target or has a dead end.
  | none_up_to(Int)       // No number up to this will do, and a 0% target looks no further.
  | over_max_added        // No number up to `max_added` will do.
  | over_max_states(Int)  // Fewer than this won't do, and this many couldn't be solved.

// The fewest recordings, rounded up to `count` recordings in whole sets of `size`.
pub data Sets { size: SetSize, count: Int, outcome: SetsOutcome }

// More isn't always better, so whole sets can fail where fewer recordings would do.
pub type SetsOutcome =
  | meets(Fraction)   // This part of all plays then repeat.
  | misses(Fraction)  // The same, but it's over the target.
  | dead_end
  | over_max_added
  | over_max_states

// What comes of adding some number of recordings.
type Trial = repeats(Repeats) | dead_end | over_max_states

// Finds the fewest recordings, and rounds them up if the target asks for sets.
pub fn advise(pool: Pool, target: Target, effort: Effort) -> Advice {
  proved require is_well_formed(pool.clips)
  claim result.fewest == fewest(pool, target, effort)
  claim result.weight == added_weight(pool, target) and result.effort == effort
  claim (result.sets is not none)
    == (target.set_size is not none and result.fewest is :add(needed, _) and needed > 0)

  // It's the fewest whole sets that hold the advised number.
  claim if result.sets is some(sets) and result.fewest is :add(needed, _) {
    target.set_size == sets.size
      and sets.count % sets.size == 0
      and needed <= sets.count < needed + sets.size
  }

  // What it says of them is true of the pool with just that many more.
  claim if result.sets is some(sets) {
    if sets.count > effort.max_added {
      sets.outcome is :over_max_added
    } else {
      trial = try_adding(pool, target, sets.count, effort)
      match sets.outcome {
        :meets(chance) => comes_to(trial, chance) and not is_over(chance, target)
        :misses(chance) => comes_to(trial, chance) and is_over(chance, target)
        :dead_end => trial is :dead_end
        :over_max_states => trial is :over_max_states
        :over_max_added => false
      }
    }
  }

  // Sets that I'm told to buy never leave the game stuck, and I never buy a set too many.
  claim if result.sets is some(sets) and sets.outcome is :meets(_) {
    not history.can_get_stuck(with_added(pool, target, sets.count))
      and every fewer in 0..=sets.count - sets.size {
        is_miss(try_adding(pool, target, fewer, effort), target)
      }
  }

  found = fewest(pool, target, effort)
  var sets: Sets? = none
  if target.set_size is some(size) and found is :add(needed, chance) and needed > 0 {
    count = needed.round_up(size)
    outcome = if count == needed { :meets(chance) } else { try_sets(pool, target, count, effort) }
    sets = Sets { size, count, outcome }
  }

  Advice { fewest: found, sets, weight: added_weight(pool, target), effort }
}

// Whether a limit stopped the search, or the trial of whole sets.
pub fn Advice.gave_up(self) -> Bool {
  @fewest is :over_max_added | :over_max_states(_)
    or @sets?.outcome is some(:over_max_added | :over_max_states)
}

// Every number is tried in turn, since more isn't always better. One more recording can give a bag
// a dead end, and a heavy one can repeat more than the clips that it joins.
fn fewest(pool: Pool, target: Target, effort: Effort) -> Fewest {
  proved require is_well_formed(pool.clips)
  claim if result is :add(count, chance) {
    comes_to(try_adding(pool, target, count, effort), chance)
      and not is_over(chance, target)
      and not history.can_get_stuck(with_added(pool, target, count))
      and 0 <= count <= effort.max_added
  }

  claim if result is :add(count, _) | :over_max_states(count) {
    every fewer in 0..count { is_miss(try_adding(pool, target, fewer, effort), target) }
  }

  claim if result is :over_max_added {
    every count in 0..=effort.max_added { is_miss(try_adding(pool, target, count, effort), target) }
  }

  claim if result is :none_up_to(most) {
    most == pool.rule.ban + 1
      and most <= effort.max_added
      and every count in 0..=most { is_miss(try_adding(pool, target, count, effort), target) }
  }

  // When it says that no number will do, none will, however large.
  claim if result is :always_stuck {
    every count: Size {
      if try_adding(pool, target, count, effort) returns trial { is_miss(trial, target) }
    }
  }

  claim if result is :ban_too_short {
    target.limit.top.value() == 0 and every count: Size {
      if with_added(pool, target, count) returns larger {
        history.can_get_stuck(larger) or history.keeps_repeating(larger, target.within)
      }
    }
  }

  claim if result is :copies_repeat {
    target.limit.top.value() == 0 and target.within > 0 and every count: Size {
      if with_added(pool, target, count) returns larger {
        history.can_get_stuck(larger) or history.keeps_doubling(larger)
      }
    }
  }

  // It only stops short for the reason that it gives.
  claim (result is :ban_too_short)
    == (target.limit.is_zero() and target.within > pool.rule.ban and not pool.rule.has_modifier())
  claim if result is :over_max_states(count) {
    try_adding(pool, target, count, effort) is :over_max_states
  }

  // A 0% target is searched to one past the ban just when the rule has a modifier.
  claim if target.limit.is_zero() and pool.rule.has_modifier() {
    match result {
      :add(count, _) | :over_max_states(count) => count <= pool.rule.ban + 1
      :over_max_added => effort.max_added <= pool.rule.ban
      :none_up_to(_) => true
      :ban_too_short | :copies_repeat | :always_stuck => false
    }
  } else {
    result is not :none_up_to(_)
  }

  if not target.limit.is_zero() { return full_search(pool, target, effort) }

  // The reasons that rule out 0% don't hold with a modifier, so a short search takes their place.
  if pool.rule.has_modifier() { return short_search(pool, target, effort) }

  // Some sound can come back as soon as its ban ends. In a bag, the last one can.
  if target.within > pool.rule.ban {
    proof hopeless.ban_runs_out(pool.rule, target.within)
    return :ban_too_short
  }

  // A seam bans nothing that was drawn from this bag, so two copies can be drawn in a row.
  if target.within > 0 and pool.rule.method is :seam and must_have_copies(pool, target) {
    proof hopeless.seam_lets_copies_meet(pool.rule)
    return :copies_repeat
  }

  full_search(pool, target, effort)
}

// Whether some unit has a second copy, counting any recordings that it takes to avoid a dead end.
fn must_have_copies(pool: Pool, target: Target) -> Bool {
  weights = pool.unit_weights()
  needs_recordings = weights.size <= pool.rule.ban
  weights.any(weight => weight > 1) or (needs_recordings and added_weight(pool, target) > 1)
}

// Tries each number up to `max_added`, unless it reaches a dead end that no more will cure.
fn full_search(pool: Pool, target: Target, effort: Effort) -> Fewest {
  proved require is_well_formed(pool.clips)

  units = pool.unit_weights().size
  for count in 0..effort.max_added + 1 {
    trial = try_adding(pool, target, count, effort)
    if trial.ends_search(target, count) is some(answer) { return answer }

    // With units to spare, the only dead end is under `bag ban`, where the copies of one unit are
    // left until last. Other recordings can always be played before them, so none will help.
    if trial is :dead_end and units + count >= pool.rule.ban + 2 {
      proof hopeless.stays_stuck(with_added(pool, target, count))
      return :always_stuck
    }
  }

  :over_max_added
}

// Tries each number up to one past the ban.
fn short_search(pool: Pool, target: Target, effort: Effort) -> Fewest {
  proved require is_well_formed(pool.clips)

  most = pool.rule.ban + 1
  for count in 0..min(most, effort.max_added) + 1 {
    trial = try_adding(pool, target, count, effort)
    if trial.ends_search(target, count) is some(answer) { return answer }
  }

  if most <= effort.max_added { :none_up_to(most) } else { :over_max_added }
}

// The answer if every number below `count` has missed, or none if this one misses too.
fn Trial.ends_search(self, target: Target, count: Int) -> Fewest? {
  match self {
    :repeats(found) => {
      // Most numbers clearly miss, and so never need their exact figure.
      if not found.at_least.is_at_most(target.limit) { return none }
      chance = found.exactly()
      if chance.is_at_most(target.limit) { :add(count, chance) } else { none }
    }

    :dead_end => none
    :over_max_states => :over_max_states(count)
  }
}

// What comes of adding this many recordings, once they've been rounded up to whole sets.
fn try_sets(pool: Pool, target: Target, count: Int, effort: Effort) -> SetsOutcome {
  proved require is_well_formed(pool.clips), count >= 0

  if count > effort.max_added { return :over_max_added }
  match try_adding(pool, target, count, effort) {
    :repeats(found) => {
      chance = found.exactly()
      if chance.is_at_most(target.limit) { :meets(chance) } else { :misses(chance) }
    }

    :dead_end => :dead_end
    :over_max_states => :over_max_states
  }
}

spec fn is_over(chance: Fraction, target: Target) -> Bool {
  chance.top.value() * target.limit.bottom.value()
    > target.limit.top.value() * chance.bottom.value()
}

spec fn is_miss(trial: Trial, target: Target) -> Bool {
  trial is :dead_end
    or (trial is :repeats(found) and if found.exactly() returns chance { is_over(chance, target) })
}

spec fn comes_to(trial: Trial, chance: Fraction) -> Bool {
  trial is :repeats(found) and found.exactly() == chance
}

fn try_adding(pool: Pool, target: Target, count: Int, effort: Effort) -> Trial {
  proved require is_well_formed(pool.clips), count >= 0
  claim (result is :dead_end) == history.can_get_stuck(with_added(pool, target, count))
  claim if result is :repeats(found) {
    identical(
      found,
      repeats.find(with_added(pool, target, count), target.within, effort.max_states),
    )
  }

  larger = with_added(pool, target, count)
  if dead_end.exists(larger) { return :dead_end }
  found = repeats.find(larger, target.within, effort.max_states) catch TooManyStates(_) {
    return :over_max_states
  }

  :repeats(found)
}

fn added_weight(pool: Pool, target: Target) -> Weight {
  claim if target.weight is some(weight) {
    result == weight
  } else {
    (any clip in pool.clips { clip.weight == result })
      and every clip in pool.clips { result <= clip.weight }
  }

  target.weight else pool.clips.map(clip => clip.weight).min() else panic("a pool has no clips")
}

fn with_added(pool: Pool, target: Target, count: Int) -> Pool {
  proved require is_well_formed(pool.clips), count >= 0

  // It's the same pool, with just that many more clips.
  claim result.rule == pool.rule and result.clips.size == pool.clips.size + count
  claim pool.clips.is_prefix_of(result.clips)

  // Each has the weight that's advised, and is unlike every other clip, old or new.
  claim every new in pool.clips.size..result.clips.size {
    result.clips[new].weight == added_weight(pool, target) and every other, clip in result.clips {
      other == new or clip.sound != result.clips[new].sound
    }
  }

  claim is_well_formed(result.clips)
  claim weights_of(result.clips)
    == weights_of(pool.clips) + result.clips[pool.clips.size..].map(clip => Int(clip.weight))
  claim unit_weights_of(result)
    == unit_weights_of(pool) + result.clips[pool.clips.size..].map(clip => Int(clip.weight))

  sounds = pool.sound_weights().size
  weight = added_weight(pool, target)
  added = List.filled_by(count, at => Clip { name: "new", weight, sound: sounds + at })
  proof new_sounds(pool.clips, added)
  Pool { ..pool, clips: pool.clips + added }
}

proof fn new_sounds(clips: [Clip], added: [Clip]) {
  require is_well_formed(clips),
    every at, clip in added { clip.sound == weights_of(clips).size + at }
  claim is_well_formed(clips + added)
  claim weights_of(clips + added) == weights_of(clips) + added.map(clip => Int(clip.weight))

  if added.last() is some(last) {
    new_sounds(clips, added[..added.size - 1])
    prove clips + added == clips + added[..added.size - 1] + [last]
  }
}
