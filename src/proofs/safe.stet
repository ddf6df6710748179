// The rules that always have something to play, however long they run.
import ../by_unit { are_positive, can_get_stuck, can_happen, copies_left, gets_stuck, this_bag }
import ../by_unit { is_eligible, leaves_nothing }
import ../history { History }
import ../pool { Rule }
import ./counting { latest, live, spare }

// Whether a unit that has a copy left can't be banned by a play from the same bag.
pub spec fn bag_never_blocks(weights: [Int], rule: Rule) -> Bool {
  rule.method is not :bag or rule.ban == 0 or every weight in weights { weight == 1 }
}

// Then it's enough to have more units than the ban covers.
pub proof fn one_unit_to_spare(weights: [Int], rule: Rule) {
  require are_positive(weights), weights.size > rule.ban, bag_never_blocks(weights, rule)
  claim not can_get_stuck(weights, rule)

  prove every past: History { not gets_stuck(weights, rule, past.plays) } by {
    if can_happen(weights, rule, past.plays) { has_a_choice(weights, rule, past.plays) }
  }
}

proof fn has_a_choice(weights: [Int], rule: Rule, heard: [Int]) {
  require are_positive(weights), weights.size > rule.ban, bag_never_blocks(weights, rule)
  require can_happen(weights, rule, heard)
  claim not gets_stuck(weights, rule, heard)

  drawn = this_bag(weights, rule, heard)
  if drawn.size <= rule.ban {
    // A unit that wasn't heard lately is neither banned nor drawn.
    prove live(weights) == weights.size
    unit = spare(weights, latest(heard, rule.ban))
    prove not drawn.has(unit)
  } else {
    // The bans from before the reshuffle have ended, so any copy in the bag will do.
    counting.bag_has_a_copy(weights, rule, heard)
    unit = spare(copies_left(weights, rule, heard), [])
    prove if rule.method is :bag and rule.ban > 0 { not drawn.has(unit) }
  }
}

// A ban of all units but one makes a fixed cycle, which empties a bag of equal weights evenly.
pub proof fn even_cycle(weights: [Int], rule: Rule) {
  require are_positive(weights), not rule.is_soft, rule.method is :bag, weights.size == rule.ban + 1
  require every weight in weights { weight == weights[0] }
  claim not can_get_stuck(weights, rule)

  prove every past: History { not gets_stuck(weights, rule, past.plays) } by {
    if can_happen(weights, rule, past.plays) { cycle_goes_on(weights, rule, past.plays) }
  }
}

proof fn cycle_goes_on(weights: [Int], rule: Rule, heard: [Int]) {
  require are_positive(weights), not rule.is_soft, rule.method is :bag, weights.size == rule.ban + 1
  require every weight in weights { weight == weights[0] }
  require can_happen(weights, rule, heard)
  claim not gets_stuck(weights, rule, heard)

  // There's one unit more than the ban covers.
  prove live(weights) == weights.size

  unit = spare(weights, latest(heard, rule.ban))
  drawn = this_bag(weights, rule, heard)

  // The one unit that isn't banned has had at most one turn in each full round of this bag.
  counting.ban_spaces_plays(weights, rule, heard, unit)
  counting.spacing_limits_count(drawn, unit, rule.ban, rule.ban)
  sum_of_equals(weights, weights[0])

  // A bag has as many rounds as each unit has copies, so this one has a copy left.
  prove weights.sum() == weights[0] * (rule.ban + 1)
  prove drawn.count_of(unit) < weights[0]
}

proof fn sum_of_equals(weights: [Int], each_weight: Int) {
  require every weight in weights { weight == each_weight }
  claim weights.sum() == each_weight * weights.size
}

// A bag is never empty and a ban of 0 bans nothing, so some ban always leaves something.
pub proof fn soft_goes_on(weights: [Int], rule: Rule) {
  require are_positive(weights), rule.is_soft
  claim not can_get_stuck(weights, rule)

  prove every past: History { not gets_stuck(weights, rule, past.plays) } by {
    if can_happen(weights, rule, past.plays) {
      counting.bag_has_a_copy(weights, rule, past.plays)
      longest_ban_will_do(weights, rule, past.plays, 0)
    }
  }
}

proof fn longest_ban_will_do(weights: [Int], rule: Rule, heard: [Int], ban: Int) {
  require rule.is_soft, 0 <= ban <= rule.ban, not leaves_nothing(weights, rule, heard, ban)
  decreases rule.ban - ban
  claim any unit in 0..weights.size { is_eligible(weights, rule, heard, unit) }

  if ban < rule.ban and not leaves_nothing(weights, rule, heard, ban + 1) {
    longest_ban_will_do(weights, rule, heard, ban + 1)
  }
}
