// The rules that can leave nothing to play. Each proof supposes that the rule always goes on, and
// steers it to where it can't, by the end of its first bag.
import ../by_unit { are_positive, can_get_stuck, can_happen, is_eligible, left_after }
import ../history { History, bag_start }
import ../pool { Rule }
import ./counting { latest, live, spare }

// A ban that can cover every unit at once.
pub proof fn ban_covers_all(weights: [Int], rule: Rule) {
  require are_positive(weights), not rule.is_soft, rule.ban >= weights.size
  claim can_get_stuck(weights, rule)

  if rule.method is :seam {
    keep_one_of_each(weights, rule, [])
  } else if not can_get_stuck(weights, rule) {
    more = played_on(weights, rule, [], weights.size + 1)
    ones = weights.map(_ => 1)
    prove every unit in 0..weights.size { more.count_of(unit) <= 1 } by {
      counting.ban_spaces_plays(weights, rule, more, unit)
    }

    prove left_after(ones, more).sum() >= 0
  }
}

// A ban of all units but one makes a fixed cycle, in which the lightest unit runs out too soon.
pub proof fn uneven_cycle(weights: [Int], rule: Rule) {
  require are_positive(weights), not rule.is_soft, rule.method is :bag, weights.size == rule.ban + 1
  require any weight in weights { weight != weights[0] }
  claim can_get_stuck(weights, rule)

  if not can_get_stuck(weights, rule) {
    light = lightest(weights)
    rounds = weights[light]
    sum_above(weights, rounds)
    play(weights, rule, [], light)
    left = left_after(weights, [light])
    copies_last(weights, rule, [light], rounds * (rule.ban + 1), rounds)
    prove capped(left, rounds) == weights.map(_ => rounds).with_item_at(light, rounds - 1)
    prove weights.map(_ => rounds).sum() == rounds * weights.size
  }
}

// With more units than that, two copies of one unit can be left until too few others remain.
pub proof fn copies_left_until_last(weights: [Int], rule: Rule, heavy: Int) {
  require are_positive(weights),
    not rule.is_soft,
    rule.method is :bag,
    1 <= rule.ban <= weights.size - 2
  require 0 <= heavy < weights.size, weights[heavy] > 1
  claim can_get_stuck(weights, rule)

  if not can_get_stuck(weights, rule) { few_are_live(weights, rule, [], heavy) }
}

spec fn is_in_first_bag(weights: [Int], rule: Rule, heard: [Int]) -> Bool {
  rule.method is not :weighted and can_happen(weights, rule, heard) and heard.size < weights.sum()
}

// In the first bag, a unit can be played if it has a copy left and wasn't heard lately.
proof fn play(weights: [Int], rule: Rule, heard: [Int], unit: Int) {
  require is_in_first_bag(weights, rule, heard), 0 <= unit < weights.size
  require left_after(weights, heard)[unit] > 0
  require rule.method is :seam or not latest(heard, rule.ban).has(unit)
  claim can_happen(weights, rule, heard + [unit])
  claim left_after(weights, heard + [unit])
    == left_after(weights, heard).with_item_at(unit, left_after(weights, heard)[unit] - 1)
}

proof fn never_overdrawn(weights: [Int], rule: Rule, heard: [Int]) {
  require are_positive(weights), rule.method is not :weighted
  require can_happen(weights, rule, heard), heard.size <= weights.sum()
  claim every copies in left_after(weights, heard) { copies >= 0 }

  if heard.size > 0 {
    never_overdrawn(weights, rule, heard[..heard.size - 1])
    prove bag_start(weights.sum(), heard.size - 1) == 0
  }
}

// Some more plays, for a rule that always goes on.
spec fn played_on(weights: [Int], rule: Rule, heard: [Int], count: Int) -> [Int] {
  opaque

  require not can_get_stuck(weights, rule), can_happen(weights, rule, heard), count >= 0
  decreases count
  claim result.size == count and can_happen(weights, rule, heard + result)

  if count == 0 { return [] }
  before = played_on(weights, rule, heard, count - 1)
  before + [next_unit(weights, rule, heard + before)]
}

spec fn next_unit(weights: [Int], rule: Rule, heard: [Int]) -> Int {
  opaque

  require not can_get_stuck(weights, rule), can_happen(weights, rule, heard)
  claim is_eligible(weights, rule, heard, result) by {
    by_unit.is_stuck_by(weights, rule, History { plays: heard })
  }

  range_list(0, weights.size).find_where(unit => is_eligible(weights, rule, heard, unit)) else 0
}

// A seam bans nothing in the first bag, so that bag can end with one copy of each unit.
proof fn keep_one_of_each(weights: [Int], rule: Rule, heard: [Int]) {
  require are_positive(weights), not rule.is_soft, rule.method is :seam, rule.ban >= weights.size
  require can_happen(weights, rule, heard),
    every copies in left_after(weights, heard) { copies > 0 }
  decreases max(weights.sum() - heard.size, 0)
  claim can_get_stuck(weights, rule)

  left = left_after(weights, heard)
  prove left.sum() > 0
  if left.find_where(copies => copies > 1) is some(unit) {
    keep_one_of_each(weights, rule, heard + [unit])
  } else {
    end_with_each(weights, rule, heard, 0)
  }
}

proof fn end_with_each(weights: [Int], rule: Rule, heard: [Int], next: Int) {
  require are_positive(weights), not rule.is_soft, rule.method is :seam, rule.ban >= weights.size
  require can_happen(weights, rule, heard), 0 <= next <= min(weights.size, heard.size)
  require heard.size - next == weights.sum() - weights.size
  require every unit in 0..next { heard[heard.size - next + unit] == unit }
  require every unit in next..weights.size { left_after(weights, heard)[unit] > 0 }
  decreases weights.size - next
  claim can_get_stuck(weights, rule)

  if next < weights.size {
    end_with_each(weights, rule, heard + [next], next + 1)
  } else {
    // The bag has just been reshuffled, and its last plays ban every unit.
    prove bag_start(weights.sum(), heard.size) == heard.size
  }
}

spec fn capped(left: [Int], most: Int) -> [Int] { left.map(copies => min(copies, most)) }

// In some rounds of `ban + 1` plays, no unit comes more than once a round. So a bag that goes on
// for `count` more plays must have that many copies, when each unit's are capped at `rounds`.
proof fn copies_last(weights: [Int], rule: Rule, heard: [Int], count: Int, rounds: Int) {
  require are_positive(weights),
    not rule.is_soft,
    rule.method is :bag,
    not can_get_stuck(weights, rule)
  require can_happen(weights, rule, heard), heard.size + count <= weights.sum()
  require 0 <= count <= rounds * (rule.ban + 1)
  claim capped(left_after(weights, heard), rounds).sum() >= count

  more = played_on(weights, rule, heard, count)
  caps = capped(left_after(weights, heard), rounds)
  never_overdrawn(weights, rule, heard + more)
  prove every unit in 0..weights.size { more.count_of(unit) <= caps[unit] } by {
    counting.ban_spaces_plays(weights, rule, heard + more, unit)
    counting.spacing_limits_count(more, unit, rule.ban, 0)
    prove left_after(weights, heard + more)[unit] >= 0
  }

  prove every unit in more { 0 <= unit < weights.size }
  prove left_after(caps, more).sum() >= 0
}

spec fn lightest(weights: [Int]) -> Int {
  require weights.size > 0
  claim 0 <= result < weights.size and every weight in weights { weights[result] <= weight }

  last = weights.size - 1
  if last == 0 { return 0 }
  before = lightest(weights[..last])
  if weights[last] < weights[before] { last } else { before }
}

proof fn sum_above(weights: [Int], least: Int) {
  require every weight in weights { weight >= least }
  claim weights.sum() >= least * weights.size + Int(weights.any(weight => weight > least))
}

// While some unit has two copies left, more than `ban` units have one.
proof fn enough_are_live(weights: [Int], rule: Rule, heard: [Int], heavy: Int) {
  require are_positive(weights),
    not rule.is_soft,
    rule.method is :bag,
    not can_get_stuck(weights, rule)
  require can_happen(weights, rule, heard), heard.size <= weights.sum()
  require 0 <= heavy < weights.size, left_after(weights, heard)[heavy] > 1
  claim live(left_after(weights, heard)) > rule.ban

  left = left_after(weights, heard)
  never_overdrawn(weights, rule, heard)
  copies_last(weights, rule, heard, min(left.sum(), rule.ban + 1), 1)
}

// But no more than `ban + 1` have. Otherwise two units are eligible, and we can either put the
// question off by a play, or use up two units and leave too few.
proof fn few_are_live(weights: [Int], rule: Rule, heard: [Int], heavy: Int) {
  require are_positive(weights),
    not rule.is_soft,
    rule.method is :bag,
    rule.ban >= 1,
    not can_get_stuck(weights, rule)
  require can_happen(weights, rule, heard), heard.size <= weights.sum()
  require 0 <= heavy < weights.size, left_after(weights, heard)[heavy] > 1
  decreases weights.sum() - heard.size
  claim live(left_after(weights, heard)) <= rule.ban + 1

  left = left_after(weights, heard)
  if live(left) <= rule.ban + 1 { return }
  never_overdrawn(weights, rule, heard)
  prove left.sum() >= live(left)
  recent = latest(heard, rule.ban)
  first = spare(left, recent + [heavy])
  play(weights, rule, heard, first)
  few_are_live(weights, rule, heard + [first], heavy)
  prove left[first] == 1 and live(left) == rule.ban + 2

  // The next unit is one that's eligible now, or else the one whose ban ends with that play.
  rest = left_after(weights, heard + [first])
  second = spare(rest, latest(heard, rule.ban - 1) + [heavy])
  prove latest(heard + [first], rule.ban) == latest(heard, rule.ban - 1) + [first]
  play(weights, rule, heard + [first], second)
  enough_are_live(weights, rule, heard + [first] + [second], heavy)
  prove left[second] > 1

  // So there are two heavy units. Whichever else is eligible, it leads to one of the same ends.
  other = spare(left, recent + [first])
  play(weights, rule, heard, other)
  kept = if other == heavy { second } else { heavy }
  few_are_live(weights, rule, heard + [other], kept)
  prove left[other] == 1
  prove not latest(heard + [first], rule.ban).has(other)
  play(weights, rule, heard + [first], other)
  enough_are_live(weights, rule, heard + [first] + [other], heavy)
}
