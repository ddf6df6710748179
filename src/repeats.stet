// Finds the part of all plays that repeat, which is all that the search for recordings needs of a
// pool. For a bag that takes far less work than its whole report does.
import ./analysis
import ./fraction { Fraction, ratio }
import ./history
import ./pool { Pool }
import ./seam { Seam }
import ./shuffle

pub fn find(pool: Pool, within: Int, max_states: Int) -> Fraction {
  proved require not history.can_get_stuck(pool)

  counted(pool, within, max_states)
    else analysis.solve(pool, within, max_states).repeats_within(within)
}

// This is none for a pool whose plays have to be followed one by one.
fn counted(pool: Pool, within: Int, max_states: Int) -> Fraction? {
  weights = pool.unit_weights()
  bag_size = weights.sum()
  ban = pool.rule.ban

  // Where no unit has a second copy, a bag's ban is only a seam. With a unit to spare, a seam never
  // gives way, so it doesn't matter whether it's soft.
  is_seam =
    pool.rule.method is :seam or (pool.rule.uses_bag() and (ban == 0 or bag_size == weights.size))
  if not is_seam or weights.size <= ban or bag_size <= 2 * ban { return none }

  // No gap is as long as two bags.
  reach = min(within, 2 * bag_size)

  // A shuffle holds about this many words, and they count as states so that the work has a limit.
  if pool.sound_weights().any(copies => reach * min(reach, copies) > max_states) { return none }

  var total = ratio(0, 1)
  for kind, sounds in analysis.units_by_sound(pool)
      .group_by(units => analysis.kind_of(units, weights)) {
    per_bag = if ban == 0 {
      shuffle.repeats_per_bag(bag_size, kind.sum(), reach)
    } else {
      (try Seam.explore(weights, sounds[0], ban, reach, max_states)).repeats_per_bag()
    }

    total = total.add(ratio(sounds.size, bag_size).mul(per_bag))
  }

  total
}
