// Finds the part of all plays that repeat, which is all that the search for recordings needs of a
// pool. For a bag that takes far less work than its whole report does.
import ./analysis
import ./fraction { Fraction, ratio }
import ./history
import ./pool { Pool }
import ./shuffle

pub fn find(pool: Pool, within: Int, max_states: Int) -> Fraction {
  proved require not history.can_get_stuck(pool)

  counted(pool, within, max_states)
    else analysis.solve(pool, within, max_states).repeats_within(within)
}

// This is none for a pool whose plays have to be followed one by one.
fn counted(pool: Pool, within: Int, max_states: Int) -> Fraction? {
  if not pool.rule.uses_bag() or pool.rule.ban > 0 { return none }

  // No gap is as long as two bags.
  weights = pool.sound_weights()
  bag_size = weights.sum()
  reach = min(within, 2 * bag_size)

  // A shuffle holds about this many words, and they count as states so that the work has a limit.
  if weights.any(copies => reach * min(reach, copies) > max_states) { return none }

  var sounds = Map<Int, Int>()
  for copies in weights { sounds.increment(copies) }
  fraction.total(sounds.map((copies, count) => {
    ratio(count, bag_size).mul(shuffle.repeats_per_bag(bag_size, copies, reach))
  }))
}
