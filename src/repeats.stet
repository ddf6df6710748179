// Finds the part of all plays that repeat, which is all that the search for recordings needs of a
// pool. For a bag that takes far less work than its whole report does.
import ./analysis
import ./fraction { Fraction, ratio }
import ./history
import ./kinds { Kinds }
import ./pool { Plays, Pool }
import ./seam { Seam, TooManyLeaps }
import ./shuffle

// The figure is `at_least`, and under a seam a little more, which is slow to find.
pub type Repeats { pub readonly at_least: Fraction, seams: List<ScaledSeam> = [] }

// `scale` is the number of sounds of this kind, over the size of the bag.
data ScaledSeam { seam: Seam, scale: Fraction }

pub fn Repeats.exactly(self) -> Fraction {
  claim @at_least.top.value() * result.bottom.value()
    <= result.top.value() * @at_least.bottom.value()

  @at_least.add(fraction.total(@seams.map(scaled => scaled.scale.mul(scaled.seam.rest_per_bag()))))
}

pub fn find(pool: Pool, within: Int, max_states: Int) -> Repeats {
  proved require not history.can_get_stuck(pool)

  if not has_shuffled_middle(pool) { return solved_in_full(pool, within, max_states) }

  // Only counting needs shuffles and leaps, so a pool with too many may still be solved in full.
  // `TooManyStates` isn't caught, since solving in full has all of counting's states and more.
  kinds = Kinds.of(pool)
  if not shuffles_fit(kinds, within, max_states) { return solved_in_full(pool, within, max_states) }
  counted(kinds, pool.rule.ban, within, max_states) catch TooManyLeaps(_) {
    solved_in_full(pool, within, max_states)
  }
}

fn solved_in_full(pool: Pool, within: Int, max_states: Int) -> Repeats {
  proved require not history.can_get_stuck(pool)

  Repeats { at_least: analysis.solve(pool, within, max_states).repeats_within(within) }
}

// Whether each bag has plays between its first `ban` and its last `ban`, which come in random
// order.
fn has_shuffled_middle(pool: Pool) -> Bool {
  if not pool.rule.uses_bag() { return false }

  weights = pool.unit_weights()
  bag_size = weights.sum()
  ban = pool.rule.ban
  has_copies = bag_size > weights.size
  bans_nothing_inside_a_bag = pool.rule.method is :seam or ban == 0 or not has_copies

  // With a unit to spare, the ban never gives way, so it doesn't matter whether it's soft.
  bans_nothing_inside_a_bag and weights.size > ban and bag_size > 2 * ban
}

// A shuffle holds about this many words, and they count as states so that the work has a limit.
fn shuffles_fit(kinds: Kinds, within: Int, max_states: Int) -> Bool {
  horizon = horizon_for(within, kinds.unit_weights.sum())
  kinds.list.all(kind => horizon * min(horizon, kind.weight) <= max_states)
}

// No gap is as long as two bags, so a longer `within` counts the same repeats.
fn horizon_for(within: Int, bag_size: Int) -> Int { min(within, 2 * bag_size) }

// The bag has to have a shuffled middle.
fn counted(kinds: Kinds, ban: Plays, within: Int, max_states: Int) -> Repeats {
  weights = kinds.unit_weights
  bag_size = weights.sum()
  horizon = horizon_for(within, bag_size)
  var at_least = ratio(0, 1), seams = List<ScaledSeam>()
  for kind in kinds.list {
    scale = ratio(kind.count, bag_size)
    if ban == 0 {
      at_least = at_least.add(scale.mul(shuffle.repeats_per_bag(bag_size, kind.weight, horizon)))
    } else {
      seam = Seam.explore(weights, kind.units, ban, horizon, max_states)
      at_least = at_least.add(scale.mul(seam.least_per_bag()))
      seams.push(ScaledSeam { seam, scale })
    }
  }

  Repeats { at_least, seams }
}
