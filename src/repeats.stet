// Finds the part of all plays that repeat, which is all that the search for recordings needs of a
// pool. For a bag that takes far less work than its whole report does.
import ./analysis
import ./fraction { Fraction, ratio }
import ./history
import ./kinds { Kinds }
import ./pool { Pool }
import ./seam { Seam, TooManyLeaps }
import ./shuffle

// The figure is `at_least`, and under a seam a little more, which is slow to find.
pub type Repeats { pub readonly at_least: Fraction, seams: List<ScaledSeam> = [] }

// `scale` is the number of sounds like this one, over the size of the bag.
data ScaledSeam { seam: Seam, scale: Fraction }

pub fn Repeats.exactly(self) -> Fraction {
  claim @at_least.top.value() * result.bottom.value()
    <= result.top.value() * @at_least.bottom.value()

  @at_least.add(fraction.total(@seams.map(scaled => scaled.scale.mul(scaled.seam.rest_per_bag()))))
}

pub fn find(pool: Pool, within: Int, max_states: Int) -> Repeats {
  proved require not history.can_get_stuck(pool)

  counted(pool, within, max_states)
    else Repeats { at_least: analysis.solve(pool, within, max_states).repeats_within(within) }
}

// This is none for a pool whose plays have to be followed one by one.
fn counted(pool: Pool, within: Int, max_states: Int) -> Repeats? {
  weights = pool.unit_weights()
  bag_size = weights.sum()
  ban = pool.rule.ban

  // Where no unit has a second copy, a bag's ban is only a seam. With a unit to spare, a seam never
  // gives way, so it doesn't matter whether it's soft.
  is_seam =
    pool.rule.method is :seam or (pool.rule.uses_bag() and (ban == 0 or bag_size == weights.size))
  if not is_seam or weights.size <= ban or bag_size <= 2 * ban { return none }

  // No gap is as long as two bags.
  reach = min(within, 2 * bag_size)

  // A shuffle holds about this many words, and they count as states so that the work has a limit.
  if pool.sound_weights().any(copies => reach * min(reach, copies) > max_states) { return none }

  var at_least = ratio(0, 1), seams = List<ScaledSeam>()
  for kind in Kinds.of(pool).all {
    scale = ratio(kind.count, bag_size)
    if ban == 0 {
      at_least = at_least.add(scale.mul(shuffle.repeats_per_bag(bag_size, kind.weight, reach)))
    } else {
      seam = Seam.explore(weights, kind.units, ban, reach, max_states) catch TooManyLeaps(_) {
        return none
      }

      at_least = at_least.add(scale.mul(seam.least_per_bag()))
      seams.push(ScaledSeam { seam, scale })
    }
  }

  Repeats { at_least, seams }
}
