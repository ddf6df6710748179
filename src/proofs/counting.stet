// Facts about counting plays and copies, which the proofs about dead ends share.
import ../by_unit { are_positive, can_happen, copies_left }
import ../history { bag_start_moves }
import ../pool { Rule }

// The last `count` plays, or all of them if there are fewer.
pub spec fn latest(heard: [Int], count: Int) -> [Int] {
  heard[heard.size - min(max(count, 0), heard.size)..]
}

// The number of units that have a copy left.
pub spec fn live(left: [Int]) -> Int { left.count(copies => copies > 0) }

// With more live units than excluded ones, this is a live unit that isn't excluded.
pub spec fn spare(left: [Int], excluded: [Int]) -> Int {
  opaque

  require live(left) > excluded.size
  decreases excluded.size
  claim 0 <= result < left.size and left[result] > 0 and not excluded.has(result)

  last = excluded.last() else return left.find_where(copies => copies > 0) else 0
  others = if 0 <= last < left.size { left.with_item_at(last, 0) } else { left }
  spare(others, excluded[..excluded.size - 1])
}

// A bag is never empty.
pub proof fn bag_has_a_copy(weights: [Int], rule: Rule, heard: [Int]) {
  require are_positive(weights), can_happen(weights, rule, heard)
  claim copies_left(weights, rule, heard).sum() > 0
  claim live(copies_left(weights, rule, heard)) > 0

  prove weights.sum() > 0

  bag_start_moves(weights.sum(), heard.size)
}

// No unit is drawn more often than it has copies, in any bag.
pub proof fn no_bag_is_overdrawn(weights: [Int], rule: Rule, heard: [Int]) {
  require are_positive(weights), can_happen(weights, rule, heard)
  claim every copies in copies_left(weights, rule, heard) { copies >= 0 }

  if heard.size > 0 { no_bag_is_overdrawn(weights, rule, heard[..heard.size - 1]) }
}

// Whether this unit never comes twice within `ban` plays.
pub spec fn is_spaced(heard: [Int], unit: Int, ban: Int) -> Bool {
  every later in 0..heard.size {
    every earlier in 0..later {
      if heard[earlier] == unit and heard[later] == unit { later - earlier > ban }
    }
  }
}

pub proof fn ban_spaces_plays(weights: [Int], rule: Rule, heard: [Int], unit: Int) {
  require rule.method is not :seam, not rule.is_soft, can_happen(weights, rule, heard)
  claim is_spaced(heard, unit, rule.ban)

  if heard.size > 0 {
    ban_spaces_plays(weights, rule, heard[..heard.size - 1], unit)
  }
}

// Each hearing of a spaced unit takes up `ban + 1` plays. The last may overhang the end, by less
// if it's known not to be among the final `quiet` plays.
pub proof fn spacing_limits_count(heard: [Int], unit: Int, ban: Int, quiet: Int) {
  require is_spaced(heard, unit, ban), 0 <= quiet <= ban
  require every at in 0..heard.size { heard.size - at > quiet or heard[at] != unit }
  claim heard.count_of(unit) * (ban + 1) <= heard.size + ban - quiet

  if heard.last() is some(last) {
    before = heard[..heard.size - 1]
    spacing_limits_count(before, unit, ban, if last == unit { ban } else { max(quiet - 1, 0) })
  }
}
