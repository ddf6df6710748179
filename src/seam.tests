import ./chain { Spread }

// The long-run chance of taking an edge that plays the followed sound, at each of a bag's turns.
fn heard_by_turn<E: Edge>(explored: Chain<E>, is_heard: fn(E) -> Bool) -> List<Fraction> {
  long_run = steady.for_bag(explored)
  explored.by_turn().map(states => {
    parts = states.filter_map(state => long_run.parts.get(state).map(part => (state, copy part)))
    explored.step(Spread.in_proportion(Map.of_pairs(parts)), is_heard).total()
  })
}

test "leaping over the middle of a bag changes nothing at its ends" {
  weights = [each(1, 2, 4), 3, 2, 2, 1]
  rule = Rule { method: :seam, ban: each(1, 2, 3) }
  ends = explore_ends(weights, [0], rule.ban, 10_000)
  short = heard_by_turn(ends, stride => stride is :move(move) and move.is_heard)
  full = heard_by_turn(chain.play_by_play(weights, [0], rule, 10_000), move => move.is_heard)
  expect short.size == 2 * rule.ban + 1
  expect short.first_items(rule.ban) == full.first_items(rule.ban)
  expect short.last_items(rule.ban) == full.last_items(rule.ban)
}
