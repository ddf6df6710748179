fn share_of_first(weights: [Int], rule: Rule) -> Text {
  explored = Chain.explore(weights, [0], rule, 1000)
  explored.step(solve(explored, rule, weights), move => move.is_heard).total().exact()
}

expect share_of_first([3, 2, 1], Rule { method: :weighted }) == "1/2"

test "a ban flattens the weights" {
  // With a ban of one, shares go as weight times the rest: 9, 8 and 5.
  expect share_of_first([3, 2, 1], Rule { method: :weighted, ban: 1 }) == "9/22"
  expect share_of_first([3, 2, 1], Rule { method: :weighted, ban: 2 }) == "1/3"
}

test "a bag keeps the weights, whatever happens at the seam" {
  expect share_of_first([3, 2, 1], Rule { method: :seam, ban: each(0, 1, 2) }) == "1/2"
  expect share_of_first([1, 1, 1, 1], Rule { method: :bag, ban: each(0..4) }) == "1/4"
}

test "the check refuses a spread that a play changes, or that doesn't total one" {
  rule = Rule { method: :weighted, ban: 1 }
  explored = Chain.explore([3, 2, 1], [0], rule, 1000)
  right = solve(explored, rule, [3, 2, 1])
  even = Spread.in_proportion(Map.of_pairs(right.parts.map((state, _) => (state, nat(1)))))
  expect not is_steady(explored, even)
  expect not is_steady(explored, Spread.certain(0))
  expect not is_steady(explored, Spread { ..right, whole: right.whole.mul(nat(2)) })
}

// The long-run chance that the followed sound is played, at each of a bag's turns.
fn heard_by_turn(explored: Chain, rule: Rule, weights: [Int]) -> List<fraction.Fraction> {
  long_run = solve(explored, rule, weights)
  explored.by_turn().map(states => {
    parts = states.filter_map(state => long_run.parts.get(state).map(part => (state, copy part)))
    explored.step(Spread.in_proportion(Map.of_pairs(parts)), move => move.is_heard).total()
  })
}

test "leaping over the middle of a bag changes nothing at its ends" {
  weights = [each(1, 2, 4), 3, 2, 2, 1]
  rule = Rule { method: :seam, ban: each(1, 2, 3) }
  leaping = Chain.explore_seam(weights, [0], rule.ban, 10_000) else panic("too many leaps")
  short = heard_by_turn(leaping, rule, weights)
  full = heard_by_turn(Chain.explore(weights, [0], rule, 10_000), rule, weights)
  expect short.size == 2 * rule.ban + 1
  expect short.first_items(rule.ban) == full.first_items(rule.ban)
  expect short.last_items(rule.ban) == full.last_items(rule.ban)
}
