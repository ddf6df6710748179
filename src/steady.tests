fn share_of_first(weights: [Int], rule: Rule) -> Text {
  explored = chain.play_by_play(weights, [0], rule, 1000)
  explored.step(solve(explored, rule, weights), move => move.is_heard).total().exact()
}

expect share_of_first([3, 2, 1], Rule { method: :weighted }) == "1/2"

test "a ban flattens the weights" {
  // With a ban of one, shares go as weight times the rest: 9, 8 and 5.
  expect share_of_first([3, 2, 1], Rule { method: :weighted, ban: 1 }) == "9/22"
  expect share_of_first([3, 2, 1], Rule { method: :weighted, ban: 2 }) == "1/3"
}

test "a bag keeps the weights, whatever happens at the seam" {
  expect share_of_first([3, 2, 1], Rule { method: :seam, ban: each(0, 1, 2) }) == "1/2"
  expect share_of_first([1, 1, 1, 1], Rule { method: :bag, ban: each(0..4) }) == "1/4"
}

test "the check refuses a spread that a play changes, or that doesn't total one" {
  rule = Rule { method: :weighted, ban: 1 }
  explored = chain.play_by_play([3, 2, 1], [0], rule, 1000)
  right = solve(explored, rule, [3, 2, 1])
  even = Spread.in_proportion(Map.of_pairs(right.parts.map((state, _) => (state, nat(1)))))
  expect not is_steady(explored, even)
  expect not is_steady(explored, Spread.certain(0))
  expect not is_steady(explored, Spread { ..right, whole: right.whole.mul(nat(2)) })
}
