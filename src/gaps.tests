// The first sound's shortest, average and longest gap, and its chance of a gap up to 1, 2 and so
// on.
fn summary(weights: [Int], rule: Rule, horizon: Int) -> Text {
  gaps = solve(weights, [0], rule, horizon, 1000)
  longest = gaps.longest.map(plays => "{plays}") else "any"
  chances = List.filled_by(horizon, at => gaps.within(at + 1).exact()).join(" ")
  "{gaps.shortest}, {gaps.average().exact()}, {longest}: {chances}"
}

test "weighted picks have geometric gaps" {
  expect summary([1, 1, 1], Rule { method: :weighted }, 3) == "1, 3, any: 1/3 5/9 19/27"
  expect summary([1, 1, 1], Rule { method: :weighted, ban: 1 }, 3) == "2, 3, any: 0 1/2 3/4"
}

test "a plain bag's gaps make a triangle, which starts at the seam" {
  expect summary([1, 1, 1], Rule { method: :bag }, 6) == "1, 3, 5: 1/9 1/3 2/3 8/9 1 1"
}

test "a ban at the seam removes the shortest gap" {
  // Last in a bag, it's second or third in the next. Otherwise it's first half of the time.
  expect summary([1, 1, 1], Rule { method: each(:bag, :seam), ban: 1 }, 5)
    == "2, 3, 5: 0 1/3 3/4 11/12 1"
}

test "a ban of all sounds but one makes a fixed cycle" {
  expect summary([5, 2, 1], Rule { method: :weighted, ban: 2 }, 3) == "3, 3, 3: 0 0 1"
  expect summary([1, 1, 1], Rule { method: :bag, ban: 2 }, 3) == "3, 3, 3: 0 0 1"
}

test "a sound on its own always repeats" {
  expect summary([2], Rule { method: each(:weighted, :bag) }, 2) == "1, 1, 1: 1 1"
}
