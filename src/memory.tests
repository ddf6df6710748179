// Plays the units at these positions, and returns each unit's tickets for the next play.
fn tickets_after(weights: [Int], rule: Rule, plays: [Size]) -> List<Int> {
  var memory = Memory.start(weights, at => Size(at))
  for play in plays {
    group = memory.groups.find_where(group => group.unit.tag == play) else panic("a unit is lost")
    memory = memory.after(rule, group)
  }

  var tickets = List.filled(weights.size, 0)
  for choice in memory.choices(rule) {
    tickets[memory.groups[choice.group].unit.tag else panic("a tag is lost")] = choice.tickets
  }

  tickets
}

test "a ban lasts for exactly its number of plays" {
  rule = Rule { method: :weighted, ban: 2 }
  expect tickets_after([3, 1, 2, 5], rule, [0]) == [0, 1, 2, 5]
  expect tickets_after([3, 1, 2, 5], rule, [0, 1]) == [0, 0, 2, 5]
  expect tickets_after([3, 1, 2, 5], rule, [0, 1, 2]) == [3, 0, 0, 5]
}

test "a bag is refilled once it's empty" {
  rule = Rule { method: :bag }
  expect tickets_after([2, 1], rule, [0]) == [1, 1]
  expect tickets_after([2, 1], rule, [0, 0]) == [0, 1]
  expect tickets_after([2, 1], rule, [0, 0, 1]) == [2, 1]
}

test "a bag's ban holds inside a bag and across the seam" {
  rule = Rule { method: :bag, ban: 1 }
  expect tickets_after([2, 1], rule, [0]) == [0, 1]
  expect tickets_after([2, 1], rule, [0, 1, 0]) == [0, 1]
}

test "a seam rule only bans what was heard before the reshuffle" {
  rule = Rule { method: :seam, ban: 2 }
  expect tickets_after([2, 1, 1], rule, [1, 2, 0]) == [1, 0, 0]
  expect tickets_after([2, 1, 1], rule, [0, 0, 1, 2]) == [2, 0, 0]
  expect tickets_after([2, 1, 1], rule, [0, 0, 1, 2, 0]) == [1, 1, 0]
}

test "a soft ban gives way to the unit that was heard longest ago, for one pick" {
  rule = Rule { method: :bag, ban: 2, is_soft: true }
  expect tickets_after([3, 2, 1], rule, [2, 0, 1]) == [2, 0, 0]
  expect tickets_after([3, 2, 1], rule, [2, 0, 1, 0]) == [0, 1, 0]
}

test "a soft ban never refills the bag early" {
  expect tickets_after([3, 1], Rule { method: :bag, ban: 1, is_soft: true }, [1, 0]) == [2, 0]
}

test "a seam that gives way to one copy has to give way again for the next" {
  rule = Rule { method: :seam, ban: 4, is_soft: true }
  var memory = Memory.start([3], _ => none), slacks = List<Int>()
  for _ in 0..7 {
    slacks.push(memory.slack(rule))
    memory = memory.after(rule, 0)
  }

  expect slacks == [0, 0, 0, 4, 3, 2, 4]
}

test "units of one weight are counted together" {
  rule = Rule { method: :bag, ban: 1 }
  start = Memory.start([1, 1, 1, 1], _ => none)
  expect start.choices(rule) == [Choice { group: 0, tickets: 4 }]
  expect start.after(rule, 0).choices(rule) == [Choice { group: 0, tickets: 3 }]
  expect start.drawn() == 0 and start.after(rule, 0).drawn() == 1
}

test "a bag can come down to any of its copies" {
  // Of the 10 pairs, 2 are one unit's, 4 have a copy of both heavy units, and 4 the light one.
  ends = Memory.start([2, 2, 1], _ => none).down_to(2)
  described = ends.map((end, ways) => {
    "{end.groups.map(group => "{group.count} with {group.unit.left}").join(", ")}: {ways}"
  })

  expect described.sorted() == [
    "1 with 1, 1 with 0, 1 with 1: 4",
    "1 with 2, 1 with 0, 1 with 0: 2",
    "2 with 1, 1 with 0: 4",
  ]
}
