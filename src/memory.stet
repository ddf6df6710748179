// What a rule remembers between two plays.
//
// A rule can't tell two units of one weight apart, so a Memory only counts how many units are in
// each condition. That makes a bag of 20 equal clips 20 states and not a million, and loses
// nothing. To keep track of a unit, give it a tag.
part proofs/memory

import big { Nat }
import ./conditions { Condition, Run }
import ./fraction { binomial, nat }
import ./pool { Rule }

// The two bans are narrow because a search holds millions of these.
pub data Unit {
  weight: Int,
  left: Int,      // Its copies in the bag. With no bag, this stays equal to `weight`.
  wait: i32 = 0,  // The plays until its ban ends.
  owed: i32 = 0,  // Once it's drawn under a seam, what's left of its ban from the bag before.
  tag: Size? = none,
}

pub data Group { unit: Unit, count: Int }

// The groups are in a fixed order, heaviest first, so that equal memories are `==`.
pub type Memory { pub readonly groups: List<Group> }
  claim every group in @groups { group.count > 0 }
  claim every later in 0..@groups.size {
    every earlier in 0..later { @groups[earlier].unit != @groups[later].unit }
  }

pub spec fn Unit.condition(self) -> Condition {
  Condition { weight: @weight, left: @left, wait: @wait, owed: @owed, tag: @tag }
}

// The number of units that these groups have in one condition.
pub spec fn tally(groups: [Group], condition: Condition) -> Int {
  groups.sum(group => if group.unit.condition() == condition { group.count } else { 0 })
}

// Whether this is the memory after a run of plays: it has as many units in each condition.
pub spec fn Memory.stands_for(self, run: Run) -> Bool {
  opaque
  run.can_happen() and every condition: Condition {
    tally(@groups, condition) == run.conditions().count_of(condition)
  }
}

// Whether a unit of the run is one of those in this group.
pub spec fn Memory.has_in(self, group: Int, run: Run, unit: Int) -> Bool {
  0 <= group < @groups.size
    and 0 <= unit < run.weights.size
    and run.conditions()[unit] == @groups[group].unit.condition()
}

// The odds that the next play of a run is from this group, read from the history.
pub spec fn Memory.tickets_of(self, group: Int, run: Run) -> Int {
  opaque
  range_list(0, run.weights.size)
    .sum(unit => if @has_in(group, run, unit) { run.tickets(unit) } else { 0 })
}

// A way to go on: playing any unit of a group. Its chance is in proportion to its tickets.
pub data Choice { group: Size, tickets: Int }

// The memory before the first play. `tag_of` is given each unit's position in `weights`.
pub fn Memory.start(weights: [Int], tag_of: fn(Int) -> Size?) -> Memory {
  claim every run: Run {
    if run.can_happen()
        and run.heard.is_empty()
        and run.weights == weights
        and every at in 0..weights.size { run.tag(at) == tag_of(at) } {
      result.stands_for(run)
    }
  }

  groups = List.filled_by(weights.size, at => Group {
    unit: Unit { weight: weights[at], left: weights[at], tag: tag_of(at) },
    count: 1,
  })

  prove every run: Run {
    if run.heard.is_empty()
        and run.weights == weights
        and every at in 0..weights.size { run.tag(at) == tag_of(at) } {
      counts(groups, run.conditions())
    }
  }

  Memory.of(groups)
}

fn Memory.of(take groups: List<Group>) -> Memory {
  proved require every group in groups { group.count >= 0 }
  claim every condition: Condition { tally(result.groups, condition) == tally(groups, condition) }

  groups.sort_by(group => group.unit.order())
  var merged = List<Group>()
  for done, group in groups {
    invariant every condition: Condition {
      tally(merged, condition) == tally(groups[..done], condition)
    }

    invariant every kept in merged {
      every at in done..groups.size { kept.unit.rank() <= groups[at].unit.rank() }
    }

    invariant every later in 0..merged.size {
      every earlier in 0..later { merged[earlier].unit.rank() < merged[later].unit.rank() }
    }

    if edit merged.last() is some(last) and last.unit == group.unit {
      last.count += group.count
    } else if group.count > 0 {
      merged.push(group)
    }
  }

  Memory { groups: merged }
}

fn Unit.order(self) -> (Int, Int, Int, Int, Int) { (-@weight, -@left, @wait, @owed, @tag else -1) }

// How many plays shorter the ban would have to be, for this unit to be played now.
fn Unit.delay(self, rule: Rule) -> Int {
  // Under a seam, a unit that's been drawn from this bag only has its wait for the next bag.
  if rule.method is :seam and @left < @weight { @owed } else { @wait }
}

// A unit just after it's played, when the bag has `in_bag` copies of all units left.
fn Unit.played(self, rule: Rule, in_bag: Int) -> Unit {
  left = if rule.uses_bag() { @left - 1 } else { @left }

  // A ban that would end before it could matter isn't remembered, which saves many states.
  only_matters_in_next_bag = rule.method is :seam or left == 0
  wait = if only_matters_in_next_bag and rule.ban <= in_bag { 0 } else { rule.ban }

  // A seam that gives way to one copy still bans the others.
  owed = if rule.method is :seam and left > 0 { max(@delay(rule) - 1, 0) } else { 0 }
  Unit { ..self, left, wait: i32(wait), owed: i32(owed) }
}

// How many plays the ban gives way by, for the next pick.
pub fn Memory.slack(self, rule: Rule) -> Int {
  // It gives way only when the history says that it must, and by no more than it must.
  claim every run: Run {
    if @stands_for(run) and run.rule == rule { run.gives_way_by(result) }
  }

  claim is_slack_of(self, rule, result)

  if not rule.is_soft { return 0 }
  delays = @groups.filter(group => group.unit.left > 0).map(group => group.unit.delay(rule))
  least = delays.min() else panic("a bag is empty")
  proof groups_have_the_slack(self, rule, least)
  least
}

// This is empty if nothing is eligible.
pub fn Memory.choices(self, rule: Rule) -> List<Choice> {
  // A choice has the odds that the history gives the units of its group.
  claim every run: Run {
    if @stands_for(run) and run.rule == rule {
      every choice in result {
        choice.tickets > 0 and choice.tickets == @tickets_of(choice.group, run)
      }
    }
  }

  // Each unit that the history leaves eligible is in just one choice.
  claim every run: Run {
    if @stands_for(run) and run.rule == rule {
      every unit in 0..run.weights.size {
        if run.tickets(unit) > 0 {
          any choice in result { @has_in(choice.group, run, unit) }
        }
      }
    }
  }

  claim every later in 0..result.size {
    result[later].group < @groups.size
      and every earlier in 0..later { result[earlier].group < result[later].group }
  }

  slack = @slack(rule)
  var choices = List<Choice>()
  for at, group in @groups {
    invariant every choice in choices {
      choice.group < at
        and choice.tickets > 0
        and choice.tickets
          == @groups[choice.group].count
            * @groups[choice.group].unit.condition().tickets(rule, slack)
    }

    invariant every done in 0..at {
      if @groups[done].unit.condition().tickets(rule, slack) > 0 {
        any choice in choices { choice.group == done }
      }
    }

    if group.unit.left > 0 and group.unit.delay(rule) <= slack {
      choices.push(Choice { group: at, tickets: group.count * group.unit.left })
    }
  }

  proof groups_have_the_odds(self, rule, slack)
  choices
}

// The memory after one unit of this group is played.
pub fn Memory.after(self, rule: Rule, group: Size) -> Memory {
  // Whichever of the group's units it was, the result stands for the longer history.
  claim every run: Run {
    every unit in 0..run.weights.size {
      if @stands_for(run)
          and run.rule == rule
          and @has_in(group, run, unit)
          and run.tickets(unit) > 0 {
        result.stands_for(run.then(unit))
      }
    }
  }

  in_bag = @groups.sum(each_group => each_group.count * each_group.unit.left) - 1

  var groups = copy @groups
  for edit other in groups {
    if other.unit.wait > 0 { other.unit.wait -= 1 }
    if other.unit.owed > 0 { other.unit.owed -= 1 }
  }

  groups[group].count -= 1
  groups.push(Group { unit: @groups[group].unit.played(rule, in_bag), count: 1 })
  if rule.uses_bag() and in_bag == 0 {
    for edit refilled in groups { refilled.unit.left = refilled.unit.weight }
  }

  proof play_keeps_counts(self, rule, group, groups)
  Memory.of(groups)
}

// The plays since the latest reshuffle.
pub fn Memory.drawn(self) -> Size {
  @groups.sum(group => group.count * (group.unit.weight - group.unit.left))
}

// The copies in the bag of the units that have a tag.
pub fn Memory.tagged_left(self) -> Int {
  @groups.filter(group => group.unit.tag is not none).sum(group => group.count * group.unit.left)
}

// The memories that there can be once the bag is down to this many copies, each with the number of
// ways to choose those copies. No ban may be running, and none is remembered of the plays between.
pub fn Memory.down_to(self, copies: Int) -> Map<Memory, Nat> {
  emptied = @groups.map(group => Group { ..group, unit: Unit { ..group.unit, left: 0 } })
  var remainders: List<Remainder> = [Remainder { groups: emptied, copies: 0, ways: nat(1) }]
  for at, group in @groups {
    for left in 1..=min(group.unit.left, copies) {
      fuller = remainders.flat_map(remainder => {
        most = min(remainder.groups[at].count, (copies - remainder.copies) / left)
        List.filled_by(most, fewer => remainder.keeping(at, group.unit, left, fewer + 1))
      })

      remainders.append(fuller)
    }
  }

  var memories = Map<Memory, Nat>()
  for remainder in take remainders {
    if remainder.copies < copies { continue }
    edit ways = memories.get_or_insert(Memory.of(remainder.groups), nat(0))
    ways = ways.add(remainder.ways)
  }

  memories
}

// Some copies that stay in the bag while all the others are drawn.
type Remainder { groups: List<Group>, copies: Int, ways: Nat }
  where every group in groups { group.count >= 0 }

// The same, but `count` of the emptied units at `group`, which were each `unit`, have some left.
fn Remainder.keeping(self, group: Size, unit: Unit, left: Int, count: Int) -> Remainder {
  ways = binomial(@groups[group].count, count).mul(binomial(unit.left, left).pow(count))
  var groups = copy @groups
  groups[group].count -= count
  groups.push(Group { unit: Unit { ..unit, left }, count })
  Remainder { groups, copies: @copies + count * left, ways: @ways.mul(ways) }
}

// A search reached more memory states than it was allowed.
pub data TooManyStates {}
