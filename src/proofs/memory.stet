// Why counting the units in each condition is as good as listing them.
part of memory

// `Unit.order`, with no overflow to rule out.
spec fn Unit.rank(self) -> (Int, Int, Int, Int, Int) {
  (-@weight, -@left, @wait, @owed, @tag else -1)
}

// Whether the groups have just these units.
spec fn counts(groups: [Group], units: [Condition]) -> Bool {
  every condition: Condition { tally(groups, condition) == units.count_of(condition) }
}

// Anything that's added up over the units can be added up over their groups.
proof fn sums_agree(groups: [Group], units: [Condition], value: fn(Condition) -> Int) {
  require counts(groups, units), every group in groups { group.count >= 0 }
  decreases units.size
  claim groups.sum(group => group.count * value(group.unit.condition())) == units.sum(value)

  if units.last() is some(last) {
    at = group_with(groups, last)
    fewer = groups.with_item_at(at, Group { ..groups[at], count: groups[at].count - 1 })
    sums_agree(fewer, units[..units.size - 1], value)
  }
}

spec fn group_with(groups: [Group], condition: Condition) -> Int {
  opaque

  require tally(groups, condition) > 0
  claim 0 <= result < groups.size
    and groups[result].unit.condition() == condition
    and groups[result].count > 0

  last = groups.size - 1
  if groups[last].unit.condition() == condition and groups[last].count > 0 {
    last
  } else {
    group_with(groups[..last], condition)
  }
}

// `conditions.is_slack`, of the groups.
spec fn is_slack_of(memory: Memory, rule: Rule, slack: Int) -> Bool {
  conditions.is_slack(memory.groups.map(group => group.unit.condition()), rule, slack)
}

// The groups and the units have the same conditions, and so the same least delay.
proof fn same_slack(memory: Memory, run: Run, slack: Int) {
  require memory.stands_for(run), is_slack_of(memory, run.rule, slack)
  claim conditions.is_slack(run.conditions(), run.rule, slack)

  prove every unit in run.conditions() {
    any group in memory.groups { group.unit.condition() == unit }
  }
}

proof fn groups_have_the_slack(memory: Memory, rule: Rule, slack: Int) {
  require is_slack_of(memory, rule, slack)
  claim every run: Run {
    if memory.stands_for(run) and run.rule == rule { run.gives_way_by(slack) }
  } by {
    same_slack(memory, run, slack)
    conditions.conditions_give_the_odds(run, slack)
  }
}

proof fn groups_have_the_odds(memory: Memory, rule: Rule, slack: Int) {
  require is_slack_of(memory, rule, slack)
  claim every run: Run {
    if memory.stands_for(run) and run.rule == rule {
      every at, group in memory.groups {
        memory.tickets_of(at, run) == group.count * group.unit.condition().tickets(run.rule, slack)
      }
    }
  } by {
    prove every at, group in memory.groups {
      memory.tickets_of(at, run) == group.count * group.unit.condition().tickets(run.rule, slack)
    } by {
      group_has_the_odds(memory, run, slack, at)
    }
  }

  claim every run: Run {
    if memory.stands_for(run) and run.rule == rule {
      every unit in 0..run.weights.size {
        any at, group in memory.groups {
          memory.has_in(at, run, unit)
            and group.unit.condition().tickets(run.rule, slack) == run.tickets(unit)
        }
      }
    }
  } by {
    same_slack(memory, run, slack)
    conditions.conditions_give_the_odds(run, slack)
  }
}

proof fn group_has_the_odds(memory: Memory, run: Run, slack: Int, at: Int) {
  require memory.stands_for(run), is_slack_of(memory, run.rule, slack), 0 <= at < memory.groups.size

  condition = memory.groups[at].unit.condition()
  claim memory.tickets_of(at, run) == memory.groups[at].count * condition.tickets(run.rule, slack)

  same_slack(memory, run, slack)
  conditions.conditions_give_the_odds(run, slack)
  sum_without(memory.groups, at, group => if group.unit.condition() == condition {
    group.count
  } else {
    0
  })

  prove run.conditions().count_of(condition) == memory.groups[at].count
  each_adds(run.conditions(), condition, condition.tickets(run.rule, slack))
}

proof fn each_adds(units: [Condition], condition: Condition, value: Int) {
  claim range_list(0, units.size).sum(at => if units.get(at) == condition { value } else { 0 })
    == units.count_of(condition) * value
}

// Whether `next` is the groups after a play from one of them, before equal ones are merged.
spec fn is_next(groups: [Group], rule: Rule, played: Int, next: [Group]) -> Bool {
  in_bag = groups.sum(group => group.count * group.unit.left) - 1
  is_empty = rule.method is not :weighted and in_bag == 0
  0 <= played < groups.size
    and next.size == groups.size + 1
    and next[groups.size].count == 1
    and next[groups.size].unit.condition()
      == groups[played].unit.condition().played(rule, in_bag).refilled_if(is_empty)
    and every at, group in groups {
      next[at].count == group.count - Int(at == played)
        and next[at].unit.condition() == group.unit.condition().passed_over().refilled_if(is_empty)
    }
}

proof fn play_keeps_counts(memory: Memory, rule: Rule, group: Int, next: [Group]) {
  require is_next(memory.groups, rule, group, next)
  claim every run: Run {
    every unit in 0..run.weights.size {
      if memory.stands_for(run)
          and run.rule == rule
          and memory.has_in(group, run, unit)
          and run.tickets(unit) > 0 {
        run.then(unit).can_happen() and counts(next, run.then(unit).conditions())
      }
    }
  } by {
    prove every condition: Condition {
      tally(next, condition)
        == conditions.after_play(run.conditions(), rule, unit).count_of(condition)
    } by {
      tally_after_play(memory.groups, run.conditions(), rule, group, unit, next, condition)
    }
  }
}

// 1 if a unit that's passed over ends up in this condition, and otherwise 0.
spec fn becomes(unit: Condition, is_empty: Bool, condition: Condition) -> Int {
  Int(unit.passed_over().refilled_if(is_empty) == condition)
}

proof fn tally_after_play(
  groups: [Group],
  units: [Condition],
  rule: Rule,
  group: Int,
  unit: Int,
  next: [Group],
  condition: Condition,
) {
  require counts(groups, units), every each_group in groups { each_group.count > 0 }
  require is_next(groups, rule, group, next)
  require 0 <= unit < units.size, units[unit] == groups[group].unit.condition()
  claim tally(next, condition) == conditions.after_play(units, rule, unit).count_of(condition)

  sums_agree(groups, units, other => other.left)
  in_bag = conditions.copies(units) - 1
  prove in_bag == groups.sum(other => other.count * other.unit.left) - 1
  is_empty = rule.method is not :weighted and in_bag == 0
  sums_agree(groups, units, other => becomes(other, is_empty, condition))
  change = Int(units[unit].played(rule, in_bag).refilled_if(is_empty) == condition)
    - becomes(units[unit], is_empty, condition)
  passed = units.map(other => other.passed_over().refilled_if(is_empty))
  prove conditions.after_play(units, rule, unit)
    == passed.with_item_at(unit, units[unit].played(rule, in_bag).refilled_if(is_empty))
  prove passed.count_of(condition) == units.sum(other => becomes(other, is_empty, condition))
  prove conditions.after_play(units, rule, unit).count_of(condition)
    == passed.count_of(condition) + change
  undone =
    next[..groups.size].with_item_at(group, Group { ..next[group], count: groups[group].count })
  prove tally(undone, condition)
    == groups.sum(other => other.count * becomes(other.unit.condition(), is_empty, condition))
  prove tally(next, condition) == tally(undone, condition) + change
}
