// Why counting the sounds in each condition is as good as listing them.
part of memory

// `Sound.order`, with no overflow to rule out.
spec fn Sound.rank(self) -> (Int, Int, Int, Int, Int) {
  (-@weight, -@left, @wait, @owed, @tag else -1)
}

// Whether the groups have just these sounds.
spec fn counts(groups: [Group], sounds: [Condition]) -> Bool {
  every condition: Condition { tally(groups, condition) == sounds.count_of(condition) }
}

// Anything that's added up over the sounds can be added up over their groups.
proof fn sums_agree(groups: [Group], sounds: [Condition], value: fn(Condition) -> Int) {
  require counts(groups, sounds), every group in groups { group.count >= 0 }
  decreases sounds.size
  claim groups.sum(group => group.count * value(group.sound.condition())) == sounds.sum(value)

  if sounds.last() is some(last) {
    at = group_with(groups, last)
    fewer = groups.with_item_at(at, Group { ..groups[at], count: groups[at].count - 1 })
    sums_agree(fewer, sounds[..sounds.size - 1], value)
  }
}

spec fn group_with(groups: [Group], condition: Condition) -> Int {
  opaque

  require tally(groups, condition) > 0
  claim 0 <= result < groups.size
    and groups[result].sound.condition() == condition
    and groups[result].count > 0

  last = groups.size - 1
  if groups[last].sound.condition() == condition and groups[last].count > 0 {
    last
  } else {
    group_with(groups[..last], condition)
  }
}

// `conditions.is_slack`, of the groups.
spec fn is_slack_of(memory: Memory, rule: Rule, slack: Int) -> Bool {
  conditions.is_slack(memory.groups.map(group => group.sound.condition()), rule, slack)
}

// The groups and the sounds have the same conditions, and so the same least delay.
proof fn same_slack(memory: Memory, run: Run, slack: Int) {
  require memory.stands_for(run), is_slack_of(memory, run.rule, slack)
  claim conditions.is_slack(run.conditions(), run.rule, slack)

  prove every sound in run.conditions() {
    any group in memory.groups { group.sound.condition() == sound }
  }
}

proof fn groups_have_the_slack(memory: Memory, rule: Rule, slack: Int) {
  require is_slack_of(memory, rule, slack)
  claim every run: Run {
    if memory.stands_for(run) and run.rule == rule { run.gives_way_by(slack) }
  } by {
    same_slack(memory, run, slack)
    conditions.conditions_give_the_odds(run, slack)
  }
}

proof fn groups_have_the_odds(memory: Memory, rule: Rule, slack: Int) {
  require is_slack_of(memory, rule, slack)
  claim every run: Run {
    if memory.stands_for(run) and run.rule == rule {
      every at, group in memory.groups {
        memory.tickets_of(at, run) == group.count * group.sound.condition().tickets(run.rule, slack)
      }
    }
  } by {
    prove every at, group in memory.groups {
      memory.tickets_of(at, run) == group.count * group.sound.condition().tickets(run.rule, slack)
    } by {
      group_has_the_odds(memory, run, slack, at)
    }
  }

  claim every run: Run {
    if memory.stands_for(run) and run.rule == rule {
      every sound in 0..run.weights.size {
        any at, group in memory.groups {
          memory.has_in(at, run, sound)
            and group.sound.condition().tickets(run.rule, slack) == run.tickets(sound)
        }
      }
    }
  } by {
    same_slack(memory, run, slack)
    conditions.conditions_give_the_odds(run, slack)
  }
}

proof fn group_has_the_odds(memory: Memory, run: Run, slack: Int, at: Int) {
  require memory.stands_for(run), is_slack_of(memory, run.rule, slack), 0 <= at < memory.groups.size

  condition = memory.groups[at].sound.condition()
  claim memory.tickets_of(at, run) == memory.groups[at].count * condition.tickets(run.rule, slack)

  same_slack(memory, run, slack)
  conditions.conditions_give_the_odds(run, slack)
  sum_without(memory.groups, at, group => if group.sound.condition() == condition {
    group.count
  } else {
    0
  })

  prove run.conditions().count_of(condition) == memory.groups[at].count
  each_adds(run.conditions(), condition, condition.tickets(run.rule, slack))
}

proof fn each_adds(sounds: [Condition], condition: Condition, value: Int) {
  claim range_list(0, sounds.size).sum(at => if sounds.get(at) == condition { value } else { 0 })
    == sounds.count_of(condition) * value
}

// Whether `next` is the groups after a play from one of them, before equal ones are merged.
spec fn is_next(groups: [Group], rule: Rule, played: Int, next: [Group]) -> Bool {
  in_bag = groups.sum(group => group.count * group.sound.left) - 1
  is_empty = rule.method is not :weighted and in_bag == 0
  0 <= played < groups.size
    and next.size == groups.size + 1
    and next[groups.size].count == 1
    and next[groups.size].sound.condition()
      == groups[played].sound.condition().played(rule, in_bag).refilled_if(is_empty)
    and every at, group in groups {
      next[at].count == group.count - Int(at == played)
        and next[at].sound.condition()
          == group.sound.condition().passed_over().refilled_if(is_empty)
    }
}

proof fn play_keeps_counts(memory: Memory, rule: Rule, group: Int, next: [Group]) {
  require is_next(memory.groups, rule, group, next)
  claim every run: Run {
    every sound in 0..run.weights.size {
      if memory.stands_for(run)
          and run.rule == rule
          and memory.has_in(group, run, sound)
          and run.tickets(sound) > 0 {
        run.then(sound).can_happen() and counts(next, run.then(sound).conditions())
      }
    }
  } by {
    prove every condition: Condition {
      tally(next, condition)
        == conditions.after_play(run.conditions(), rule, sound).count_of(condition)
    } by {
      tally_after_play(memory.groups, run.conditions(), rule, group, sound, next, condition)
    }
  }
}

// 1 if a sound that's passed over ends up in this condition, and otherwise 0.
spec fn becomes(sound: Condition, is_empty: Bool, condition: Condition) -> Int {
  Int(sound.passed_over().refilled_if(is_empty) == condition)
}

proof fn tally_after_play(
  groups: [Group],
  sounds: [Condition],
  rule: Rule,
  group: Int,
  sound: Int,
  next: [Group],
  condition: Condition,
) {
  require counts(groups, sounds), every each_group in groups { each_group.count > 0 }
  require is_next(groups, rule, group, next)
  require 0 <= sound < sounds.size, sounds[sound] == groups[group].sound.condition()
  claim tally(next, condition) == conditions.after_play(sounds, rule, sound).count_of(condition)

  sums_agree(groups, sounds, other => other.left)
  in_bag = conditions.copies(sounds) - 1
  prove in_bag == groups.sum(other => other.count * other.sound.left) - 1
  is_empty = rule.method is not :weighted and in_bag == 0
  sums_agree(groups, sounds, other => becomes(other, is_empty, condition))
  change = Int(sounds[sound].played(rule, in_bag).refilled_if(is_empty) == condition)
    - becomes(sounds[sound], is_empty, condition)
  passed = sounds.map(other => other.passed_over().refilled_if(is_empty))
  prove conditions.after_play(sounds, rule, sound)
    == passed.with_item_at(sound, sounds[sound].played(rule, in_bag).refilled_if(is_empty))
  prove passed.count_of(condition) == sounds.sum(other => becomes(other, is_empty, condition))
  prove conditions.after_play(sounds, rule, sound).count_of(condition)
    == passed.count_of(condition) + change
  undone =
    next[..groups.size].with_item_at(group, Group { ..next[group], count: groups[group].count })
  prove tally(undone, condition)
    == groups.sum(other => other.count * becomes(other.sound.condition(), is_empty, condition))
  prove tally(next, condition) == tally(undone, condition) + change
}
