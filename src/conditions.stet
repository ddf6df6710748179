// What memory.stet keeps of each unit, and the proof that it's enough. A unit's condition is
// updated one play at a time and forgets some bans, yet always agrees with the whole history.
import ./by_unit {
  are_positive, can_happen, copies_left, is_allowed, is_banned, is_eligible, leaves_nothing,
}
import ./history { bag_start, bag_start_moves }
import ./pool { Rule }

// A `memory.Unit`, with no limit on its numbers.
pub spec data Condition { weight: Int, left: Int, wait: Int, owed: Int, tag: Size? }

// Some units with their tags, and all that a rule has played of them.
pub spec data Run { weights: List<Int>, tags: List<Size?>, rule: Rule, heard: List<Int> }

pub spec fn Run.can_happen(self) -> Bool {
  are_positive(@weights) and can_happen(@weights, @rule, @heard)
}

pub spec fn Run.then(self, unit: Int) -> Run { Run { ..self, heard: @heard + [unit] } }

// A unit's odds of being next, read from the history.
pub spec fn Run.tickets(self, unit: Int) -> Int {
  if is_eligible(@weights, @rule, @heard, unit) {
    copies_left(@weights, @rule, @heard)[unit]
  } else {
    0
  }
}

// Whether the next pick's ban is `slack` plays short. Only a soft ban gives way, and then by just
// enough to leave something.
pub spec fn Run.gives_way_by(self, slack: Int) -> Bool {
  ban = @rule.ban - slack
  if @rule.is_soft {
    0 <= ban <= @rule.ban
      and not leaves_nothing(@weights, @rule, @heard, ban)
      and every longer in ban + 1..=@rule.ban { leaves_nothing(@weights, @rule, @heard, longer) }
  } else {
    slack == 0
  }
}

// How many plays shorter the ban would have to be, to allow this unit.
pub spec fn Condition.delay(self, rule: Rule) -> Int {
  if rule.method is :seam and @left < @weight { @owed } else { @wait }
}

// Whether this is the least delay of any unit that has a copy left, or 0 for a ban that's not
// soft.
pub spec fn is_slack(units: [Condition], rule: Rule, slack: Int) -> Bool {
  if rule.is_soft {
    (any unit in units { unit.left > 0 and unit.delay(rule) == slack })
      and every unit in units { unit.left <= 0 or unit.delay(rule) >= slack }
  } else {
    slack == 0
  }
}

// A unit's odds of being next, read from its condition.
pub spec fn Condition.tickets(self, rule: Rule, slack: Int) -> Int {
  if @left > 0 and @delay(rule) <= slack { @left } else { 0 }
}

// A unit's condition after it's played, when that leaves `in_bag` copies of all units.
pub spec fn Condition.played(self, rule: Rule, in_bag: Int) -> Condition {
  left = if rule.method is :weighted { @left } else { @left - 1 }
  is_forgotten = (rule.method is :seam or left == 0) and rule.ban <= in_bag
  owed = if rule.method is :seam and left > 0 { max(@delay(rule) - 1, 0) } else { 0 }
  Condition { ..self, left, wait: if is_forgotten { 0 } else { rule.ban }, owed }
}

// Its condition after another unit is played.
pub spec fn Condition.passed_over(self) -> Condition {
  Condition {
    ..self,
    wait: if @wait > 0 { @wait - 1 } else { @wait },
    owed: if @owed > 0 { @owed - 1 } else { @owed },
  }
}

pub spec fn Condition.refilled_if(self, is_empty: Bool) -> Condition {
  if is_empty { Condition { ..self, left: @weight } } else { self }
}

pub spec fn copies(units: [Condition]) -> Int { units.sum(unit => unit.left) }

pub spec fn after_play(units: [Condition], rule: Rule, at: Int) -> [Condition] {
  require 0 <= at < units.size

  in_bag = copies(units) - 1
  units
    .map(unit => unit.passed_over())
    .with_item_at(at, units[at].played(rule, in_bag))
    .map(unit => unit.refilled_if(rule.method is not :weighted and in_bag == 0))
}

// Each unit's condition, in the order of `weights`.
pub spec fn Run.conditions(self) -> [Condition] {
  opaque

  decreases @heard.size
  claim result.size == @weights.size
  claim every at, unit in result { unit.weight == @weights[at] and unit.tag == @tag(at) }

  last = @heard.last() else return range_list(0, @weights.size).map(at => {
    Condition { weight: @weights[at], left: @weights[at], wait: 0, owed: 0, tag: @tag(at) }
  })

  before = Run { ..self, heard: @heard[..@heard.size - 1] }.conditions()
  if 0 <= last < before.size { after_play(before, @rule, last) } else { before }
}

pub spec fn Run.tag(self, unit: Int) -> Size? {
  if 0 <= unit < @tags.size { @tags[unit] } else { none }
}

// The shortcuts lose nothing: each unit's condition gives the odds that the history does.
pub proof fn conditions_give_the_odds(run: Run, slack: Int) {
  require run.can_happen(), is_slack(run.conditions(), run.rule, slack)
  claim run.gives_way_by(slack)
  claim every at, unit in run.conditions() { unit.tickets(run.rule, slack) == run.tickets(at) }
  claim every at, unit in run.conditions() {
    unit.left == copies_left(run.weights, run.rule, run.heard)[at]
  }

  always_agree(run)
  slack_agrees(run, slack)
  prove every at, unit in run.conditions() { unit.tickets(run.rule, slack) == run.tickets(at) } by {
    odds_agree(run, slack, at, unit)
  }
}

// The plays until a unit's latest play is too old to ban it.
spec fn ban_left(ban: Int, heard: [Int], unit: Int) -> Int {
  require ban >= 0
  claim 0 <= result <= ban
  claim every at in 0..heard.size { heard[at] != unit or result > ban - (heard.size - at) }
  claim result == 0 or heard.get(heard.size - 1 - ban + result) == unit

  last = heard.last() else return 0
  if last == unit { ban } else { max(ban_left(ban, heard[..heard.size - 1], unit) - 1, 0) }
}

// The same, of the plays that ban anything now. Under a seam, those came before the reshuffle.
spec fn delay_of(weights: [Int], rule: Rule, heard: [Int], unit: Int) -> Int {
  end = if rule.method is :seam { bag_start(weights.sum(), heard.size) } else { heard.size }
  max(ban_left(rule.ban, heard[..end], unit) - (heard.size - end), 0)
}

spec fn agrees(weights: [Int], rule: Rule, heard: [Int], at: Int, unit: Condition) -> Bool {
  left = copies_left(weights, rule, heard)
  wait = ban_left(rule.ban, heard, at)
  is_drawn = unit.left < unit.weight

  // A wait is only forgotten if it ends with the bag, and can't block anything until then.
  may_forget = is_drawn and (rule.method is :seam or unit.left == 0) and wait <= left.sum()
  0 <= at < weights.size
    and unit.weight == weights[at]
    and unit.left == left[at]
    and (unit.wait == wait or (unit.wait == 0 and may_forget))
    and (unit.left <= 0 or unit.delay(rule) == delay_of(weights, rule, heard, at))
}

proof fn bans_agree(weights: [Int], rule: Rule, heard: [Int], at: Int, unit: Condition, ban: Int) {
  require agrees(weights, rule, heard, at, unit), 0 <= ban <= rule.ban
  claim is_allowed(weights, rule, heard, at, ban) == (unit.tickets(rule, rule.ban - ban) > 0)

  // A shorter ban still covers the unit just when it's shorter by less than the unit's delay.
  prove is_banned(weights, rule, heard, at, ban)
    == (delay_of(weights, rule, heard, at) > rule.ban - ban)
}

// A soft ban leaves nothing just when it's shortened by less than the slack.
proof fn need_agrees(run: Run, slack: Int, ban: Int) {
  require run.can_happen(), run.rule.is_soft, is_slack(run.conditions(), run.rule, slack)
  require 0 <= ban <= run.rule.ban
  claim leaves_nothing(run.weights, run.rule, run.heard, ban) == (run.rule.ban - ban < slack)

  always_agree(run)
}

proof fn slack_agrees(run: Run, slack: Int) {
  require run.can_happen(), is_slack(run.conditions(), run.rule, slack)
  claim run.gives_way_by(slack)

  if run.rule.is_soft {
    always_agree(run)
    prove every ban in 0..=run.rule.ban {
      leaves_nothing(run.weights, run.rule, run.heard, ban) == (run.rule.ban - ban < slack)
    } by {
      need_agrees(run, slack, ban)
    }
  }
}

proof fn odds_agree(run: Run, slack: Int, at: Int, unit: Condition) {
  require run.gives_way_by(slack), agrees(run.weights, run.rule, run.heard, at, unit)
  claim unit.tickets(run.rule, slack) == run.tickets(at)

  bans_agree(run.weights, run.rule, run.heard, at, unit, run.rule.ban - slack)
}

// A play takes one copy from the bag, and the last copy starts a new one.
proof fn bag_after_play(weights: [Int], rule: Rule, heard: [Int], played: Int) {
  require are_positive(weights), can_happen(weights, rule, heard), 0 <= played < weights.size

  left = copies_left(weights, rule, heard)
  is_last = rule.method is :weighted or left.sum() == 1
  claim left.sum() > 0
  claim copies_left(weights, rule, heard + [played])
    == if is_last { weights } else { left.with_item_at(played, left[played] - 1) }
  claim is_last or bag_start(weights.sum(), heard.size + 1) == bag_start(weights.sum(), heard.size)

  bag_start_moves(weights.sum(), heard.size)
}

proof fn play_agrees(
  weights: [Int],
  rule: Rule,
  heard: [Int],
  played: Int,
  at: Int,
  unit: Condition,
) {
  require are_positive(weights),
    can_happen(weights, rule, heard),
    is_eligible(weights, rule, heard, played)
  require agrees(weights, rule, heard, at, unit)

  in_bag = copies_left(weights, rule, heard).sum() - 1
  next = if at == played { unit.played(rule, in_bag) } else { unit.passed_over() }
  claim agrees(
    weights,
    rule,
    heard + [played],
    at,
    next.refilled_if(rule.method is not :weighted and in_bag == 0),
  )

  bag_after_play(weights, rule, heard, played)
}

proof fn always_agree(run: Run) {
  require run.can_happen()
  decreases run.heard.size
  claim every at, unit in run.conditions() { agrees(run.weights, run.rule, run.heard, at, unit) }

  unfold run.conditions()
  if run.heard.last() is some(last) {
    before = Run { ..run, heard: run.heard[..run.heard.size - 1] }
    always_agree(before)
    prove before.conditions().map(unit => unit.left)
      == copies_left(run.weights, run.rule, before.heard)
    prove every at, unit in run.conditions() {
      agrees(run.weights, run.rule, run.heard, at, unit)
    } by {
      play_agrees(run.weights, run.rule, before.heard, last, at, before.conditions()[at])
    }
  }
}
