import ./fraction { ratio }
import ./model
import ./pool { Method, Rule }
import ./samples {
  Modifiers, OneTo2, OneTo3, OneTo4, OneTo12, OneTo100, SmallClip, SmallPool, SoundLabel,
  labeled_pool, read_pool,
}

const plenty = Effort { max_states: 10_000, max_added: 100 }

fn advice(lines: Str, effort: Effort = plenty) -> Fewest {
  listed = read_pool(lines)
  fewest(listed, listed.target else panic("no target"), effort)
}

test "a target that's reached exactly is met" {
  expect advice("clip a; rule weighted; target 5% within 1") == :add(19, ratio(1, 20))
  expect advice("clip a; rule weighted; target 4.999% within 1") == :add(20, ratio(1, 21))
  expect advice("clip a; rule bag; target 1% within 1") == :add(9, ratio(1, 100))
  expect advice("clip a; rule bag; target 100% within 1") == :add(0, ratio(1, 1))
}

test "alike clips count against a target" {
  expect advice("clip a; clip b; rule weighted; target 50% within 1") == :add(0, ratio(1, 2))
  expect advice("clip a; clip b; alike a b; rule weighted; target 50% within 1")
    == :add(2, ratio(3, 8))
}

test "new recordings are as light as the lightest clip, unless the target says" {
  pool = "clip a weight 30; clip b weight 10; rule weighted; target 45% within 1"
  expect advice(pool) == :add(1, ratio(11, 25))
  expect advice("{pool} adding weight 300") == :add(2, ratio(905, 2048))
}

test "recordings can cure a dead end, or cause one" {
  expect advice("clip a; rule weighted ban 3; target 0% within 3") == :add(3, ratio(0, 1))
  expect advice("clip a weight 2; clip b weight 2; rule bag ban 1; target 50% within 2")
    == :always_stuck
}

// Every play of this bag has to be followed, so its states grow with the recordings.
const soft_bag = "clip a weight 2; rule bag ban 1 soft"
const needs_twenty = "{soft_bag}; target 1% within 2 adding weight 1"

test "says when it can't be done, and when it gave up" {
  expect advice("clip a; clip b; rule bag seam 1; target 0% within 2") == :ban_too_short
  expect advice("clip a; rule weighted; target 0.5% within 1") == :over_max_added
  expect advice("clip a; rule bag; target 1% within 1", Effort { ..plenty, max_states: 6 })
    == :add(9, ratio(1, 100))
  expect advice(needs_twenty, Effort { ..plenty, max_states: 20 }) == :over_max_states(3)
}

test "a seam reaches 0% just when no sound in the bag has a second copy" {
  two = "clip a; clip b; target 0% within 1"
  expect advice("{two} adding weight 2; rule bag seam 1") == :add(0, ratio(0, 1))
  expect advice("{two}; rule bag seam 2") == :add(1, ratio(0, 1))
  expect advice("{two} adding weight 2; rule bag seam 2") == :copies_repeat
  expect advice("{two}; clip c weight 2; rule bag seam 2") == :copies_repeat
}

test "by clip, a 0% target tries one more recording than the ban" {
  alike = "clip a; clip b; alike a b; target 0% within 1"
  method = each("weighted ban", "bag ban", "bag seam")
  expect advice("{alike}; rule {method} 2 by clip") == :none_up_to(3)
  expect advice("clip a; target 0% within 2; rule {method} 2 by clip") == :add(2, ratio(0, 1))

  // A rule with no modifier would be told that no number will do.
  expect advice("clip a; target 0% within 3; rule {method} 2 by clip") == :none_up_to(3)
  expect advice("{alike}; clip c weight 2; rule {method} 1 by clip") == :none_up_to(2)
}

test "a short search only gives up at a limit that it reaches first" {
  pool = "clip a; clip b; alike a b; target 0% within 1; rule weighted ban 2 by clip"
  expect advice(pool, Effort { ..plenty, max_added: 3 }) == :none_up_to(3)
  expect advice(pool, Effort { ..plenty, max_added: 2 }) == :over_max_added
  expect advice(pool, Effort { ..plenty, max_states: 1 }) == :over_max_states(1)
}

test "by clip, it's the clips that a bag needs to spare, and not the sounds" {
  pool = "clip a weight 2; clip b weight 2; alike a b; rule bag ban 2 by clip"
  expect advice("{pool}; target 100% within 1") is :add(1, _)
  expect advice("{pool}; target 1% within 1", Effort { ..plenty, max_added: 2 }) == :always_stuck
}

test "a soft rule has no dead end at any number of recordings" {
  pool = "clip a weight 2; clip b; target 10% within 1; rule bag ban 1"
  expect advice(pool) == :always_stuck

  // With one more, every bag comes to end in `a`, and a third of the next leave both until last.
  expect advice("{pool} soft") == :add(1, ratio(1, 12))
}

// The model's part of all plays that repeat, or none for a dead end.
fn model_repeats(small: Pool, count: Int, weight: Weight, within: Int) -> F64? {
  var larger = copy small
  for _ in 0..count {
    sound = larger.clips[larger.clips.size - 1].sound + 1
    larger.clips.push(Clip { name: "", weight, sound })
  }

  states = model.picks_by_state(larger)
  if model.plays_to_dead_end(states) is not none { return none }
  chances = model.long_run(states)
  List
    .filled_by(larger.clips[larger.clips.size - 1].sound + 1, sound => {
      model.gap_chances(larger, states, chances, sound, within).sum()
    })
    .sum()
}

type Tenths = Int where 0 <= it <= 10

test "the advice is what the model finds by trying each number" (
  drawn: SmallPool,
  goal: (Tenths, OneTo4, OneTo2),
) {
  (tenths, within, weight) = goal
  small = drawn.cut_to(3).pool(each(Modifiers.all))
  target = Target { limit: ratio(tenths, 10), percent: "", within, weight }
  expected = List
    .filled_by(4, count => model_repeats(small, count, weight, within))
    .find_where(found => found is some(chance) and chance <= F64(tenths) / 10.0 + 1e-10)
  match fewest(small, target, Effort { max_states: 100_000, max_added: 3 }) {
    :add(count, _) => expect expected == count
    :ban_too_short | :copies_repeat | :always_stuck | :over_max_added => expect expected is none
    :none_up_to(most) => expect expected.map(count => count > most) != false
    :over_max_states(_) => panic("a small pool wasn't solved")
  }
}

// Pools this small never need 40 recordings, so a search that gets there was never going to end.
test "it never asks for a higher limit where no number of recordings will do" {
  more = [SmallClip { weight: 1, is_like_previous: each(false, true) }]
  chosen = SmallPool { first: each(1, 2), more, method: each(Method.all), ban: each(0, 1, 2, 3) }
  small = chosen.pool(each(Modifiers.all))
  limit = ratio(each(0, 1), 5)
  target = Target { limit, percent: "", within: each(1, 2, 3), weight: each(1, 2) }
  found = fewest(small, target, Effort { ..plenty, max_added: 40 })
  expect found is not :over_max_added | :over_max_states(_)
}

test "a dead end with units to spare is never cured by more" (drawn: SmallPool, weight: OneTo3) {
  small = drawn.pool(each(:neither, :by_clip))
  target = Target { limit: ratio(1, 1), percent: "", within: 1, weight }
  if fewest(small, target, plenty) is not :always_stuck { return }
  for count in 0..12 { expect try_adding(small, target, count, plenty) == :dead_end }
}

test "a run of dead ends is passed over quickly" {
  expect advice("clip a; clip b weight 2; rule weighted ban 1000; target 0% within 3")
    == :over_max_added
}

// The number of recordings in whole sets, and what comes of adding them.
fn rounded(lines: Str, set_size: SetSize?, effort: Effort = plenty) -> (Int, SetsOutcome)? {
  listed = read_pool(lines)
  target = Target { ..listed.target else panic("no target"), set_size }
  sets = try advise(listed, target, effort).sets
  (sets.count, sets.outcome)
}

const needs_nine = "clip a; rule bag; target 1% within 1"

test "the advice is rounded up to whole sets" {
  expect rounded(needs_nine, 2) == (10, :meets(ratio(1, 121)))
  expect rounded(needs_nine, each(3, 9)) == (9, :meets(ratio(1, 100)))
  expect rounded(needs_nine, each(8, 16)) == (16, :meets(ratio(1, 289)))
}

test "nothing is rounded without sets, or without a number to add" {
  expect rounded(needs_nine, none) is none
  expect rounded(needs_nine, 2, Effort { ..plenty, max_added: 8 }) is none
  expect rounded(needs_twenty, 2, Effort { ..plenty, max_states: 6 }) is none
  expect rounded("clip a; rule bag; target {each("100%", "0%")} within 1", 2) is none
}

test "whole sets are given up on only past a limit" {
  expect rounded(needs_nine, 4, Effort { ..plenty, max_added: 12 }) == (12, :meets(ratio(1, 169)))
  expect rounded(needs_nine, 4, Effort { ..plenty, max_added: 11 }) == (12, :over_max_added)
  expect rounded(needs_nine, 1_000_000_000) == (1_000_000_000, :over_max_added)
  expect rounded(needs_nine, 50, Effort { ..plenty, max_states: 30 })
    == (50, :meets(ratio(1, 2601)))
  needs_one = "{soft_bag}; target 40% within 1 adding weight 1"
  expect rounded(needs_one, 50, Effort { ..plenty, max_states: 30 }) == (50, :over_max_states)
}

test "whole sets can miss the target, or leave a dead end, where fewer recordings don't" {
  pool = "clip a weight 2; rule bag ban 1"
  expect rounded("{pool}; target 1% within 1", 2) == (2, :dead_end)
  expect rounded("{pool} soft; target 1% within 1", 2) == (2, :misses(ratio(1, 54)))
  expect rounded("{pool} soft; target 1.1% within 1", 3) == (3, :meets(ratio(19, 1800)))
}

test "whole sets may go past the short search for 0%" {
  expect rounded("clip a; rule weighted ban 1 soft; target 0% within 1", 5)
    == (5, :meets(ratio(0, 1)))
}

test "whole sets come to what the model finds" (drawn: SmallPool, goal: (Tenths, OneTo4, OneTo2)) {
  (tenths, within, weight) = goal
  small = drawn.cut_to(2).pool(each(Modifiers.all))
  size: SetSize = each(2, 3)
  target = Target { limit: ratio(tenths, 10), percent: "", within, weight, set_size: size }
  effort = Effort { max_states: 100_000, max_added: 3 }
  found = advise(small, target, effort)
  sets = found.sets else {
    expect found.fewest is not :add(1..=3, _)
    return
  }

  :add(needed, _) = found.fewest else panic("there was no number to round")
  var count = 0
  while count < needed { count += size }
  expect sets.count == count and (sets.outcome is :over_max_added) == (count > 3)
  if count > 3 { return }

  expected = model_repeats(small, count, weight, within) else {
    expect sets.outcome is :dead_end
    return
  }

  :meets(chance) | :misses(chance) = sets.outcome else panic("a small pool got no figure")
  expect (sets.outcome is :meets(_)) == (expected <= F64(tenths) / 10.0 + 1e-10)
  billionths = (expected * 1e9).round().to_int() else panic("not a chance")
  expect chance.is_at_most(ratio(billionths + 1, 1_000_000_000))
  expect ratio(billionths, 1_000_000_000).is_at_most(chance.add(ratio(1, 1_000_000_000)))
}

type Added = Int where 0 <= it <= 1000
type Percentages = List<(OneTo100, SoundLabel)> where 1 <= it.size <= 4

// A search's time and memory go by its states, and the largest of these bags has 100,400 copies.
data HeavyTrial { clips: Percentages, count: Added, weight: OneTo100, within: OneTo12 }

fn HeavyTrial.fits(self, rule: Rule, max_states: Int) -> Bool {
  heavy = labeled_pool(@clips.map(((weight, label)) => (Int(weight), Int(label))), rule)
  target = Target { limit: ratio(1, 100), percent: "", within: @within, weight: @weight }

  // The first recordings see that the ban always leaves something to play.
  try_adding(heavy, target, rule.ban + @count, Effort { ..plenty, max_states }) is :repeats(_)
}

test "the work of trying a number doesn't grow with the copies in a plain bag" (trial: HeavyTrial) {
  expect trial.fits(Rule { method: each(:bag, :seam) }, max_states: 200)
}

test "the work of trying a number doesn't grow with the copies under a seam" (
  trial: HeavyTrial,
  modifiers: Modifiers,
) {
  expect trial.fits(modifiers.rule(:seam, each(1, 2)), max_states: 2000)
}

test "under a seam, a target is judged by the exact figure, however close it is" {
  listed = read_pool("clip a weight 3; clip b weight 2; clip c; rule bag seam 1")
  loose = Target { limit: ratio(1, 1), percent: "", within: 2 }
  :repeats(found) = try_adding(listed, loose, 2, plenty) else panic("no figure")
  figure = found.exactly()
  expect found.at_least != figure
  expect fewest(listed, Target { ..loose, limit: figure }, plenty) == :add(2, figure)
  expect fewest(listed, Target { ..loose, limit: found.at_least }, plenty) is :add(3, _)
}
