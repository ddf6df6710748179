// Words what was found about a pool.
import unicode
import ./analysis { Figures }
import ./dead_end
import ./fraction { Fraction }
import ./pool { Pool, Rule, Target }
import ./recordings { Advice, Effort, Sets }

// `gaps` is the longest gap that has a row of its own.
pub data Style { gaps: Int, is_exact: Bool }

fn Style.chance(self, chance: Fraction) -> Text {
  // Something that can happen is never shown as none at all.
  claim if result == "0" or result == "0%" or result == "0.00%" { chance.top.value() == 0 }

  if @is_exact { chance.exact() } else { chance.percent() }
}

fn Style.number(self, number: Fraction) -> Text {
  if @is_exact { number.exact() } else { number.decimal() }
}

pub fn heading(pool: Pool) -> Text {
  clips = pool.clips.size.with_noun("clip", "clips")
  sounds = pool.sound_weights().size.with_noun("sound", "sounds")
  "{pool.name}: {clips}, {sounds}, {describe(pool.rule)}\n"
}

fn describe(rule: Rule) -> Text {
  method = if rule.uses_bag() { "shuffled bag" } else { "weighted picks" }
  if rule.ban == 0 { return method }

  place = if rule.method is :seam { " across a reshuffle" } else { "" }
  by_clip = if rule.is_by_clip { ", by clip" } else { "" }
  soft = if rule.is_soft { ", soft" } else { "" }
  "{method}, no repeat within {count_plays(rule.ban)}{place}{by_clip}{soft}"
}

fn count_plays(plays: Int) -> Text { plays.with_noun("play", "plays") }

pub fn tables(pool: Pool, figures: Figures, style: Style) -> Text {
  var text =
    clip_table(pool, figures) + sound_table(pool, figures, style) + gap_table(figures, style)
  if pool.rule.is_soft {
    text.add(section("The ban gives way on {style.chance(figures.gives_way())} of plays."))
  }

  if can_lock_unevenly(pool) {
    text.add(
      section(
        "A ban this long can lock the order. These are averages, and one session may do worse."
      )
    )
  }

  text
}

// A locked order only matters if it can hold alike clips either together or apart. Three clips are
// all next to one another in any order.
fn can_lock_unevenly(pool: Pool) -> Bool {
  clips = pool.clips.size
  has_alike = pool.sound_weights().size < clips
  clips >= 4 and has_alike and pool.rule.is_by_clip and pool.rule.ban >= clips - 1
}

// Shares are always given exactly too, since rounded ones needn't add up.
fn clip_table(pool: Pool, figures: Figures) -> Text {
  var rows: List<List<Text>> = [["clip", "weight", "share", "exactly"]]
  for at, clip in pool.clips {
    share = figures.shares[at]
    rows.push([clip.name, "{clip.weight}", share.percent(), share.exact()])
  }

  total = fraction.total(figures.shares)
  rows.push(["all clips", "{pool.sound_weights().sum()}", total.percent(), total.exact()])
  section(unicode.format_table(rows, [:left, :right, :right, :right]))
}

fn sound_table(pool: Pool, figures: Figures, style: Style) -> Text {
  var rows: List<List<Text>> = [["sound", "shortest gap", "average", "longest"]]
  window = pool.target?.within else style.gaps
  rows[0].push("within {window}")
  for sound, gaps in figures.sounds() {
    rows.push([
      pool.clips.filter(clip => clip.sound == sound).map(clip => clip.name).join(" = "),
      "{gaps.shortest}",
      style.number(gaps.average()),
      gaps.longest.map(plays => "{plays}") else "no limit",
      style.chance(gaps.within(window)),
    ])
  }

  section(unicode.format_table(rows, [:left, :right, :right, :right, :right]))
}

fn gap_table(figures: Figures, style: Style) -> Text {
  var rows: List<List<Text>> = [["gap", "plays", "this or less"]], sooner = fraction.ratio(0, 1)
  for gap in 1..=style.gaps {
    if sooner.is_one() { break }
    within = figures.repeats_within(gap)
    chance = within.sub(sooner)
    rows.push(["{gap}", style.chance(chance), style.chance(within), bar(chance)])
    sooner = within
  }

  later = fraction.ratio(1, 1).sub(sooner)
  if not later.is_zero() { rows.push(["over {style.gaps}", style.chance(later)]) }
  section(unicode.format_table(rows, [:right, :right, :right]))
}

// One mark for each 2% or part of it.
fn bar(chance: Fraction) -> Text {
  var marks = ""
  while not chance.is_at_most(fraction.ratio(marks.size, 50)) { marks.push('#') }
  marks
}

// Gives the plays that lead to a dead end, and what then stops each clip.
pub fn rejection(pool: Pool, plays: [Size]) -> Text {
  bag_size = pool.sound_weights().sum()
  var sequence = ""
  for at, play in plays {
    sequence.add(" {pool.clips[play].name}")
    if pool.rule.uses_bag() and (at + 1) % bag_size == 0 { sequence.add(" (reshuffle)") }
  }

  repeated = if pool.rule.is_by_clip { "this clip" } else { "a sound" }
  var rows = List<List<Text>>()
  for at, clip in pool.clips {
    reason = match dead_end.obstacle(pool, plays, at) else panic("a dead end has a way out") {
      :used_up => "has no copy left in the bag"
      :banned => "would repeat {repeated} within {count_plays(pool.rule.ban)}"
    }

    rows.push([clip.name, reason])
  }

  section("REJECTED: nothing is eligible to play after this sequence:\n {sequence}")
    + section(unicode.format_table(rows, []))
}

pub fn rejection_without_sequence(effort: Effort) -> Text {
  section(
    "REJECTED: it can leave nothing eligible to play.\n"
      + "Finding the sequence takes {too_many_states(effort)}"
  )
}

// `now` is the part of all plays that repeat with no recordings added, or none for a rejected rule.
pub fn verdict(rule: Rule, target: Target, now: Fraction?, advice: Advice, style: Style) -> Text {
  var lines = "Target: at most {target.percent} of plays repeat a sound"
  lines.add(" within {count_plays(target.within)}.\n")
  if now is some(chance) {
    outcome = if chance.is_at_most(target.limit) { "Met" } else { "Missed" }
    lines.add("{outcome}: {style.chance(chance)} do.\n")
  }

  lines.add(fewest_line(rule, target, advice, style))
  if advice.sets is some(sets) { lines.add("\n{sets_line(sets, style)}") }
  section(lines)
}

fn fewest_line(rule: Rule, target: Target, advice: Advice, style: Style) -> Text {
  Advice { weight, effort, .. } = advice
  other_rule = suggested_rule(rule, target)
  none_of_weight = "No number of recordings of weight {weight} meets it"
  match advice.fewest {
    :add(0, _) => "No recordings need to be added."
    :add(count, chance) =>
      "Add {count_recordings(count, weight)}, and {style.chance(chance)} will. No fewer will do."
    :ban_too_short =>
      "No number of recordings meets it. 0% needs a ban of {count_plays(target.within)}. "
        + "Try `{other_rule}`."
    :copies_repeat =>
      "{none_of_weight}, as `bag seam` can play two copies of a sound in a row. Try `{other_rule}`."
    :always_stuck => "{none_of_weight}, as they leave `bag ban` a dead end. Try `{other_rule}`."
    :none_up_to(count) => "Up to {count_recordings(count, weight)} won't do. Try `{other_rule}`."
    :over_max_added =>
      "NOT SOLVED: up to {count_recordings(effort.max_added, weight)} won't do. Raise --max-added."
    :over_max_states(count) =>
      "NOT SOLVED: it needs at least {count_recordings(count, weight)}, and that many make "
        + too_many_states(effort)
  }
}

// A rule that meets the target with enough recordings, as it's written in a file. Copies of a sound
// are what makes a bag hopeless, and with those a seam can't reach 0% either.
fn suggested_rule(rule: Rule, target: Target) -> Text {
  if target.limit.is_zero() { return "weighted ban {target.within}" }

  by_clip = if rule.is_by_clip { " by clip" } else { "" }
  "bag seam {rule.ban}{by_clip}"
}

// It only says to add a number that meets the target.
fn sets_line(sets: Sets, style: Style) -> Text {
  size = sets.size
  count = sets.count.with_noun("recording", "recordings")
  amount = "{count} ({(sets.count / size).with_noun("set", "sets")})"
  match sets.outcome {
    :meets(chance) => "In sets of {size}, add {amount}, and {style.chance(chance)} will."
    :misses(chance) => "In sets of {size}, that's {amount}, but they miss the target: "
      + "{style.chance(chance)} will repeat."
    :dead_end => "In sets of {size}, that's {amount}, but they leave the rule a dead end."
    :over_max_added => "NOT SOLVED: in sets of {size}, that's {count}. Raise --max-added."
    :over_max_states => "NOT SOLVED: in sets of {size}, that's {count}. Raise --max-states."
  }
}

fn count_recordings(count: Int, weight: Int) -> Text {
  "{count.with_noun("recording", "recordings")} of weight {weight}"
}

// Indents some lines under their pool's heading, after a blank line.
fn section(lines: Str) -> Text {
  var text = "\n"
  for line in lines.lines() { text.add("  {line}\n") }
  text
}

pub fn unsolved(effort: Effort) -> Text { section("NOT SOLVED: it has {too_many_states(effort)}") }

fn too_many_states(effort: Effort) -> Text {
  "over {effort.max_states.with_commas()} memory states. Raise --max-states."
}
