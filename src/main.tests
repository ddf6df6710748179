// These tests run the real main on a simulated machine.
import server/scenarios { CommandResult, run_command }
import ./exact_model
import ./fraction { ratio, total }
import ./model
import ./pool { Method }
import ./samples { Modifiers, OneTo3, SmallClip, SmallPool, file_of }

const three_clips = "pool wood\nclip a\nclip b\nclip c\n"
const stuck = "pool tile\nclip a\nclip b\nclip c\nalike a b\nrule bag ban 1\n"

const saved_reports = embed "command/reports/"

// Runs the real main on a simulated machine. Its standard input is these lines.
pub fn footstep(arguments: Str, lines: Str = "", files: [(Str, [u8])] = []) -> CommandResult {
  var result = CommandResult {}
  scenarios.run(main, autostart: false, files: files, () => {
    result = run_command(arguments, input: file_of(lines))
  })

  result
}

// A run that prints just command/reports/NAME.txt.
pub fn saved(name: Str, exit_code: Int = 0) -> CommandResult {
  (_, bytes) = saved_reports.first_where(((file, _)) => file == "{name}.txt")
    else panic("there's no report of that name")
  CommandResult { exit_code, stdout: bytes.utf8() else panic("the report isn't text") }
}

// Whether it printed this line, however its words are spaced.
pub fn prints(run: CommandResult, line: Str) -> Bool {
  run.stdout.lines().any(printed => printed.words().list().join(" ") == line)
}

pub fn ends_with_line(run: CommandResult, line: Str) -> Bool {
  run.stdout.ends_with("\n  {line}\n")
}

fn with_tool(scene: fn()) {
  scenarios.run(main, autostart: false, files: [("wood", "{three_clips}rule bag\n")], scene)
}

// The exit code, and what's printed from the target on.
fn verdict(lines: Str, arguments: Str = "") -> (Int, Text) {
  run = run_command(arguments, input: three_clips + file_of(lines))
  (run.exit_code, run.stdout.cut_text("  Target: ").1 else "")
}

// What's printed under one pool's heading. This needs no machine, so it suits generated pools.
pub fn examined(listed: Pool, options: Options) -> CommandResult {
  var stdout = ""
  status = examine(listed, options, text => stdout.add(text))
  CommandResult { exit_code: status.exit_code, stdout }
}

// A pool as a designer would write it, with each clip marked as alike to the one before if it is.
pub fn written(small: Pool, target: Str) -> Text {
  var text = "pool {small.name}\ntarget {target}\n"
  for at, clip in small.clips {
    text.add("clip {clip.name} weight {clip.weight}\n")
    if small.clips.get(at - 1) is some(before) and before.sound == clip.sound {
      text.add("alike {clip.name} {before.name}\n")
    }
  }

  rule = match small.rule.method {
    :weighted => "weighted ban"
    :bag => "bag ban"
    :seam => "bag seam"
  }

  by_clip = if small.rule.is_by_clip { " by clip" } else { "" }
  soft = if small.rule.is_soft { " soft" } else { "" }
  "{text}rule {rule} {small.rule.ban}{by_clip}{soft}"
}

// The proofs and the other tests stop at the figures. This follows them to their rows and columns.
test "the printed figures are the model's" (drawn: SmallPool) {
  small = drawn.cut_to(4).pool(each(Modifiers.all))
  listed = copy parse.parse(written(small, "50% within 3"))[0]
  run = examined(listed, Options { file: none, gaps: 2, exact: true, max_added: 1 })
  states = model.picks_by_state(small)
  expect (run.exit_code == 1) == (model.plays_to_dead_end(states) is not none)
  if run.exit_code == 1 { return }

  rows = run.stdout.lines().map(line => line.words().list().join(" "))
  chances = exact_model.long_run(states)
  for at, clip in small.clips {
    share = exact_model.share(states, chances, at)
    expect rows.has("{clip.name} {clip.weight} {share.percent()} {share.exact()}")
  }

  for alike in small.clips.chunks_by(clip => clip.sound) {
    own = exact_model.gap_chances(small, states, chances, alike[0].sound, 30)
    share = total(List.filled_by(small.clips.size, at => {
      if small.clips[at].sound == alike[0].sound {
        exact_model.share(states, chances, at)
      } else {
        ratio(0, 1)
      }
    }))

    shortest = own.find_where(chance => not chance.is_zero()) else panic("a sound never repeats")
    last = own.find_last_where(chance => not chance.is_zero()) else panic("a sound never repeats")
    longest = if last == 30 { "no limit" } else { "{last}" }
    within = total(own[..4]).mul(share.inverse())
    names = alike.map(clip => clip.name).join(" = ")
    expect rows.has("{names} {shortest} {share.inverse().exact()} {longest} {within.exact()}")
  }

  by_gap = exact_model.all_gap_chances(small, states, chances, 3)
  for gap in 1..=2 {
    row = "{gap} {by_gap[gap].exact()} {total(by_gap[..gap + 1]).exact()}"
    is_past_longest = total(by_gap[..gap]).is_one()
    expect rows.any(printed => printed.trim_chars("#").trim() == row) != is_past_longest
  }

  later = ratio(1, 1).sub(total(by_gap[..3]))
  expect rows.has("over 2 {later.exact()}") != later.is_zero()

  gives_way = "The ban gives way on {exact_model.gives_way(states, chances).exact()} of plays."
  expect rows.has(gives_way) == (small.rule.is_soft and small.rule.ban > 0)

  outcome = if total(by_gap).is_at_most(ratio(1, 2)) { "Met" } else { "Missed" }
  expect rows.has("{outcome}: {total(by_gap).exact()} do.")
}

test "locked orders count by how likely each is" with scenarios {
  input = """
    pool ring
    clip a weight 3
    clip b
    clip c weight 2
    clip d
    alike a b
    rule weighted ban 3 by clip
    """
  expected = """
    ring: 4 clips, 3 sounds, weighted picks, no repeat within 3 plays, by clip

      clip       weight   share  exactly
      a               3  25.00%      1/4
      b               1  25.00%      1/4
      c               2  25.00%      1/4
      d               1  25.00%      1/4
      all clips       7    100%        1

      sound  shortest gap  average  longest  within 8
      a = b             1        2        3         1
      c                 4        4        4         1
      d                 4        4        4         1

      gap  plays  this or less
        1  13/80         13/80  #########
        2   7/40         27/80  #########
        3  13/80           1/2  #########
        4    1/2             1  #########################

      A ban this long can lock the order. These are averages, and one session may do worse.

    """
  with_tool(() => {
    expect run_command("--exact", input: input) == CommandResult { stdout: expected }
  })
}

test "sets get a line under the advice, unless they're over --max-added" with scenarios {
  input = """
    pool gravel
    clip heel weight 3
    clip toe weight 2
    clip scuff_1
    clip scuff_2
    alike scuff_1 scuff_2
    rule weighted ban 1
    target 20% within 2 in sets of
    """
  report = """
    gravel: 4 clips, 3 sounds, weighted picks, no repeat within 1 play

      clip       weight   share  exactly
      heel            3  37.50%      3/8
      toe             2  31.25%     5/16
      scuff_1         1  15.63%     5/32
      scuff_2         1  15.63%     5/32
      all clips       7    100%        1

      sound              shortest gap  average   longest  within 2
      heel                          2     2.67  no limit    60.00%
      toe                           2     3.20  no limit    46.00%
      scuff_1 = scuff_2             2     3.20  no limit    46.00%

         gap   plays  this or less
           1      0%            0%
           2  51.25%        51.25%  ##########################
           3  24.00%        75.25%  ############
      over 3  24.75%

      Target: at most 20% of plays repeat a sound within 2 plays.
      Missed: 51.25% do.
      Add 5 recordings of weight 1, and 17.28% will. No fewer will do.

    """
  (size, limit, exit_code, line) = each(
    (4, "", 0, "In sets of 4, add 8 recordings (2 sets), and 12.09% will."),
    (5, "--max-added 5", 0, "In sets of 5, add 5 recordings (1 set), and 17.28% will."),
    (4, "--max-added 7", 3, "NOT SOLVED: in sets of 4, that's 8 recordings. Raise --max-added."),
  )
  with_tool(() => {
    expect run_command("--gaps 3 {limit}", input: "{input} {size}\n")
      == CommandResult { exit_code, stdout: "{report}  {line}\n" }
  })
}

test "sets have the weight that's advised, and an exact figure under --exact" with scenarios {
  input = """
    pool wood
    clip left_1
    clip left_2
    clip right
    alike left_1 left_2
    rule weighted ban 1 by clip soft
    target 10% within 1 adding weight 2 in sets of 3
    """
  expected = """
    wood: 3 clips, 2 sounds, weighted picks, no repeat within 1 play, by clip, soft

      clip       weight   share  exactly
      left_1          1  33.33%      1/3
      left_2          1  33.33%      1/3
      right           1  33.33%      1/3
      all clips       3    100%        1

      sound            shortest gap  average   longest  within 1
      left_1 = left_2             1      3/2         2       1/2
      right                       2        3  no limit         0

         gap  plays  this or less
           1    1/3           1/3  #################
           2    1/2           5/6  #########################
           3   1/12         11/12  #####
      over 3   1/12

      The ban gives way on 0 of plays.

      Target: at most 10% of plays repeat a sound within 1 play.
      Missed: 1/3 do.
      Add 2 recordings of weight 2, and 1/19 will. No fewer will do.
      In sets of 3, add 3 recordings (1 set), and 1/33 will.

    """
  with_tool(() => {
    expect run_command("--gaps 3 --exact", input: input) == CommandResult { stdout: expected }
  })
}

test "only a pool with a number to add gets a line for sets" with scenarios {
  input = """
    pool snow
    clip a
    clip b
    clip c
    rule bag ban 0
    target 20% within 1 in sets of 2
    pool tile
    clip a
    clip b
    clip c
    alike a b
    rule weighted ban 1 by clip
    target 0% within 1 in sets of 2
    pool mud
    clip a
    clip b
    rule bag ban 0
    target 5% within 1 in sets of 2
    """
  expected = """
    snow: 3 clips, 3 sounds, shuffled bag

      clip       weight   share  exactly
      a               1  33.33%      1/3
      b               1  33.33%      1/3
      c               1  33.33%      1/3
      all clips       3    100%        1

      sound  shortest gap  average  longest  within 1
      a                 1     3.00        5    11.11%
      b                 1     3.00        5    11.11%
      c                 1     3.00        5    11.11%

         gap   plays  this or less
           1  11.11%        11.11%  ######
           2  22.22%        33.33%  ############
           3  33.33%        66.67%  #################
      over 3  33.33%

      Target: at most 20% of plays repeat a sound within 1 play.
      Met: 11.11% do.
      No recordings need to be added.

    tile: 3 clips, 2 sounds, weighted picks, no repeat within 1 play, by clip

      clip       weight   share  exactly
      a               1  33.33%      1/3
      b               1  33.33%      1/3
      c               1  33.33%      1/3
      all clips       3    100%        1

      sound  shortest gap  average   longest  within 1
      a = b             1     1.50         2    50.00%
      c                 2     3.00  no limit        0%

         gap   plays  this or less
           1  33.33%        33.33%  #################
           2  50.00%        83.33%  #########################
           3   8.33%        91.67%  #####
      over 3   8.33%

      Target: at most 0% of plays repeat a sound within 1 play.
      Missed: 33.33% do.
      Up to 2 recordings of weight 1 won't do. Try `weighted ban 1`.

    mud: 2 clips, 2 sounds, shuffled bag

      clip       weight   share  exactly
      a               1  50.00%      1/2
      b               1  50.00%      1/2
      all clips       2    100%        1

      sound  shortest gap  average  longest  within 1
      a                 1     2.00        3    25.00%
      b                 1     2.00        3    25.00%

      gap   plays  this or less
        1  25.00%        25.00%  #############
        2  50.00%        75.00%  #########################
        3  25.00%          100%  #############

      Target: at most 5% of plays repeat a sound within 1 play.
      Missed: 25.00% do.
      Add 3 recordings of weight 1, and 4.00% will. No fewer will do.
      In sets of 2, add 4 recordings (2 sets), and 2.78% will.

    """
  with_tool(() => {
    expect run_command("--gaps 3", input: input) == CommandResult { stdout: expected }
  })
}

test "a rejected rule gets a line for sets too" with scenarios {
  input = """
    pool drip
    clip drop
    rule weighted ban 1
    target 50% within 2 in sets of 3
    """
  expected = """
    drip: 1 clip, 1 sound, weighted picks, no repeat within 1 play

      REJECTED: nothing is eligible to play after this sequence:
        drop

      drop  would repeat a sound within 1 play

      Target: at most 50% of plays repeat a sound within 2 plays.
      Add 2 recordings of weight 1, and 50.00% will. No fewer will do.
      In sets of 3, add 3 recordings (1 set), and 33.33% will.

    """
  with_tool(() => {
    expect run_command("", input: input) == CommandResult { exit_code: 1, stdout: expected }
  })
}

test "it never says to add sets that miss the target or leave a dead end" with scenarios {
  input = "pool p\nclip a weight 2\ntarget 0% within 1 in sets of 2\nrule bag ban 1"
  start = "  Add 1 recording of weight 2, and 0% will. No fewer will do.\n"
    + "  In sets of 2, that's 2 recordings (1 set), but they"
  with_tool(() => {
    hard = run_command("", input: input)
    expect hard.exit_code == 1 and hard.stdout.ends_with("{start} leave the rule a dead end.\n")
    soft = run_command("", input: "{input} soft")
    expect soft.exit_code == 0
    expect soft.stdout.ends_with("{start} miss the target: 1.85% will repeat.\n")
  })
}

test "giving up on sets has the usual exit code, which doesn't hide a rejection" with scenarios {
  (rule, exit_code) = each(("bag ban 1 soft; alike a b", 3), ("bag ban 3", 1))
  limit = each("--max-added", "--max-states")
  with_tool(() => {
    (code, text) = verdict("rule {rule}; target 4% within 1 in sets of 100", "{limit} 24")
    expect code == exit_code
    expect text.ends_with("\n  NOT SOLVED: in sets of 100, that's 100 recordings. Raise {limit}.\n")
  })
}

test "asking for sets adds a line after a number to add, and changes no other" (drawn: SmallPool) {
  small = drawn.cut_to(3).pool(each(Modifiers.all))
  target = each("0% within 1", "30% within 2 adding weight 1")
  options = Options { file: none, exact: false, max_states: 200, max_added: 3 }
  before = examined(parse.parse(written(small, target))[0], options)
  after = examined(parse.parse(written(small, "{target} in sets of 2"))[0], options)
  added = after.stdout.strip_prefix(before.stdout) else panic("a line changed")
  expect added.count("\n") == Int(before.stdout.ends_with("No fewer will do.\n"))
  expect after.exit_code
    == if before.exit_code == 0 and added.contains("NOT SOLVED") { 3 } else { before.exit_code }
}

test "uneven percentages get their advice, in sets too" with scenarios {
  input = """
    pool leaves
    clip a weight 50
    clip b weight 30
    clip c weight 20
    rule bag
    target 2% within 3 in sets of 4
    """
  expected = """
    leaves: 3 clips, 3 sounds, shuffled bag

      clip       weight   share  exactly
      a              50  50.00%      1/2
      b              30  30.00%     3/10
      c              20  20.00%      1/5
      all clips     100    100%        1

      sound  shortest gap  average  longest  within 3
      a                 1     2.00      101    87.51%
      b                 1     3.33      141    65.12%
      c                 1     5.00      161    47.64%

         gap   plays  this or less
           1  37.38%        37.38%  ###################
           2  22.04%        59.42%  ############
           3  13.40%        72.82%  #######
      over 3  27.18%

      Target: at most 2% of plays repeat a sound within 3 plays.
      Missed: 72.82% do.
      Add 142 recordings of weight 20, and 1.99% will. No fewer will do.
      In sets of 4, add 144 recordings (36 sets), and 1.96% will.

    """
  with_tool(() => {
    expect run_command("--gaps 3", input: input) == CommandResult { stdout: expected }
  })
}

test "a ban that can lock the order says so, with or without a target" with scenarios {
  input = """
    pool ring
    clip a
    clip b
    clip c
    clip d
    alike a b
    rule weighted ban 3 by clip
    target 20% within 1
    pool round
    clip a
    clip b
    clip c
    clip d
    alike a b
    rule bag ban 4 by clip soft
    """
  expected = """
    ring: 4 clips, 3 sounds, weighted picks, no repeat within 3 plays, by clip

      clip       weight   share  exactly
      a               1  25.00%      1/4
      b               1  25.00%      1/4
      c               1  25.00%      1/4
      d               1  25.00%      1/4
      all clips       4    100%        1

      sound  shortest gap  average  longest  within 1
      a = b             1     2.00        3    33.33%
      c                 4     4.00        4        0%
      d                 4     4.00        4        0%

      gap   plays  this or less
        1  16.67%        16.67%  #########
        2  16.67%        33.33%  #########
        3  16.67%        50.00%  #########
        4  50.00%          100%  #########################

      A ban this long can lock the order. These are averages, and one session may do worse.

      Target: at most 20% of plays repeat a sound within 1 play.
      Met: 16.67% do.
      No recordings need to be added.

    round: 4 clips, 3 sounds, shuffled bag, no repeat within 4 plays, by clip, soft

      clip       weight   share  exactly
      a               1  25.00%      1/4
      b               1  25.00%      1/4
      c               1  25.00%      1/4
      d               1  25.00%      1/4
      all clips       4    100%        1

      sound  shortest gap  average  longest  within 4
      a = b             1     2.00        3      100%
      c                 4     4.00        4      100%
      d                 4     4.00        4      100%

      gap   plays  this or less
        1  16.67%        16.67%  #########
        2  16.67%        33.33%  #########
        3  16.67%        50.00%  #########
        4  50.00%          100%  #########################

      The ban gives way on 100% of plays.

      A ban this long can lock the order. These are averages, and one session may do worse.

    """
  with_tool(() => {
    expect run_command("--gaps 4", input: input) == CommandResult { stdout: expected }
  })
}

test "nothing is said of a lock with a shorter ban, no alike clips, three clips or a ban by sound"
    with scenarios {
  input = """
    pool shorter
    clip a
    clip b
    clip c
    clip d
    alike a b
    rule weighted ban 2 by clip
    pool unlike
    clip a
    clip b
    clip c
    clip d
    rule weighted ban 3 by clip
    pool three
    clip a
    clip b
    clip c
    alike a b
    rule weighted ban 2 by clip
    pool by_sound
    clip a
    clip b
    clip c
    clip d
    alike a b
    rule weighted ban 3 soft
    """
  expected = """
    shorter: 4 clips, 3 sounds, weighted picks, no repeat within 2 plays, by clip

      clip       weight   share  exactly
      a               1  25.00%      1/4
      b               1  25.00%      1/4
      c               1  25.00%      1/4
      d               1  25.00%      1/4
      all clips       4    100%        1

      sound  shortest gap  average   longest  within 2
      a = b             1     2.00         3    66.67%
      c                 3     4.00  no limit        0%
      d                 3     4.00  no limit        0%

         gap   plays  this or less
           1  16.67%        16.67%  #########
           2  16.67%        33.33%  #########
      over 2  66.67%

    unlike: 4 clips, 4 sounds, weighted picks, no repeat within 3 plays, by clip

      clip       weight   share  exactly
      a               1  25.00%      1/4
      b               1  25.00%      1/4
      c               1  25.00%      1/4
      d               1  25.00%      1/4
      all clips       4    100%        1

      sound  shortest gap  average  longest  within 2
      a                 4     4.00        4        0%
      b                 4     4.00        4        0%
      c                 4     4.00        4        0%
      d                 4     4.00        4        0%

         gap  plays  this or less
           1     0%            0%
           2     0%            0%
      over 2   100%

    three: 3 clips, 2 sounds, weighted picks, no repeat within 2 plays, by clip

      clip       weight   share  exactly
      a               1  33.33%      1/3
      b               1  33.33%      1/3
      c               1  33.33%      1/3
      all clips       3    100%        1

      sound  shortest gap  average  longest  within 2
      a = b             1     1.50        2      100%
      c                 3     3.00        3        0%

         gap   plays  this or less
           1  33.33%        33.33%  #################
           2  33.33%        66.67%  #################
      over 2  33.33%

    by_sound: 4 clips, 3 sounds, weighted picks, no repeat within 3 plays, soft

      clip       weight   share  exactly
      a               1  16.67%      1/6
      b               1  16.67%      1/6
      c               1  33.33%      1/3
      d               1  33.33%      1/3
      all clips       4    100%        1

      sound  shortest gap  average  longest  within 2
      a = b             3     3.00        3        0%
      c                 3     3.00        3        0%
      d                 3     3.00        3        0%

         gap  plays  this or less
           1     0%            0%
           2     0%            0%
      over 2   100%

      The ban gives way on 100% of plays.

    """
  with_tool(() => {
    expect run_command("--gaps 2", input: input) == CommandResult { stdout: expected }
  })
}

// Whether two sessions can have different parts of their plays repeat, within any number to 8.
fn sessions_differ(small: Pool, states: [List<model.Pick>]) -> Bool {
  figures = exact_model.sessions(states)
    .map(chances => exact_model.all_gap_chances(small, states, chances, 8))
  figures.any(session => session != figures[0])
}

const lock_warning = "These are averages, and one session may do worse."

// This goes by the model's sessions, and not by the rule for when to warn.
test "sessions never differ without a warning" (
  first: OneTo3,
  more: (SmallClip, SmallClip, SmallClip),
  method: Method,
  is_soft: Bool,
) {
  drawn = SmallPool { first, more: [more.0, more.1, more.2], method, ban: each(1, 2, 3) }
  small = drawn.pool(if is_soft { each(:soft, :by_clip_soft) } else { each(:neither, :by_clip) })
  states = model.picks_by_state(small)
  if model.plays_to_dead_end(states) is not none or not sessions_differ(small, states) { return }

  expect examined(small, Options { file: none, exact: false }).stdout.contains(lock_warning)
}

test "the warning of a lock goes by the pool as listed, and only if it's solved" with scenarios {
  (lines, arguments, is_warned) = each(
    ("clip d; rule bag seam 3 by clip; target 5% within 1", "", true),
    ("rule weighted ban 3 by clip soft; target 20% within 1", "", false),
    ("clip d; rule weighted ban 4 by clip; target 20% within 1", "", false),
    ("clip d; rule weighted ban 3 by clip", "--max-states 2", false),
  )
  with_tool(() => {
    run = run_command(arguments, input: "{three_clips}alike a b\n{file_of(lines)}")
    expect run.exit_code != 2 and run.stdout.contains(lock_warning) == is_warned
  })
}
