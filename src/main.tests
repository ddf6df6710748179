// These tests run the real main on a simulated machine.
import server/scenarios { CommandResult, run_command }
import ./exact_model
import ./fraction { ratio, total }
import ./model
import ./pool { Method }
import ./samples { Modifiers, OneTo3, SmallClip, SmallPool, file_of }

const three_clips = "pool wood\nclip a\nclip b\nclip c\n"
const stuck = "pool tile\nclip a\nclip b\nclip c\nalike a b\nrule bag ban 1\n"

const saved_reports = embed "command/reports/"

// Runs the real main on a simulated machine. Its standard input is these lines.
pub fn footstep(arguments: Str, lines: Str = "", files: [(Str, [u8])] = []) -> CommandResult {
  var result = CommandResult {}
  scenarios.run(main, autostart: false, files: files, () => {
    result = run_command(arguments, input: file_of(lines))
  })

  result
}

// A run that prints just command/reports/NAME.txt.
pub fn saved(name: Str, exit_code: Int = 0) -> CommandResult {
  (_, bytes) = saved_reports.first_where(((file, _)) => file == "{name}.txt")
    else panic("there's no report of that name")
  CommandResult { exit_code, stdout: bytes.utf8() else panic("the report isn't text") }
}

// Whether it printed this line, however its words are spaced.
pub fn prints(run: CommandResult, line: Str) -> Bool {
  run.stdout.lines().any(printed => printed.words().list().join(" ") == line)
}

pub fn ends_with_line(run: CommandResult, line: Str) -> Bool {
  run.stdout.ends_with("\n  {line}\n")
}

fn with_tool(scene: fn()) {
  scenarios.run(main, autostart: false, files: [("wood", "{three_clips}rule bag\n")], scene)
}

// What's printed under one pool's heading. This needs no machine, so it suits generated pools.
pub fn examined(listed: Pool, options: Options) -> CommandResult {
  var stdout = ""
  status = examine(listed, options, text => stdout.add(text))
  CommandResult { exit_code: status.exit_code, stdout }
}

// A pool as a designer would write it, with each clip marked as alike to the one before if it is.
pub fn written(small: Pool, target: Str) -> Text {
  var text = "pool {small.name}\ntarget {target}\n"
  for at, clip in small.clips {
    text.add("clip {clip.name} weight {clip.weight}\n")
    if small.clips.get(at - 1) is some(before) and before.sound == clip.sound {
      text.add("alike {clip.name} {before.name}\n")
    }
  }

  rule = match small.rule.method {
    :weighted => "weighted ban"
    :bag => "bag ban"
    :seam => "bag seam"
  }

  by_clip = if small.rule.is_by_clip { " by clip" } else { "" }
  soft = if small.rule.is_soft { " soft" } else { "" }
  "{text}rule {rule} {small.rule.ban}{by_clip}{soft}"
}

// The proofs and the other tests stop at the figures. This follows them to their rows and columns.
test "the printed figures are the model's" (drawn: SmallPool) {
  small = drawn.cut_to(4).pool(each(Modifiers.all))
  listed = copy parse.parse(written(small, "50% within 3"))[0]
  run = examined(listed, Options { file: none, gaps: 2, exact: true, max_added: 1 })
  states = model.picks_by_state(small)
  expect (run.exit_code == 1) == (model.plays_to_dead_end(states) is not none)
  if run.exit_code == 1 { return }

  rows = run.stdout.lines().map(line => line.words().list().join(" "))
  chances = exact_model.long_run(states)
  for at, clip in small.clips {
    share = exact_model.share(states, chances, at)
    expect rows.has("{clip.name} {clip.weight} {share.percent()} {share.exact()}")
  }

  for alike in small.clips.chunks_by(clip => clip.sound) {
    own = exact_model.gap_chances(small, states, chances, alike[0].sound, 30)
    share = total(List.filled_by(small.clips.size, at => {
      if small.clips[at].sound == alike[0].sound {
        exact_model.share(states, chances, at)
      } else {
        ratio(0, 1)
      }
    }))

    shortest = own.find_where(chance => not chance.is_zero()) else panic("a sound never repeats")
    last = own.find_last_where(chance => not chance.is_zero()) else panic("a sound never repeats")
    longest = if last == 30 { "no limit" } else { "{last}" }
    within = total(own[..4]).mul(share.inverse())
    names = alike.map(clip => clip.name).join(" = ")
    expect rows.has("{names} {shortest} {share.inverse().exact()} {longest} {within.exact()}")
  }

  by_gap = exact_model.all_gap_chances(small, states, chances, 3)
  for gap in 1..=2 {
    row = "{gap} {by_gap[gap].exact()} {total(by_gap[..gap + 1]).exact()}"
    is_past_longest = total(by_gap[..gap]).is_one()
    expect rows.any(printed => printed.trim_chars("#").trim() == row) != is_past_longest
  }

  later = ratio(1, 1).sub(total(by_gap[..3]))
  expect rows.has("over 2 {later.exact()}") != later.is_zero()

  gives_way = "The ban gives way on {exact_model.gives_way(states, chances).exact()} of plays."
  expect rows.has(gives_way) == (small.rule.is_soft and small.rule.ban > 0)

  outcome = if total(by_gap).is_at_most(ratio(1, 2)) { "Met" } else { "Missed" }
  expect rows.has("{outcome}: {total(by_gap).exact()} do.")
}

test "locked orders count by how likely each is" with scenarios {
  input = """
    pool ring
    clip a weight 3
    clip b
    clip c weight 2
    clip d
    alike a b
    rule weighted ban 3 by clip
    """
  expected = """
    ring: 4 clips, 3 sounds, weighted picks, no repeat within 3 plays, by clip

      clip       weight   share  exactly
      a               3  25.00%      1/4
      b               1  25.00%      1/4
      c               2  25.00%      1/4
      d               1  25.00%      1/4
      all clips       7    100%        1

      sound  shortest gap  average  longest  within 8
      a = b             1        2        3         1
      c                 4        4        4         1
      d                 4        4        4         1

      gap  plays  this or less
        1  13/80         13/80  #########
        2   7/40         27/80  #########
        3  13/80           1/2  #########
        4    1/2             1  #########################

      A ban this long can lock the order. These are averages, and one session may do worse.

    """
  with_tool(() => {
    expect run_command("--exact", input: input) == CommandResult { stdout: expected }
  })
}

test "a ban that can lock the order says so, with or without a target" with scenarios {
  input = """
    pool ring
    clip a
    clip b
    clip c
    clip d
    alike a b
    rule weighted ban 3 by clip
    target 20% within 1
    pool round
    clip a
    clip b
    clip c
    clip d
    alike a b
    rule bag ban 4 by clip soft
    """
  expected = """
    ring: 4 clips, 3 sounds, weighted picks, no repeat within 3 plays, by clip

      clip       weight   share  exactly
      a               1  25.00%      1/4
      b               1  25.00%      1/4
      c               1  25.00%      1/4
      d               1  25.00%      1/4
      all clips       4    100%        1

      sound  shortest gap  average  longest  within 1
      a = b             1     2.00        3    33.33%
      c                 4     4.00        4        0%
      d                 4     4.00        4        0%

      gap   plays  this or less
        1  16.67%        16.67%  #########
        2  16.67%        33.33%  #########
        3  16.67%        50.00%  #########
        4  50.00%          100%  #########################

      A ban this long can lock the order. These are averages, and one session may do worse.

      Target: at most 20% of plays repeat a sound within 1 play.
      Met: 16.67% do.
      No recordings need to be added.

    round: 4 clips, 3 sounds, shuffled bag, no repeat within 4 plays, by clip, soft

      clip       weight   share  exactly
      a               1  25.00%      1/4
      b               1  25.00%      1/4
      c               1  25.00%      1/4
      d               1  25.00%      1/4
      all clips       4    100%        1

      sound  shortest gap  average  longest  within 4
      a = b             1     2.00        3      100%
      c                 4     4.00        4      100%
      d                 4     4.00        4      100%

      gap   plays  this or less
        1  16.67%        16.67%  #########
        2  16.67%        33.33%  #########
        3  16.67%        50.00%  #########
        4  50.00%          100%  #########################

      The ban gives way on 100% of plays.

      A ban this long can lock the order. These are averages, and one session may do worse.

    """
  with_tool(() => {
    expect run_command("--gaps 4", input: input) == CommandResult { stdout: expected }
  })
}

test "nothing is said of a lock with a shorter ban, no alike clips, three clips or a ban by sound"
    with scenarios {
  input = """
    pool shorter
    clip a
    clip b
    clip c
    clip d
    alike a b
    rule weighted ban 2 by clip
    pool unlike
    clip a
    clip b
    clip c
    clip d
    rule weighted ban 3 by clip
    pool three
    clip a
    clip b
    clip c
    alike a b
    rule weighted ban 2 by clip
    pool by_sound
    clip a
    clip b
    clip c
    clip d
    alike a b
    rule weighted ban 3 soft
    """
  expected = """
    shorter: 4 clips, 3 sounds, weighted picks, no repeat within 2 plays, by clip

      clip       weight   share  exactly
      a               1  25.00%      1/4
      b               1  25.00%      1/4
      c               1  25.00%      1/4
      d               1  25.00%      1/4
      all clips       4    100%        1

      sound  shortest gap  average   longest  within 2
      a = b             1     2.00         3    66.67%
      c                 3     4.00  no limit        0%
      d                 3     4.00  no limit        0%

         gap   plays  this or less
           1  16.67%        16.67%  #########
           2  16.67%        33.33%  #########
      over 2  66.67%

    unlike: 4 clips, 4 sounds, weighted picks, no repeat within 3 plays, by clip

      clip       weight   share  exactly
      a               1  25.00%      1/4
      b               1  25.00%      1/4
      c               1  25.00%      1/4
      d               1  25.00%      1/4
      all clips       4    100%        1

      sound  shortest gap  average  longest  within 2
      a                 4     4.00        4        0%
      b                 4     4.00        4        0%
      c                 4     4.00        4        0%
      d                 4     4.00        4        0%

         gap  plays  this or less
           1     0%            0%
           2     0%            0%
      over 2   100%

    three: 3 clips, 2 sounds, weighted picks, no repeat within 2 plays, by clip

      clip       weight   share  exactly
      a               1  33.33%      1/3
      b               1  33.33%      1/3
      c               1  33.33%      1/3
      all clips       3    100%        1

      sound  shortest gap  average  longest  within 2
      a = b             1     1.50        2      100%
      c                 3     3.00        3        0%

         gap   plays  this or less
           1  33.33%        33.33%  #################
           2  33.33%        66.67%  #################
      over 2  33.33%

    by_sound: 4 clips, 3 sounds, weighted picks, no repeat within 3 plays, soft

      clip       weight   share  exactly
      a               1  16.67%      1/6
      b               1  16.67%      1/6
      c               1  33.33%      1/3
      d               1  33.33%      1/3
      all clips       4    100%        1

      sound  shortest gap  average  longest  within 2
      a = b             3     3.00        3        0%
      c                 3     3.00        3        0%
      d                 3     3.00        3        0%

         gap  plays  this or less
           1     0%            0%
           2     0%            0%
      over 2   100%

      The ban gives way on 100% of plays.

    """
  with_tool(() => {
    expect run_command("--gaps 2", input: input) == CommandResult { stdout: expected }
  })
}

// Whether two sessions can have different parts of their plays repeat, within any number to 8.
fn sessions_differ(small: Pool, states: [List<model.Pick>]) -> Bool {
  figures = exact_model.sessions(states)
    .map(chances => exact_model.all_gap_chances(small, states, chances, 8))
  figures.any(session => session != figures[0])
}

const lock_warning = "These are averages, and one session may do worse."

// This goes by the model's sessions, and not by the rule for when to warn.
test "sessions never differ without a warning" (
  first: OneTo3,
  more: (SmallClip, SmallClip, SmallClip),
  method: Method,
  is_soft: Bool,
) {
  drawn = SmallPool { first, more: [more.0, more.1, more.2], method, ban: each(1, 2, 3) }
  small = drawn.pool(if is_soft { each(:soft, :by_clip_soft) } else { each(:neither, :by_clip) })
  states = model.picks_by_state(small)
  if model.plays_to_dead_end(states) is not none or not sessions_differ(small, states) { return }

  expect examined(small, Options { file: none, exact: false }).stdout.contains(lock_warning)
}

test "the warning of a lock goes by the pool as listed, and only if it's solved" with scenarios {
  (lines, arguments, is_warned) = each(
    ("clip d; rule bag seam 3 by clip; target 5% within 1", "", true),
    ("rule weighted ban 3 by clip soft; target 20% within 1", "", false),
    ("clip d; rule weighted ban 4 by clip; target 20% within 1", "", false),
    ("clip d; rule weighted ban 3 by clip", "--max-states 2", false),
  )
  with_tool(() => {
    run = run_command(arguments, input: "{three_clips}alike a b\n{file_of(lines)}")
    expect run.exit_code != 2 and run.stdout.contains(lock_warning) == is_warned
  })
}
