// These tests run the real main on a simulated machine.
import server/scenarios { CommandResult, run_command }
import ./exact_model
import ./fraction { ratio, total }
import ./model
import ./pool { Method }
import ./command/locks { lock_warning }
import ./samples { Modifiers, OneTo3, SmallClip, SmallPool, file_of }

const three_clips = "pool wood\nclip a\nclip b\nclip c\n"
const stuck = "pool tile\nclip a\nclip b\nclip c\nalike a b\nrule bag ban 1\n"

const saved_reports = embed "command/reports/"

// Runs the real main on a simulated machine. Its standard input is these lines.
pub fn footstep(arguments: Str, lines: Str = "", files: [(Str, [u8])] = []) -> CommandResult {
  var result = CommandResult {}
  scenarios.run(main, autostart: false, files: files, () => {
    result = run_command(arguments, input: file_of(lines))
  })

  result
}

// A run that prints just command/reports/NAME.txt.
pub fn saved(name: Str, exit_code: Int = 0) -> CommandResult {
  (_, bytes) = saved_reports.first_where(((file, _)) => file == "{name}.txt")
    else panic("there's no report of that name")
  CommandResult { exit_code, stdout: bytes.utf8() else panic("the report isn't text") }
}

// Whether it printed this line, however its words are spaced.
pub fn prints(run: CommandResult, line: Str) -> Bool {
  run.stdout.lines().any(printed => printed.words().list().join(" ") == line)
}

pub fn ends_with_line(run: CommandResult, line: Str) -> Bool {
  run.stdout.ends_with("\n  {line}\n")
}

fn with_tool(scene: fn()) {
  scenarios.run(main, autostart: false, files: [("wood", "{three_clips}rule bag\n")], scene)
}

// What's printed under one pool's heading. This needs no machine, so it suits generated pools.
pub fn examined(listed: Pool, options: Options) -> CommandResult {
  var stdout = ""
  status = examine(listed, options, text => stdout.add(text))
  CommandResult { exit_code: status.exit_code, stdout }
}

// A pool as a designer would write it, with each clip marked as alike to the one before if it is.
pub fn written(small: Pool, target: Str) -> Text {
  var text = "pool {small.name}\ntarget {target}\n"
  for at, clip in small.clips {
    text.add("clip {clip.name} weight {clip.weight}\n")
    if small.clips.get(at - 1) is some(before) and before.sound == clip.sound {
      text.add("alike {clip.name} {before.name}\n")
    }
  }

  rule = match small.rule.method {
    :weighted => "weighted ban"
    :bag => "bag ban"
    :seam => "bag seam"
  }

  by_clip = if small.rule.is_by_clip { " by clip" } else { "" }
  soft = if small.rule.is_soft { " soft" } else { "" }
  "{text}rule {rule} {small.rule.ban}{by_clip}{soft}"
}

// The proofs and the other tests stop at the figures. This follows them to their rows and columns.
test "the printed figures are the model's" (drawn: SmallPool) {
  small = drawn.cut_to(4).pool(each(Modifiers.all))
  listed = copy parse.parse(written(small, "50% within 3"))[0]
  run = examined(listed, Options { file: none, gaps: 2, exact: true, max_added: 1 })
  states = model.picks_by_state(small)
  expect (run.exit_code == 1) == (model.plays_to_dead_end(states) is not none)
  if run.exit_code == 1 { return }

  rows = run.stdout.lines().map(line => line.words().list().join(" "))
  chances = exact_model.long_run(states)
  for at, clip in small.clips {
    share = exact_model.share(states, chances, at)
    expect rows.has("{clip.name} {clip.weight} {share.percent()} {share.exact()}")
  }

  for alike in small.clips.chunks_by(clip => clip.sound) {
    own = exact_model.gap_chances(small, states, chances, alike[0].sound, 30)
    share = total(List.filled_by(small.clips.size, at => {
      if small.clips[at].sound == alike[0].sound {
        exact_model.share(states, chances, at)
      } else {
        ratio(0, 1)
      }
    }))

    shortest = own.find_where(chance => not chance.is_zero()) else panic("a sound never repeats")
    last = own.find_last_where(chance => not chance.is_zero()) else panic("a sound never repeats")
    longest = if last == 30 { "no limit" } else { "{last}" }
    within = total(own[..4]).mul(share.inverse())
    names = alike.map(clip => clip.name).join(" = ")
    expect rows.has("{names} {shortest} {share.inverse().exact()} {longest} {within.exact()}")
  }

  by_gap = exact_model.all_gap_chances(small, states, chances, 3)
  for gap in 1..=2 {
    row = "{gap} {by_gap[gap].exact()} {total(by_gap[..gap + 1]).exact()}"
    is_past_longest = total(by_gap[..gap]).is_one()
    expect rows.any(printed => printed.trim_chars("#").trim() == row) != is_past_longest
  }

  later = ratio(1, 1).sub(total(by_gap[..3]))
  expect rows.has("over 2 {later.exact()}") != later.is_zero()

  gives_way = "The ban gives way on {exact_model.gives_way(states, chances).exact()} of plays."
  expect rows.has(gives_way) == (small.rule.is_soft and small.rule.ban > 0)

  outcome = if total(by_gap).is_at_most(ratio(1, 2)) { "Met" } else { "Missed" }
  expect rows.has("{outcome}: {total(by_gap).exact()} do.")
}

// Whether two sessions can have different parts of their plays repeat, within any number to 8.
fn sessions_differ(small: Pool, states: [List<model.Pick>]) -> Bool {
  figures = exact_model.sessions(states)
    .map(chances => exact_model.all_gap_chances(small, states, chances, 8))
  figures.any(session => session != figures[0])
}

// This goes by the model's sessions, and not by the rule for when to warn.
test "sessions never differ without a warning" (
  first: OneTo3,
  more: (SmallClip, SmallClip, SmallClip),
  method: Method,
  is_soft: Bool,
) {
  drawn = SmallPool { first, more: [more.0, more.1, more.2], method, ban: each(1, 2, 3) }
  small = drawn.pool(if is_soft { each(:soft, :by_clip_soft) } else { each(:neither, :by_clip) })
  states = model.picks_by_state(small)
  if model.plays_to_dead_end(states) is not none or not sessions_differ(small, states) { return }

  expect examined(small, Options { file: none, exact: false }).stdout.contains(lock_warning)
}
