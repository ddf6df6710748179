// Compares what's printed for generated pools with the exact model.
import ../exact_model
import ../fraction { ratio, total }
import ../main { Options, examined, rows_of }
import ../model
import ../parse
import ../pool { Method, Pool }
import ../samples { Modifiers, OneTo3, SmallClip, SmallPool, written }
import ./locks { lock_warning }

// Whether two sessions can have different parts of their plays repeat, within any number to 8.
fn sessions_differ(small: Pool, states: [List<model.Pick>]) -> Bool {
  figures = exact_model.sessions(states)
    .map(chances => exact_model.all_gap_chances(small, states, chances, 8))
  figures.any(session => session != figures[0])
}

// The proofs and the other tests stop at the figures. This follows them to their rows and columns.
test "the printed figures are the model's" (drawn: SmallPool) {
  small = drawn.cut_to(4).pool(each(Modifiers.all))
  listed = copy parse.parse(written(small, "50% within 3"))[0]
  run = examined(listed, Options { file: none, gaps: 2, exact: true, max_added: 1 })
  states = model.picks_by_state(small)
  expect (run.exit_code == 1) == (model.plays_to_dead_end(states) is not none)
  if run.exit_code == 1 { return }

  rows = rows_of(run)
  chances = exact_model.long_run(states)
  for at, clip in small.clips {
    share = exact_model.share(states, chances, at)
    expect rows.has("{clip.name} {clip.weight} {share.percent()} {share.exact()}")
  }

  for alike in small.clips.chunks_by(clip => clip.sound) {
    own = exact_model.gap_chances(small, states, chances, alike[0].sound, 30)
    share = total(List.filled_by(small.clips.size, at => {
      if small.clips[at].sound == alike[0].sound {
        exact_model.share(states, chances, at)
      } else {
        ratio(0, 1)
      }
    }))

    shortest = own.find_where(chance => not chance.is_zero()) else panic("a sound never repeats")
    last = own.find_last_where(chance => not chance.is_zero()) else panic("a sound never repeats")
    longest = if last == 30 { "no limit" } else { "{last}" }
    within = total(own[..4]).mul(share.inverse())
    names = alike.map(clip => clip.name).join(" = ")
    expect rows.has("{names} {shortest} {share.inverse().exact()} {longest} {within.exact()}")
  }

  by_gap = exact_model.all_gap_chances(small, states, chances, 3)
  for gap in 1..=2 {
    row = "{gap} {by_gap[gap].exact()} {total(by_gap[..gap + 1]).exact()}"
    is_past_longest = total(by_gap[..gap]).is_one()
    expect rows.any(printed => printed.trim_chars("#").trim() == row) != is_past_longest
  }

  later = ratio(1, 1).sub(total(by_gap[..3]))
  expect rows.has("over 2 {later.exact()}") != later.is_zero()

  gives_way = "The ban gives way on {exact_model.gives_way(states, chances).exact()} of plays."
  expect rows.has(gives_way) == (small.rule.is_soft and small.rule.ban > 0)

  outcome = if total(by_gap).is_at_most(ratio(1, 2)) { "Met" } else { "Missed" }
  expect rows.has("{outcome}: {total(by_gap).exact()} do.")
}

// This goes by the model's sessions, and not by the rule for when to warn.
test "sessions never differ without a warning" (
  first: OneTo3,
  more: (SmallClip, SmallClip, SmallClip),
  method: Method,
  is_soft: Bool,
) {
  drawn = SmallPool { first, more: [more.0, more.1, more.2], method, ban: each(1, 2, 3) }
  small = drawn.pool(if is_soft { each(:soft, :by_clip_soft) } else { each(:neither, :by_clip) })
  states = model.picks_by_state(small)
  if model.plays_to_dead_end(states) is not none or not sessions_differ(small, states) { return }

  expect examined(small, Options { file: none, exact: false }).stdout.contains(lock_warning)
}
