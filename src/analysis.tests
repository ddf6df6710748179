import ./exact_model
import ./fraction { ratio, total }
import ./model
import ./pool { Method, Rule, Weight }
import ./samples { Modifiers, OneTo6, SmallBan, SmallClip, SmallPool, SoundLabel, labeled_pool }

fn compare_with_model(small: Pool) {
  // No bag has a gap this long, and every pool here with no longest gap can have it.
  far = if small.rule.uses_bag() { max(2 * small.sound_weights().sum() + 1, 15) } else { 15 }
  states = model.picks_by_state(small)
  outcome = analyze(small, far, 10_000)
  expect (outcome is :rejected(_)) == (model.plays_to_dead_end(states) is not none)
  :solved(figures) = outcome else return

  chances = exact_model.long_run(states)
  expect figures.shares
    == List.filled_by(small.clips.size, clip => exact_model.share(states, chances, clip))

  expect figures.gives_way() == exact_model.gives_way(states, chances)

  for sound, solved in figures.sounds() {
    by_gap = exact_model.gap_chances(small, states, chances, sound, far)
    for gap in 0..=far {
      expect solved.share.mul(solved.within(gap)) == total(by_gap[..gap + 1])
    }

    expect by_gap.find_where(chance => not chance.is_zero()) == solved.shortest
    if solved.longest is some(longest) {
      expect by_gap.find_last_where(chance => not chance.is_zero()) == longest
      plays = total(List.filled_by(far + 1, gap => ratio(gap, 1).mul(by_gap[gap])))
      expect solved.average() == plays.mul(total(by_gap).inverse())
    } else {
      expect not by_gap[far].is_zero() and not small.rule.uses_bag()
    }
  }

  all_gaps = exact_model.all_gap_chances(small, states, chances, far)
  for gap in 0..=far {
    expect figures.repeats_within(gap) == total(all_gaps[..gap + 1])
  }
}

test "every figure matches the model" (drawn: SmallPool) { compare_with_model(drawn.pool()) }

test "every figure matches the model, for each rule on pools of four" {
  more = [
    SmallClip { weight: each(1, 2), is_like_previous: false },
    SmallClip { weight: 1, is_like_previous: false },
    SmallClip { weight: 1, is_like_previous: each(false, true) },
  ]
  chosen = SmallPool { first: each(1, 2, 3), more, method: each(Method.all), ban: each(0, 1, 2, 3) }
  compare_with_model(chosen.pool())
}

test "every figure by clip matches the model" (drawn: SmallPool) {
  compare_with_model(drawn.pool(:by_clip))
}

// A ban of 3 locks these into an order, and the weights make some orders likelier than others.
test "every figure by clip matches the model, for each rule on pools of four" {
  more = [
    SmallClip { weight: 1, is_like_previous: true },
    SmallClip { weight: each(1, 2), is_like_previous: false },
    SmallClip { weight: 1, is_like_previous: each(false, true) },
  ]
  chosen = SmallPool { first: each(1, 2, 3), more, method: each(Method.all), ban: each(0, 1, 2, 3) }
  compare_with_model(chosen.pool(:by_clip))
}

test "every figure of a soft rule matches the model" (drawn: SmallPool, is_by_clip: Bool) {
  compare_with_model(drawn.pool(if is_by_clip { :by_clip_soft } else { :soft }))
}

// A seam only gives way where its ban covers every unit, and the longest here outlast a whole bag.
test "every figure of a soft rule matches the model, for each rule on pools of three" {
  clips = [(each(1, 3), 0), (each(1, 2), each(0, 1)), (1, 2)]
  rule = each(Modifiers.soft, :by_clip_soft).rule(each(Method.all), each(1..=6))
  compare_with_model(labeled_pool(clips, rule))
}

test "`soft` changes no figure of a rule that has no dead end, and saves any that has" (
  drawn: SmallPool,
  is_by_clip: Bool,
) {
  :solved(soft) = analyze(drawn.pool(if is_by_clip { :by_clip_soft } else { :soft }), 15, 10_000)
    else panic("a soft rule was rejected")
  :solved(hard) =
    analyze(drawn.pool(if is_by_clip { :by_clip } else { :neither }), 15, 10_000) else return
  expect soft == hard and soft.gives_way().is_zero()
}

test "a soft ban of a billion plays is solved like one of a few bags" {
  clips = [(3, 0), (1, 0), (2, 1), (1, 2)]
  rule = Rule { method: each(Method.all), ban: 21, is_by_clip: each(false, true), is_soft: true }
  expect solve(labeled_pool(clips, Rule { ..rule, ban: pool.max_number }), 15, 10_000)
    == solve(labeled_pool(clips, rule), 15, 10_000)
}

test "looking past the longest gap changes nothing, however far" (drawn: SmallPool) {
  small = drawn.pool()
  :solved(near) = analyze(small, 15, 10_000) else return
  if near.sounds().any(sound => sound.longest is none) { return }

  far = solve(small, pool.max_number, 10_000)
  for plays in 0..=15 {
    expect far.repeats_within(plays) == near.repeats_within(plays)
  }

  expect far.repeats_within(pool.max_number).is_one()
}

type AnyClips = List<(Weight, SoundLabel)> where 1 <= it.size <= 4

test "weighted picks match the model, whatever the weights" (clips: AnyClips, ban: SmallBan) {
  listed = clips.map(((weight, label)) => (Int(weight), Int(label)))
  compare_with_model(labeled_pool(listed, each(Modifiers.all).rule(:weighted, ban)))
}

test "weights that floats couldn't tell apart match the model" {
  clips = [(1_000_000_000, 0), (999_999_999, 1), (1, 2), (999_999_937, 3), (1_000_000_000, 0)]
  compare_with_model(labeled_pool(clips, Rule { method: :weighted, ban: each(0..=4) }))
}

type BagClips = List<(OneTo6, SoundLabel)> where 1 <= it.size <= 3

test "bags match the model, with up to six copies" (clips: BagClips, is_seam: Bool, ban: SmallBan) {
  listed = clips.map(((weight, label)) => (Int(weight), Int(label)))
  compare_with_model(labeled_pool(listed, Rule { method: if is_seam { :seam } else { :bag }, ban }))
}

test "longer bans match the model" {
  clips = [(each(1, 2), 0), (1, 1), (1, 2), (1, 3), (1, 4)]
  compare_with_model(labeled_pool(clips, Rule { method: each(Method.all), ban: each(4, 5) }))
}

test "bags with many copies match the model" {
  clips = [(each(4, 9), 0), (4, each(0, 1)), (each(1, 4), each(0, 2))]
  compare_with_model(labeled_pool(clips, Rule { method: each(:bag, :seam), ban: each(0, 1, 2) }))
}

test "soft bags with many copies match the model" {
  clips = [(each(4, 9), 0), (2, 1), (1, each(0, 2))]
  rule = each(Modifiers.soft, :by_clip_soft).rule(each(:bag, :seam), each(1, 2, 3))
  compare_with_model(labeled_pool(clips, rule))
}

test "the small pool with the most states matches the model" {
  clips = [(2, 0), (2, 1), (1, 2), (1, 3), (1, 4)]
  compare_with_model(labeled_pool(clips, Rule { method: :seam, ban: 3 }))
}

test "the exact model agrees with the one in floats" (drawn: SmallPool) {
  states = model.picks_by_state(drawn.cut_to(4).pool())
  if model.plays_to_dead_end(states) is not none { return }

  rough = model.long_run(states)
  for state, exact in exact_model.long_run(states) {
    value = exact.top.to_integer().divide_to_float(exact.bottom.to_integer()) else panic("no float")
    expect (value - rough[state]).abs() < 1e-10
  }
}
