import ./exact_model
import ./fraction { ratio, total }
import ./model { SmallBan, SmallClip, SmallWeight }
import ./pool { Clip, Method, Rule, Weight }

fn compare_with_model(small: Pool) {
  // No bag has a gap this long, and every pool here with no longest gap can have it.
  far = if small.rule.uses_bag() { max(2 * small.sound_weights().sum() + 1, 15) } else { 15 }
  states = model.picks_by_state(small)
  outcome = analyze(small, far, 10_000)
  expect (outcome is :rejected(_)) == (model.plays_to_dead_end(states) is not none)
  :solved(figures) = outcome else return

  chances = exact_model.long_run(states)
  expect figures.shares
    == List.filled_by(small.clips.size, clip => exact_model.share(states, chances, clip))

  expect figures.gives_way() == exact_model.gives_way(states, chances)

  var repeats = List.filled(far + 1, ratio(0, 1))
  for sound, solved in figures.sounds() {
    by_gap = exact_model.gap_chances(small, states, chances, sound, far)
    for gap in 0..=far {
      expect solved.share.mul(solved.within(gap)) == total(by_gap[..gap + 1])
      repeats[gap] = repeats[gap].add(total(by_gap[..gap + 1]))
    }

    expect by_gap.find_where(chance => not chance.is_zero()) == solved.shortest
    if solved.longest is some(longest) {
      expect by_gap.find_last_where(chance => not chance.is_zero()) == longest
      plays = total(List.filled_by(far + 1, gap => ratio(gap, 1).mul(by_gap[gap])))
      expect solved.average() == plays.mul(total(by_gap).inverse())
    } else {
      expect not by_gap[far].is_zero() and not small.rule.uses_bag()
    }
  }

  for gap, chance in repeats { expect figures.repeats_within(gap) == chance }
}

test "every figure matches the model" (
  first: SmallWeight,
  more: List<SmallClip>,
  method: Method,
  ban: SmallBan,
) {
  compare_with_model(model.small_pool(first, more, method, ban))
}

test "every figure matches the model, for each rule on pools of four" {
  more = [
    SmallClip { weight: each(1, 2), is_like_previous: false },
    SmallClip { weight: 1, is_like_previous: false },
    SmallClip { weight: 1, is_like_previous: each(false, true) },
  ]
  compare_with_model(model.small_pool(each(1, 2, 3), more, each(Method.all), each(0, 1, 2, 3)))
}

test "every figure by clip matches the model" (
  first: SmallWeight,
  more: List<SmallClip>,
  method: Method,
  ban: SmallBan,
) {
  compare_with_model(model.worded(model.small_pool(first, more, method, ban), true))
}

// A ban of 3 locks these into an order, and the weights make some orders likelier than others.
test "every figure by clip matches the model, for each rule on pools of four" {
  more = [
    SmallClip { weight: 1, is_like_previous: true },
    SmallClip { weight: each(1, 2), is_like_previous: false },
    SmallClip { weight: 1, is_like_previous: each(false, true) },
  ]
  plain = model.small_pool(each(1, 2, 3), more, each(Method.all), each(0, 1, 2, 3))
  compare_with_model(model.worded(plain, true))
}

test "every figure of a soft rule matches the model" (
  first: SmallWeight,
  more: List<SmallClip>,
  method: Method,
  ban: SmallBan,
  is_by_clip: Bool,
) {
  compare_with_model(model.worded(model.small_pool(first, more, method, ban), is_by_clip, true))
}

// A seam only gives way where its ban covers every unit, and the longest here outlast a whole bag.
test "every figure of a soft rule matches the model, for each rule on pools of three" {
  more = [
    SmallClip { weight: each(1, 2), is_like_previous: each(false, true) },
    SmallClip { weight: 1, is_like_previous: false },
  ]
  plain = model.small_pool(each(1, 3), more, each(Method.all), 0)
  rule = Rule { ..plain.rule, ban: each(1..=6), is_by_clip: each(false, true), is_soft: true }
  compare_with_model(Pool { ..plain, rule })
}

test "`soft` changes no figure of a rule that has no dead end, and saves any that has" (
  first: SmallWeight,
  more: List<SmallClip>,
  method: Method,
  ban: SmallBan,
  is_by_clip: Bool,
) {
  plain = model.small_pool(first, more, method, ban)
  :solved(soft) = analyze(model.worded(plain, is_by_clip, true), 15, 10_000)
    else panic("a soft rule was rejected")
  :solved(hard) = analyze(model.worded(plain, is_by_clip), 15, 10_000) else return
  expect soft == hard and soft.gives_way().is_zero()
}

test "a soft ban of a billion plays is solved like one of a few bags" {
  clips: List<(Weight, SoundLabel)> = [(3, 0), (1, 0), (2, 1), (1, 2)]
  rule = Rule { method: each(Method.all), ban: 21, is_by_clip: each(false, true), is_soft: true }
  expect solve(pool_of(clips, Rule { ..rule, ban: pool.max_number }), 15, 10_000)
    == solve(pool_of(clips, rule), 15, 10_000)
}

test "looking past the longest gap changes nothing, however far" (
  first: SmallWeight,
  more: List<SmallClip>,
  method: Method,
  ban: SmallBan,
) {
  small = model.small_pool(first, more, method, ban)
  :solved(near) = analyze(small, 15, 10_000) else return
  if near.sounds().any(sound => sound.longest is none) { return }

  far = solve(small, pool.max_number, 10_000)
  for plays in 0..=15 {
    expect far.repeats_within(plays) == near.repeats_within(plays)
  }

  expect far.repeats_within(pool.max_number).is_one()
}

type SoundLabel = Int where 0 <= it < 6

// Clips with one label are alike, wherever they are in the list.
fn pool_of(listed: [(Weight, SoundLabel)], rule: Rule) -> Pool {
  var sounds = Map<Int, Bool>(), clips = List<Clip>()
  for (weight, label) in listed {
    clips.push(Clip {
      name: "c{clips.size}",
      weight,
      sound: sounds.position_or_insert(label, true),
    })
  }

  Pool { name: "p", clips, rule }
}

type AnyClips = List<(Weight, SoundLabel)> where 1 <= it.size <= 4

test "weighted picks match the model, whatever the weights" (clips: AnyClips, ban: SmallBan) {
  compare_with_model(pool_of(clips, Rule {
    method: :weighted,
    ban,
    is_by_clip: each(false, true),
    is_soft: each(false, true),
  }))
}

test "weights that floats couldn't tell apart match the model" {
  clips: List<(Weight, SoundLabel)> = [
    (1_000_000_000, 0),
    (999_999_999, 1),
    (1, 2),
    (999_999_937, 3),
    (1_000_000_000, 0),
  ]
  compare_with_model(pool_of(clips, Rule { method: :weighted, ban: each(0..=4) }))
}

type Copies = Int where 1 <= it <= 6
type BagClips = List<(Copies, SoundLabel)> where 1 <= it.size <= 3

test "bags match the model, with up to six copies" (clips: BagClips, is_seam: Bool, ban: SmallBan) {
  listed: List<(Weight, SoundLabel)> = clips.map(((copies, label)) => (Weight(copies), label))
  compare_with_model(pool_of(listed, Rule { method: if is_seam { :seam } else { :bag }, ban }))
}

test "longer bans match the model" {
  clips: List<(Weight, SoundLabel)> = [(each(1, 2), 0), (1, 1), (1, 2), (1, 3), (1, 4)]
  compare_with_model(pool_of(clips, Rule { method: each(Method.all), ban: each(4, 5) }))
}

test "bags with many copies match the model" {
  clips: List<(Weight, SoundLabel)> = [(each(4, 9), 0), (4, each(0, 1)), (each(1, 4), each(0, 2))]
  compare_with_model(pool_of(clips, Rule { method: each(:bag, :seam), ban: each(0, 1, 2) }))
}

test "soft bags with many copies match the model" {
  clips: List<(Weight, SoundLabel)> = [(each(4, 9), 0), (2, 1), (1, each(0, 2))]
  plain = pool_of(clips, Rule { method: each(:bag, :seam), ban: each(1, 2, 3) })
  compare_with_model(model.worded(plain, each(false, true), true))
}

test "the small pool with the most states matches the model" {
  clips: List<(Weight, SoundLabel)> = [(2, 0), (2, 1), (1, 2), (1, 3), (1, 4)]
  compare_with_model(pool_of(clips, Rule { method: :seam, ban: 3 }))
}

test "the exact model agrees with the one in floats" (
  first: SmallWeight,
  more: List<SmallClip>,
  method: Method,
  ban: SmallBan,
) {
  states = model.picks_by_state(model.small_pool(first, more.first_items(3), method, ban))
  if model.plays_to_dead_end(states) is not none { return }

  rough = model.long_run(states)
  for state, exact in exact_model.long_run(states) {
    value = exact.top.to_integer().divide_to_float(exact.bottom.to_integer()) else panic("no float")
    expect (value - rough[state]).abs() < 1e-10
  }
}
