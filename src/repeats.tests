import ./exact_model
import ./memory
import ./model
import ./pool { Rule, max_number }
import ./samples { Modifiers, OneTo4, OneTo12, OneTo20, OneTo30, SmallPool, labeled_pool }

const plenty = 100_000

// Tries every `within` up to one that's past a bag's longest gap.
fn compare_with_model(small: Pool) {
  states = model.picks_by_state(small)
  if model.plays_to_dead_end(states) is not none { return }

  chances = exact_model.long_run(states)
  far = 2 * small.sound_weights().sum() + 1
  by_gap = exact_model.all_gap_chances(small, states, chances, far)
  for within in 1..=far {
    expect find(small, within, plenty).exactly() == fraction.total(by_gap[..within + 1])
  }
}

test "a plain bag's repeats are the model's" (drawn: SmallPool) {
  compare_with_model(SmallPool { ..drawn, method: each(:bag, :seam), ban: 0 }.pool())
}

test "every rule's repeats are the model's" (drawn: SmallPool, modifiers: Modifiers) {
  compare_with_model(drawn.cut_to(4).pool(modifiers))
}

// These are large enough for a middle, and a ban of 3 locks the last few into their orders.
test "a seam's repeats are the model's, for each ban on pools of four" {
  clips = [(each(1, 3), 0), (2, 1), (2, 2), (each(1, 2), each(0, 3))]
  rule = Rule { method: :seam, ban: each(1, 2, 3), is_by_clip: each(false, true) }
  compare_with_model(labeled_pool(clips, rule))
}

test "a bag's ban on single copies has the model's repeats" {
  clips = [(1, 0), (1, 1), (1, 2), (1, 3), (1, each(0, 4))]
  rule = Rule { method: :bag, ban: each(1, 2), is_by_clip: each(false, true), is_soft: true }
  compare_with_model(labeled_pool(clips, rule))
}

fn compare_with_whole_report(large: Pool, within: Int) {
  expect has_shuffled_middle(large) and shuffles_fit(Kinds.of(large), within, plenty)
  expect counted(Kinds.of(large), large.rule.ban, within, plenty).exactly()
    == analysis.solve(large, within, plenty).repeats_within(within)
}

test "a heavy plain bag's repeats are those of its whole report" (
  weights: (OneTo20, OneTo20, OneTo20),
  within: OneTo30,
) {
  heavy =
    labeled_pool([(weights.0, 0), (weights.1, 1), (weights.2, each(1, 2))], Rule { method: :bag })
  compare_with_whole_report(heavy, within)
}

test "a large seam's repeats are those of its whole report" (
  weights: (OneTo4, OneTo4, OneTo4),
  singles: OneTo12,
  is_by_clip: Bool,
  within: OneTo30,
) {
  var clips: List<(Int, Int)> = [(weights.0, 0), (weights.1, 0), (weights.2, 1), (2, 2)]
  for single in 0..singles { clips.push((1, 3 + single)) }

  large = labeled_pool(clips, Rule { method: :seam, ban: each(1, 2), is_by_clip })
  compare_with_whole_report(large, within)
}

test "leaps count against the limit on states" {
  clips = [(2, 0), (3, 1), (4, 2), (1, 3), (1, 4), (1, 5)]
  uneven = labeled_pool(clips, Rule { method: :seam, ban: 3 })
  expect has_shuffled_middle(uneven) and shuffles_fit(Kinds.of(uneven), 4, 300)
  expect counted(Kinds.of(uneven), uneven.rule.ban, 4, 300) fails TooManyLeaps {}
  expect counted(Kinds.of(uneven), uneven.rule.ban, 4, plenty) succeeds
  expect find(uneven, 4, 300) fails memory.TooManyStates {}
}

test "a bag whose shuffles are too large is still solved, if its plays fit the limit" {
  heavy = labeled_pool([(5, 0), (1, 1)], Rule { method: :bag })
  expect not shuffles_fit(Kinds.of(heavy), 6, 20)
  expect find(heavy, 6, 20).exactly()
    == counted(Kinds.of(heavy), heavy.rule.ban, 6, plenty).exactly()
}

test "a billion copies are counted, and so is a billion plays, but not both at once" {
  // The light clip and the play after it aren't repeats, unless it ends one bag and starts the
  // next.
  heavy = labeled_pool([(max_number, 0), (1, 1)], Rule { method: :bag })
  size = max_number + 1
  expect find(heavy, 1, plenty).exactly()
    == ratio(size - 2, size).add(ratio(2, size).mul(ratio(1, size * size)))
  expect find(labeled_pool([(2, 0), (1, 1)], Rule { method: :bag }), max_number, plenty)
    .exactly()
    .is_one()
  expect not shuffles_fit(Kinds.of(heavy), max_number, plenty)
}
