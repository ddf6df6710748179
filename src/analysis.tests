import ./model { SmallBan, SmallClip, SmallWeight }
import ./pool { Method }

// No small pool's bag has a gap this long, and every small pool with no longest gap can have it.
const far = 15
const noise = 1e-10

fn is_near(exact: Fraction, expected: F64) -> Bool {
  value = exact.top.to_integer().divide_to_float(exact.bottom.to_integer()) else return false
  (value - expected).abs() < noise
}

fn compare_with_model(small: Pool) {
  states = model.picks_by_state(small)
  outcome = analyze(small, far, 10_000)
  expect (outcome is :rejected(_)) == (model.plays_to_dead_end(states) is not none)
  :solved(figures) = outcome else return

  chances = model.long_run(states)
  expect figures.shares.size == small.clips.size
  for clip, share in figures.shares { expect is_near(share, model.share(states, chances, clip)) }

  var repeats = List.filled(far + 1, 0.0)
  for sound, solved in figures.sounds() {
    by_gap = model.gap_chances(small, states, chances, sound, far)
    for gap in 0..=far {
      expect is_near(solved.share.mul(solved.within[gap]), by_gap[..gap + 1].sum())
      repeats[gap] += by_gap[..gap + 1].sum()
    }

    expect by_gap.find_where(chance => chance > noise) == solved.shortest
    if solved.longest is some(longest) {
      expect by_gap.find_last_where(chance => chance > noise) == longest
      mean = List.filled_by(far + 1, gap => F64(gap) * by_gap[gap]).sum() / by_gap.sum()
      expect is_near(solved.average(), mean)
    } else {
      expect by_gap[far] > 0.0 and not small.rule.uses_bag()
    }
  }

  for gap, chance in repeats { expect is_near(figures.repeats_within(gap), chance) }
}

test "every figure matches the model" (
  first: SmallWeight,
  more: List<SmallClip>,
  method: Method,
  ban: SmallBan,
) {
  compare_with_model(model.small_pool(first, more, method, ban))
}

test "every figure matches the model, for each rule on pools of four" {
  more = [
    SmallClip { weight: each(1, 2), is_like_previous: false },
    SmallClip { weight: 1, is_like_previous: false },
    SmallClip { weight: 1, is_like_previous: each(false, true) },
  ]
  compare_with_model(model.small_pool(each(1, 2, 3), more, each(Method.all), each(0, 1, 2, 3)))
}
