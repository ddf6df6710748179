import ./exact_model
import ./model { SmallClip, SmallWeight }
import ./pool { Clip, Rule, Weight, max_number }

const plenty = 100_000

// Clips with one number are alike. The numbers start at 0, and have no holes.
fn pool_of(listed: [(Weight, Size)], rule: Rule) -> Pool {
  Pool { name: "p", clips: listed.map(((weight, sound)) => Clip { name: "", weight, sound }), rule }
}

// Tries every `within` up to one that's past the longest gap.
fn compare_with_model(small: Pool) {
  states = model.picks_by_state(small)
  chances = exact_model.long_run(states)
  far = 2 * small.sound_weights().sum() + 1
  by_sound = List.filled_by(small.sound_weights().size, sound => {
    exact_model.gap_chances(small, states, chances, sound, far)
  })

  for within in 1..=far {
    expected = fraction.total(by_sound.flat_map(by_gap => copy by_gap[..within + 1]))
    expect counted(small, within, plenty) == expected
  }
}

test "a plain bag's repeats are the model's" (first: SmallWeight, more: List<SmallClip>) {
  compare_with_model(model.small_pool(first, more, each(:bag, :seam), 0))
}

type Copies = Int where 1 <= it <= 20
type Window = Int where 1 <= it <= 30

test "a heavy plain bag's repeats are those of its whole report" (
  weights: (Copies, Copies, Copies),
  within: Window,
) {
  heavy = pool_of([(weights.0, 0), (weights.1, 1), (weights.2, each(1, 2))], Rule { method: :bag })
  expect counted(heavy, within, plenty)
    == analysis.solve(heavy, within, plenty).repeats_within(within)
}

test "a billion copies are counted, and so is a billion plays, but not both at once" {
  // The light clip and the play after it aren't repeats, unless it ends one bag and starts the
  // next.
  heavy = pool_of([(max_number, 0), (1, 1)], Rule { method: :bag })
  size = max_number + 1
  expect find(heavy, 1, plenty)
    == ratio(size - 2, size).add(ratio(2, size).mul(ratio(1, size * size)))
  expect find(pool_of([(2, 0), (1, 1)], Rule { method: :bag }), max_number, plenty).is_one()
  expect counted(heavy, max_number, plenty) is none
}
